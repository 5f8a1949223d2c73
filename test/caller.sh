#!/bin/sh
set -eu

# Adds the library to a new program, as a user would, and calls it from there.
library=$(cd "$(dirname "$0")/.." && pwd)
scratch=$(mktemp -d)
trap 'rm -rf "$scratch"' EXIT
cd "$scratch"

stet new caller tool empty
cd caller
stet add "$library" college/aid_standing

cat > src/main.stet <<'END'
import college/aid_standing { CourseResult, Policy, Student, Term }

fn main() {
  policy = Policy { min_gpa: 2, min_completion: 67, program_credits: 120, credit_limit: 180 }
  fall = Term { name: "Fall", courses: [CourseResult { course: "ART 1", credits: 3, grade: :d }] }
  assessment = aid_standing.assess(policy, Student { id: "ann", terms: [fall] })
  Console.print("{assessment.standing} {assessment.standing.has_aid()} {assessment.credits_to_go}")
}
END

test "$(stet run)" = "warning true 117.00"
