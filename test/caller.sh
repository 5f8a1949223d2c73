#!/bin/sh
set -eu

# Adds the library to a new program, as a user would, and calls it from there.
library=$(cd "$(dirname "$0")/.." && pwd)
scratch=$(mktemp -d)
trap 'rm -rf "$scratch"' EXIT
cd "$scratch"

stet new caller tool empty
cd caller
stet add "$library" college/aid_standing

cat > src/main.stet <<'END'
import college/aid_standing {
  CourseResult, Policy, RecoveryLimits, Retake, Student, Term, Transfer, TransferredTwice,
}

fn main() {
  policy = Policy { min_gpa: 2, min_completion: 67, program_credits: 120, credit_limit: 180 }
  fall = Term { name: "Fall", courses: [CourseResult { course: "ART 1", credits: 3, grade: :d }] }
  assessment = aid_standing.assess(policy, Student { id: "ann", terms: [fall] })
  Console.print("{assessment.standing} {assessment.standing.has_aid()} {assessment.credits_to_go}")

  planning = Policy { ..policy, recovery: RecoveryLimits { max_gpa: 3, max_terms: 4 } }
  failed = Term { name: "Fall", courses: [CourseResult { course: "ART 1", credits: 3, grade: :f }] }
  retake = Retake { course: "ART 1", credits: 3 }
  student = Student { id: "bo", terms: [failed], next_load: 6, next_retakes: [retake] }
  if aid_standing.assess(planning, student).recovery is some(:proposed(proposal)) {
    Console.print("{proposal.load} {proposal.plan.min_gpa} {proposal.plan.min_credits}")
  }

  slower = Student { id: "cy", terms: [failed], next_load: 3 }
  if aid_standing.assess(planning, slower).recovery is some(:proposed(proposal)) {
    Console.print("{proposal.loses_aid_after else 0} of {proposal.plan.terms else 0}")
  }

  elective = Transfer { course: "ELECTIVE", credits: 3 }
  moved = Student { id: "di", terms: [Term { name: "Fall", transfers: [elective, elective] }] }
  _ = aid_standing.assess(policy, moved) catch TransferredTwice(twice) {
    Console.print("{twice.term} {twice.course}")
  }
}
END

test "$(stet run)" = "warning true 117.00
6.00 2.00 5.03
1 of 3
Fall ELECTIVE"
