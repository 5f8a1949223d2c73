// A policy and terms for the tests of several modules.
import ./grades { Grade }
import ./policy { Policy }
import ./records { CourseResult, Name, Term }

pub const usual = Policy { min_gpa: 2, min_completion: 67, program_credits: 120, credit_limit: 180 }

// A term of three-credit courses.
pub fn term_of(name: Name, results: [(Name, Grade)]) -> Term {
  Term {
    name,
    courses: results.map(((course, grade)) => CourseResult { course, credits: 3, grade }),
  }
}
