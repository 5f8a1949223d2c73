// A policy and terms for the tests of several modules.
import ./grades { Grade }
import ./policy { Policy }
import ./records { CourseResult, Name, Term }
import ./units { GivenCredits }

pub const usual = Policy { min_gpa: 2, min_completion: 67, program_credits: 120, credit_limit: 180 }

// A term of three-credit courses.
pub fn term_of(name: Name, results: [(Name, Grade)]) -> Term {
  Term {
    name,
    courses: results.map(((course, grade)) => CourseResult { course, credits: 3, grade }),
  }
}

// A term whose rows each give a course, its credits and its grade.
pub fn term_with(name: Name, rows: [(Name, GivenCredits, Grade)]) -> Term {
  Term {
    name,
    courses: rows.map(((course, credits, grade)) => CourseResult { course, credits, grade }),
  }
}
