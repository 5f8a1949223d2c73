// Policies, terms, students and reports for the tests of several modules.
import random { Rng }
import ./grades { Grade }
import ./names { Name }
import ./policy { Policy, RecoveryLimits }
import ./progress { assess }
import ./records { CourseResult, FinalGrade, Resolution, Retake, Student, Term, Transfer }
import ./report { render }
import ./standing { Plan }
import ./units { GivenCredits, Gpa, Load }

pub const usual = Policy { min_gpa: 2, min_completion: 67, program_credits: 120, credit_limit: 180 }

pub fn recovering(max_gpa: Gpa = 3, max_terms: Int = 4) -> Policy {
  Policy { ..usual, recovery: RecoveryLimits { max_gpa, max_terms } }
}

// A term of three-credit courses.
pub fn term_of(name: Name, results: [(Name, Grade)]) -> Term {
  Term {
    name,
    courses: results.map(((course, grade)) => CourseResult { course, credits: 3, grade }),
  }
}

// A term whose rows each give a course, its credits and its grade.
pub fn term_with(name: Name, rows: [(Name, GivenCredits, Grade)]) -> Term {
  Term {
    name,
    courses: rows.map(((course, credits, grade)) => CourseResult { course, credits, grade }),
  }
}

// A term with one late grade. It's a term off unless it's given rows, as for `term_with`.
pub fn resolving(
  name: Name,
  course: Name,
  grade: FinalGrade,
  taking: [(Name, GivenCredits, Grade)] = [],
) -> Term {
  Term { ..term_with(name, taking), resolved: [Resolution { course, grade }] }
}

pub fn transfers_of(rows: [(Name, GivenCredits)]) -> List<Transfer> {
  rows.map(((course, credits)) => Transfer { course, credits })
}

pub fn retaking(student: Student, rows: [(Name, Load)]) -> Student {
  Student { ..student, next_retakes: rows.map(((course, credits)) => Retake { course, credits }) }
}

pub fn report_for(student: Student, policy: Policy = usual) -> Text {
  render(policy, assess(policy, student))
}

pub fn report_on(terms: [Term], policy: Policy = usual) -> Text {
  report_for(Student { id: "ann", terms }, policy)
}

pub const suspended = Student {
  id: "ann",
  terms: [
    term_with("Fall", [("ART", 6, :f), ("BIO", 6, :f)]),
    term_with("Spring", [("CHEM", 6, :f), ("ENG", 6, :c)]),
  ],
}

pub const modest_plan = Plan { min_gpa: 2.5, min_completion: 75, terms: 3 }

// The suspended student, after a term of Bs under an approved plan.
pub fn back_on(plan: Plan) -> Student {
  summer = Term { ..term_with("Summer", [("HIS", 12, :b)]), appeal: :approved(plan) }
  Student { ..suspended, terms: suspended.terms + [summer] }
}

pub const short_program = Policy { ..recovering(), program_credits: 30, credit_limit: 45 }

// A student with three terms of a plan left, which together would pass the short program's limit.
pub fn on_long_plan(min_gpa: Gpa) -> Student {
  plan = Plan { min_gpa, min_completion: 100, terms: 4 }
  terms = [
    term_with("Fall", [("ART", 6, :f)]),
    term_with("Spring", [("BIO", 6, :c)]),
    Term { ..term_with("Autumn", [("CHEM", 6, :b)]), appeal: :approved(plan) },
  ]
  Student { id: "ann", terms, next_load: 12 }
}

pub const warned = Student {
  id: "ann",
  terms: [term_with("Fall", [("ART", 3, :f), ("BIO", 3, :f), ("ENG", 9, :c)])],
  next_load: 6,
}

pub const withdrew = Student {
  id: "ann",
  terms: [term_with("Fall", [("ART", 6, :a), ("BIO", 6, :withdrawn)])],
}

// The name, with spaces and invisible characters anywhere in it.
pub fn draw_padding(edit rng: Rng, name: Name) -> Name {
  unseen = " \t\n\u{0}\u{1a}\u{7f}\u{85}\u{9f}\u{a0}\u{ad}\u{200b}\u{feff}\u{e0001}".char_list()
  var characters = name.char_list()
  for _ in 0..rng.below(4) {
    at = rng.below(characters.size + 1)
    characters.insert(at, unseen[rng.below(unseen.size)])
  }

  Name(characters.map(character => "{character}").join(""))
}
