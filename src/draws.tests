// Draws random policies, terms and students. The model says which late grades and retakes may come.
import random { Rng }
import ./grades { Grade }
import ./model { Model, Row, letters, lists_a_course_twice }
import ./policy { Policy, RecoveryLimits }
import ./records { CourseResult, Resolution, Retake, Student, Term, Transfer }
import ./repeats { RepeatRule }
import ./standing { Appeal, Plan }
import ./units { Credits, Gpa, Load, Percent }

const final_grades: List<Grade> = letters + [:pass, :no_pass, :withdrawn]

pub fn pick<T: Copy + Owned>(edit rng: Rng, choices: [T]) -> T { choices[rng.below(choices.size)] }

pub fn draw_spelling(edit rng: Rng, number: Int) -> Text {
  if rng.below(2) == 0 { "c{number}" } else { "C {number}" }
}

// Most grades pass, so setbacks are drawn more often, to keep suspensions and late grades common.
fn draw_final_grade(edit rng: Rng) -> Grade {
  if rng.below(4) == 0 {
    pick(edit rng, [Grade.f, :withdrawn])
  } else {
    pick(edit rng, final_grades)
  }
}

fn draw_grade(edit rng: Rng) -> Grade {
  if rng.below(9) == 0 { :incomplete } else { draw_final_grade(edit rng) }
}

// With so few courses, repeats are common.
pub fn draw_course(edit rng: Rng) -> Text {
  number = rng.below(9)
  draw_spelling(edit rng, number)
}

pub fn draw_credits(edit rng: Rng) -> Credits {
  Credits.units(pick(edit rng, [0, 150, 300, 300, 400]))
}

fn draw_gpa(edit rng: Rng) -> Gpa { Gpa.units(pick(edit rng, [0, 150, 200, 275])) }

fn draw_rate(edit rng: Rng) -> Percent { Percent.units(pick(edit rng, [0, 5000, 6667, 10_000])) }

pub fn draw_policy(edit rng: Rng) -> Policy {
  Policy {
    min_gpa: draw_gpa(edit rng),
    min_completion: draw_rate(edit rng),
    program_credits: 18,
    credit_limit: Credits(18 + rng.below(40)),
    repeats: pick(edit rng, RepeatRule.all),
  }
}

pub fn draw_appeal(edit rng: Rng) -> Appeal? {
  match rng.below(6) {
    0 => :denied
    1 => :approved(none)
    2 | 3 => :approved(Plan {
      min_gpa: draw_gpa(edit rng),
      min_completion: draw_rate(edit rng),
      min_credits: draw_credits(edit rng),
      terms: if rng.below(3) == 0 { none } else { 1 + rng.below(3) },
    })
    else => none
  }
}

pub fn draw_term(edit rng: Rng, number: Int, earlier: [Row]) -> Term {
  var term = Term { name: "t{number}", appeal: draw_appeal(edit rng) }
  for row in earlier {
    if row.grade is :incomplete and rng.below(2) == 0 {
      term.resolved.push(Resolution {
        course: draw_spelling(edit rng, row.course),
        grade: draw_final_grade(edit rng),
      })
    }
  }

  if rng.below(4) == 0 {
    term.transfers.push(Transfer { course: draw_course(edit rng), credits: draw_credits(edit rng) })
  }

  count = rng.below(4)
  while term.courses.size < count {
    grade = draw_grade(edit rng)
    taken = CourseResult { course: draw_course(edit rng), credits: draw_credits(edit rng), grade }
    if not lists_a_course_twice(term.courses + [taken]) { term.courses.push(taken) }
  }

  term
}

// Some terms, and a model that has their rows.
pub fn draw_record(edit rng: Rng, count: Int) -> (List<Term>, Model) {
  var terms = List<Term>(), model = Model {}
  for number in 0..count {
    term = draw_term(edit rng, number, model.rows)
    model.begin(term)
    terms.push(term)
  }

  (terms, model)
}

// A record in which one term has extra rows, which may be for courses that it already lists.
pub fn draw_crowded_record(edit rng: Rng) -> List<Term> {
  var terms = draw_record(edit rng, 6).0
  edit crowded = terms[rng.below(terms.size)]
  for _ in 0..3 {
    grade = if rng.below(2) == 0 { Grade.incomplete } else { draw_final_grade(edit rng) }
    crowded.courses.push(CourseResult {
      course: draw_course(edit rng),
      credits: draw_credits(edit rng),
      grade,
    })
  }

  terms
}

// A student who, if they've planned a load, retakes most of the courses that they may.
pub fn draw_student(edit rng: Rng, count: Int) -> (Student, Model) {
  (terms, model) = draw_record(edit rng, count)
  var student = Student { id: "s", terms }
  if rng.below(3) == 0 { return (student, model) }

  var load = Credits.units(1 + rng.below(900))
  for number in 0..9 {
    if not model.can_retake(number) or rng.below(4) == 0 { continue }
    credits = Credits.units(1 + rng.below(500))
    student.next_retakes.push(Retake { course: draw_spelling(edit rng, number), credits })
    load += credits
  }

  student.next_load = Load(load)
  (student, model)
}

pub fn draw_limits(edit rng: Rng, min_gpa: Gpa) -> RecoveryLimits {
  RecoveryLimits {
    max_gpa: Gpa.units(min_gpa.units + rng.below(401 - min_gpa.units)),
    max_terms: 1 + rng.below(20),
  }
}
