// The failed courses that a student plans to take again next term.
import ./entries { Entry, attempts_in }
import ./records { Retake, Student }
import ./repeats { RepeatRule, course_totals, gpa_units }
import ./totals { Attempt, Totals }
import ./transcript { CourseKey, Transcript, course_key }

pub type RetakeFault = listed_twice | passed | incomplete | never_failed
pub type InvalidRetakes = course(Text, RetakeFault) | no_load | over_load

pub InvalidRetakes is Shown {
  fn text(self) -> LogLine {
    match self {
      :course(name, :listed_twice) => "next_retakes lists {name} twice"
      :course(name, :passed) => "next_retakes lists {name}, which has a pass or a transfer"
      :course(name, :incomplete) => "next_retakes lists {name}, which has an open incomplete"
      :course(name, :never_failed) => "next_retakes lists {name}, which has no F with credits"
      :no_load => "next_retakes need a next_load"
      :over_load => "next_retakes add up to more than next_load"
    }
  }
}

// Whether a course's attempts with credits include an F, and no pass or open incomplete.
pub spec fn is_failed(attempts: [Attempt]) -> Bool {
  (any attempt in attempts { attempt.credits > 0 and attempt.grade is :f })
    and every attempt in attempts {
      attempt.credits == 0 or attempt.grade is :f | :withdrawn | :no_pass
    }
}

// Whether each retake is of a different failed course.
pub spec fn are_of_failed_courses(retakes: [Retake], record: [Entry]) -> Bool {
  every at in 0..retakes.size {
    is_failed(attempts_in(record, course_key(retakes[at].course))) and every earlier in 0..at {
      course_key(retakes[earlier].course) != course_key(retakes[at].course)
    }
  }
}

pub spec fn are_allowed(student: Student, record: [Entry]) -> Bool {
  are_of_failed_courses(student.next_retakes, record)
    and student.next_retakes.sum(retake => retake.credits.units)
      <= (student.next_load?.units else 0)
}

pub fn check_retakes(student: Student, transcript: Transcript) fails InvalidRetakes {
  claim succeeds == are_allowed(student, transcript.entries)

  var listed = Set<CourseKey>()
  for at, retake in student.next_retakes {
    invariant are_of_failed_courses(student.next_retakes[..at], transcript.entries)
    invariant every key: CourseKey {
      listed.has(key) == student.next_retakes[..at].any(row => course_key(row.course) == key)
    }

    course = course_key(retake.course)
    if fault_in(transcript.attempts(course)) is some(fault) { fail :course(retake.course, fault) }
    if not listed.add(course) { fail :course(retake.course, :listed_twice) }
  }

  if student.next_retakes.is_empty() { return }
  load = student.next_load else fail :no_load
  if student.retaken_credits() > load { fail :over_load }
}

fn fault_in(attempts: [Attempt]) -> RetakeFault? {
  claim (result is none) == is_failed(attempts)

  for_credit = attempts.filter(attempt => attempt.credits > 0)
  if for_credit.any(attempt => attempt.grade.is_passing) { return :passed }
  if for_credit.any(attempt => attempt.grade is :incomplete) { return :incomplete }
  if not for_credit.any(attempt => attempt.grade is :f) { return :never_failed }
  none
}

// The hundredths of a credit that a letter grade for `units` more of the course would replace.
pub spec fn replaced_units(earlier: [Attempt], units: Int, rule: RepeatRule) -> Int {
  if rule is :every_attempt { 0 } else { min(units, gpa_units(earlier, rule)) }
}

pub spec fn replaced_by(retakes: [Retake], record: [Entry], rule: RepeatRule) -> Int {
  retakes.sum(
    retake => replaced_units(
      attempts_in(record, course_key(retake.course)),
      retake.credits.units,
      rule,
    )
  )
}

// Takes the Fs that the retakes will replace out of the GPA. A retaken course has no grade points
// or earned credits to lose, so it then adds to these totals just as a new course does.
pub fn baseline(
  overall: Totals,
  retakes: [Retake],
  transcript: Transcript,
  rule: RepeatRule,
) -> Totals {
  claim result.is_without_failures(overall, replaced_by(retakes, transcript.entries, rule))

  if rule is :every_attempt { return overall }

  var graded = overall.graded
  for at, retake in retakes {
    invariant graded.units
      == overall.graded.units - replaced_by(retakes[..at], transcript.entries, rule)

    failed = course_totals(transcript.attempts(course_key(retake.course)), rule).graded
    graded -= min(retake.credits, failed)
  }

  Totals { ..overall, graded }
}
