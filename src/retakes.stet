// The failed courses that a student plans to take again next term.
import ./entries { Entry, attempts_in }
import ./records { Retake, Student }
import ./totals { Attempt }
import ./transcript { CourseKey, Transcript, course_key }

pub type RetakeFault = listed_twice | passed | incomplete | never_failed
pub type InvalidRetakes = course(Text, RetakeFault) | no_load | over_load

pub InvalidRetakes is Shown {
  fn text(self) -> LogLine {
    match self {
      :course(name, :listed_twice) => "next_retakes lists {name} twice"
      :course(name, :passed) => "next_retakes lists {name}, which has a pass or a transfer"
      :course(name, :incomplete) => "next_retakes lists {name}, which has an open incomplete"
      :course(name, :never_failed) => "next_retakes lists {name}, which has no F with credits"
      :no_load => "next_retakes need a next_load"
      :over_load => "next_retakes add up to more than next_load"
    }
  }
}

// Whether a course's attempts with credits include an F, and no pass or open incomplete.
pub spec fn is_failed(attempts: [Attempt]) -> Bool {
  (any attempt in attempts { attempt.credits > 0 and attempt.grade is :f })
    and every attempt in attempts {
      attempt.credits == 0 or attempt.grade is :f | :withdrawn | :no_pass
    }
}

// Whether each retake is of a different failed course.
pub spec fn are_of_failed_courses(retakes: [Retake], record: [Entry]) -> Bool {
  every at in 0..retakes.size {
    is_failed(attempts_in(record, course_key(retakes[at].course))) and every earlier in 0..at {
      course_key(retakes[earlier].course) != course_key(retakes[at].course)
    }
  }
}

pub spec fn are_allowed(student: Student, record: [Entry]) -> Bool {
  are_of_failed_courses(student.next_retakes, record)
    and student.next_retakes.sum(retake => retake.credits.units)
      <= (student.next_load?.units else 0)
}

pub fn check_retakes(student: Student, transcript: Transcript) fails InvalidRetakes {
  claim succeeds == are_allowed(student, transcript.entries)

  var listed = Set<CourseKey>()
  for at, retake in student.next_retakes {
    invariant are_of_failed_courses(student.next_retakes[..at], transcript.entries)
    invariant every key: CourseKey {
      listed.has(key) == student.next_retakes[..at].any(row => course_key(row.course) == key)
    }

    course = course_key(retake.course)
    if fault_in(transcript.attempts(course)) is some(fault) { fail :course(retake.course, fault) }
    if not listed.add(course) { fail :course(retake.course, :listed_twice) }
  }

  if student.next_retakes.is_empty() { return }
  load = student.next_load else fail :no_load
  if student.retaken_credits() > load { fail :over_load }
}

fn fault_in(attempts: [Attempt]) -> RetakeFault? {
  claim (result is none) == is_failed(attempts)

  for_credit = attempts.filter(attempt => attempt.credits > 0)
  if for_credit.any(attempt => attempt.grade.is_passing) { return :passed }
  if for_credit.any(attempt => attempt.grade is :incomplete) { return :incomplete }
  if not for_credit.any(attempt => attempt.grade is :f) { return :never_failed }
  none
}
