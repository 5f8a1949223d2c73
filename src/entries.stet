// What the claims mean by a student's record: a plain list of attempts, and what it adds up to.
// The code uses Entry, but none of the rest runs.
import ./grades { Grade }
import ./repeats { RepeatRule, earnable_units, earned_units, gpa_points, gpa_units }
import ./totals { Attempt, Totals }
import ./transcript { CourseKey }

pub data Entry { course: CourseKey, attempt: Attempt }

pub spec fn attempts_in(entries: [Entry], course: CourseKey) -> [Attempt] {
  entries.filter(entry => entry.course == course).map(entry => entry.attempt)
}

pub spec fn courses_in(entries: [Entry]) -> [CourseKey] {
  // Each course that was attempted is listed, and just once.
  claim every course: CourseKey {
    result.has(course) == entries.any(entry => entry.course == course)
  }

  claim every later in 0..result.size {
    every at in 0..later { result[at] != result[later] }
  }

  last = entries.last() else return []
  earlier = courses_in(entries[..entries.size - 1])
  if earlier.has(last.course) { earlier } else { earlier + [last.course] }
}

// Every entry is attempted, and each course is earned once.
pub spec fn are_totals_of(totals: Totals, entries: [Entry], rule: RepeatRule) -> Bool {
  courses = by_course(entries)
  totals.attempted == entries.sum(entry => entry.attempt.credits)
    and totals.earned.units == courses.sum(attempts => earned_units(attempts))
    and totals.earned.units + totals.pending.units
      == courses.sum(attempts => earnable_units(attempts))
    and totals.graded.units == courses.sum(attempts => gpa_units(attempts, rule))
    and totals.points.units == courses.sum(attempts => gpa_points(attempts, rule))
}

pub spec fn by_course(entries: [Entry]) -> [[Attempt]] {
  courses_in(entries).map(course => attempts_in(entries, course))
}

// Which of a course's attempts gets a late grade: its oldest open incomplete with credits, or else
// its oldest without.
pub spec fn open_attempt(attempts: [Attempt]) -> Int? {
  attempts.find_where(attempt => is_open(attempt, 1))
    else attempts.find_where(attempt => is_open(attempt, 0))
}

// Where that attempt is in the whole record.
pub spec fn open_at(entries: [Entry], course: CourseKey) -> Int? {
  entries.find_where(entry => entry.course == course and is_open(entry.attempt, 1))
    else entries.find_where(entry => entry.course == course and is_open(entry.attempt, 0))
}

spec fn is_open(attempt: Attempt, min_units: Int) -> Bool {
  attempt.grade is :incomplete and attempt.credits.units >= min_units
}

pub spec fn with_late_grade(entries: [Entry], course: CourseKey, grade: Grade) -> [Entry] {
  at = open_at(entries, course) else return entries
  entries.with_item_at(at, Entry { course, attempt: Attempt { ..entries[at].attempt, grade } })
}

pub proof fn adding_changes_one_course(entries: [Entry], added: Entry) {
  claim if not courses_in(entries).has(added.course) { attempts_in(entries, added.course) == [] }
  claim attempts_in(entries + [added], added.course)
    == attempts_in(entries, added.course) + [added.attempt]
  claim every other: CourseKey {
    other == added.course or attempts_in(entries + [added], other) == attempts_in(entries, other)
  }
}

// A late grade changes a grade, and no entry's course or credits.
pub proof fn late_grade_adds_no_attempt(entries: [Entry], course: CourseKey, grade: Grade) {
  spec changed = with_late_grade(entries, course, grade)

  claim changed.map(entry => (entry.course, entry.attempt.credits))
    == entries.map(entry => (entry.course, entry.attempt.credits))
  claim courses_in(changed) == courses_in(entries)
}

pub proof fn late_grade_changes_one_course(entries: [Entry], course: CourseKey, grade: Grade) {
  spec changed = with_late_grade(entries, course, grade)
  spec before = attempts_in(entries, course)
  spec open = open_attempt(before)

  claim (open is none) == (open_at(entries, course) is none)
  claim if open is some(at) {
    attempts_in(changed, course) == before.with_item_at(at, Attempt { ..before[at], grade })
  }

  claim every other: CourseKey {
    other == course or attempts_in(changed, other) == attempts_in(entries, other)
  }

  if open_at(entries, course) is some(at) {
    spec head = entries[..at]
    spec tail = entries[at + 1..]
    prove entries == head + [entries[at]] + tail
    attempts_around(head, entries[at], tail)
    attempts_around(head, changed[at], tail)
    spec min_units = min(entries[at].attempt.credits.units, 1)
    prove every attempt in attempts_in(head, course) { not is_open(attempt, min_units) }
    prove if min_units == 0 {
      every attempt in before { not is_open(attempt, 1) }
    }

    prove before == attempts_in(head, course) + [entries[at].attempt] + attempts_in(tail, course)
    prove before[attempts_in(head, course).size] == entries[at].attempt
    prove open is some(first) and first == attempts_in(head, course).size
  }
}

proof fn attempts_around(head: [Entry], middle: Entry, tail: [Entry]) {
  claim every course: CourseKey {
    attempts_in(head + [middle] + tail, course)
      == attempts_in(head, course)
        + (if middle.course == course { [middle.attempt] } else { [] })
        + attempts_in(tail, course)
  }
}

// Whether none of the added entries repeats a course, from the record or from among themselves.
pub spec fn are_new(added: [Entry], entries: [Entry]) -> Bool {
  every at in 0..added.size {
    (every entry in entries { entry.course != added[at].course })
      and every earlier in 0..at { added[earlier].course != added[at].course }
  }
}

spec fn alone(attempt: Attempt) -> [Attempt] { [attempt] }

pub proof fn new_course_stands_alone(entries: [Entry], added: Entry) {
  require every entry in entries { entry.course != added.course }

  claim by_course(entries + [added]) == by_course(entries) + [alone(added.attempt)]

  adding_changes_one_course(entries, added)
}
