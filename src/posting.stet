// What the claims mean by posting a student's terms to a list of entries. None of this runs.
import ./entries { Entry, open_at, with_late_grade }
import ./records { CourseResult, Resolution, Term, Transfer }
import ./totals { Attempt }
import ./transcript { course_key }

// The record as it stood at the end of these terms.
pub spec fn record_of(terms: [Term]) -> [Entry] {
  last = terms.last() else return []
  with_late_grades(record_of(terms[..terms.size - 1]), last.resolved) + given_in(last)
}

pub spec fn given_in(term: Term) -> [Entry] {
  transferred(term.transfers) + entries_for(term.courses)
}

// A transfer is a pass with no letter grade.
pub spec fn transferred(rows: [Transfer]) -> [Entry] {
  rows.map(moved => Entry {
    course: course_key(moved.course),
    attempt: Attempt { credits: moved.credits, grade: :pass },
  })
}

pub spec fn entries_for(rows: [CourseResult]) -> [Entry] {
  rows.map(taken => Entry {
    course: course_key(taken.course),
    attempt: Attempt { credits: taken.credits, grade: taken.grade },
  })
}

pub spec fn with_late_grades(entries: [Entry], resolved: [Resolution]) -> [Entry] {
  late = resolved.last() else return entries
  with_late_grade(
    with_late_grades(entries, resolved[..resolved.size - 1]),
    course_key(late.course),
    late.grade,
  )
}

// Whether each late grade in turn has an open incomplete to go to.
pub spec fn can_resolve(entries: [Entry], resolved: [Resolution]) -> Bool {
  every at in 0..resolved.size {
    open_at(with_late_grades(entries, resolved[..at]), course_key(resolved[at].course)) is not none
  }
}

// Whether no two entries that have credits are for the same course.
pub spec fn lists_each_once(entries: [Entry]) -> Bool {
  every later in 0..entries.size {
    every at in 0..later {
      entries[at].attempt.credits == 0
        or entries[later].attempt.credits == 0
        or entries[at].course != entries[later].course
    }
  }
}

pub spec fn can_post(terms: [Term]) -> Bool {
  every at in 0..terms.size {
    can_resolve(record_of(terms[..at]), terms[at].resolved)
      and lists_each_once(transferred(terms[at].transfers))
      and lists_each_once(entries_for(terms[at].courses))
  }
}

// Whether these are the entries that were given, one for one, but for the grades of incompletes.
pub spec fn is_as_given(entries: [Entry], given: [Entry]) -> Bool {
  entries.size == given.size and every at in 0..given.size {
    entries[at].course == given[at].course
      and entries[at].attempt.credits == given[at].attempt.credits
      and (entries[at].attempt.grade == given[at].attempt.grade
        or given[at].attempt.grade is :incomplete)
  }
}

// Every course and transfer is attempted exactly once, and late grades add no attempt.
pub proof fn record_is_as_given(terms: [Term]) {
  claim is_as_given(record_of(terms), terms.flat_map(term => given_in(term)))
  claim record_of(terms).sum(entry => entry.attempt.credits.units)
    == terms.sum(term => term.given_units())

  if terms.last() is some(last) {
    spec earlier = terms[..terms.size - 1]
    record_is_as_given(earlier)
    late_grades_add_no_attempt(record_of(earlier), last.resolved)
  }
}

proof fn late_grades_add_no_attempt(entries: [Entry], resolved: [Resolution]) {
  spec changed = with_late_grades(entries, resolved)

  claim is_as_given(changed, entries)
  claim changed.sum(entry => entry.attempt.credits.units)
    == entries.sum(entry => entry.attempt.credits.units)

  if resolved.size > 0 {
    late_grades_add_no_attempt(entries, resolved[..resolved.size - 1])
  }
}
