// Lemmas about the credits that were attempted and can no longer be earned. None of this runs.
import ./entries {
  Entry, adding_changes_one_course, are_new, attempts_in, by_course, courses_in,
  late_grade_changes_one_course, new_course_stands_alone, open_attempt, with_late_grade,
}
import ./grades { Grade }
import ./posting { given_in, record_of, with_late_grades }
import ./records { Resolution, Term }
import ./repeats { earnable_units }
import ./totals { Attempt }
import ./transcript { CourseKey, course_key }

pub spec fn earnable_in(entries: [Entry]) -> Int {
  by_course(entries).sum(attempts => earnable_units(attempts))
}

pub spec fn attempted_in(entries: [Entry]) -> Int {
  entries.sum(entry => entry.attempt.credits.units)
}

pub spec fn lost_in(entries: [Entry]) -> Int { attempted_in(entries) - earnable_in(entries) }

// No repeat, transfer or late grade wins back a credit that was lost, or undoes an attempt.
pub proof fn lost_credits_stay_lost(terms: [Term], done: Int) {
  require 0 <= done <= terms.size

  claim lost_in(record_of(terms)) >= lost_in(record_of(terms[..done]))
  claim attempted_in(record_of(terms)) >= attempted_in(record_of(terms[..done]))

  if done < terms.size {
    spec earlier = terms[..terms.size - 1]
    spec last = terms[terms.size - 1]
    lost_credits_stay_lost(earlier, done)
    late_grades_win_nothing(record_of(earlier), last.resolved)
    attempts_win_nothing(with_late_grades(record_of(earlier), last.resolved), given_in(last))
  }
}

pub proof fn late_grades_win_nothing(entries: [Entry], resolved: [Resolution]) {
  spec changed = with_late_grades(entries, resolved)

  claim attempted_in(changed) == attempted_in(entries)
  claim courses_in(changed) == courses_in(entries)
  claim earnable_in(changed) <= earnable_in(entries)
  claim if every late in resolved { late.grade.is_passing } {
    earnable_in(changed) == earnable_in(entries)
  }

  if resolved.last() is some(late) {
    spec earlier = resolved[..resolved.size - 1]
    late_grades_win_nothing(entries, earlier)
    late_grade_wins_nothing(with_late_grades(entries, earlier), course_key(late.course), late.grade)
  }
}

proof fn late_grade_wins_nothing(entries: [Entry], course: CourseKey, grade: Grade) {
  spec changed = with_late_grade(entries, course, grade)

  claim attempted_in(changed) == attempted_in(entries)
  claim courses_in(changed) == courses_in(entries)
  claim earnable_in(changed) <= earnable_in(entries)
  claim if grade.is_passing { earnable_in(changed) == earnable_in(entries) }

  late_grade_changes_one_course(entries, course, grade)
  if open_attempt(attempts_in(entries, course)) is some(at) {
    regrading_wins_nothing(attempts_in(entries, course), at, grade)
  }

  prove if grade.is_passing {
    every each in courses_in(entries) {
      earnable_units(attempts_in(changed, each)) == earnable_units(attempts_in(entries, each))
    }
  }
}

proof fn regrading_wins_nothing(attempts: [Attempt], at: Int, grade: Grade) {
  require 0 <= at < attempts.size, attempts[at].grade is :incomplete

  spec changed = attempts.with_item_at(at, Attempt { ..attempts[at], grade })

  claim earnable_units(changed) <= earnable_units(attempts)
  claim if grade.is_passing { earnable_units(changed) == earnable_units(attempts) }
}

proof fn attempts_win_nothing(entries: [Entry], added: [Entry]) {
  claim lost_in(entries + added) >= lost_in(entries)
  claim attempted_in(entries + added) >= attempted_in(entries)

  if added.last() is some(last) {
    spec earlier = added[..added.size - 1]
    attempts_win_nothing(entries, earlier)
    attempt_wins_nothing(entries + earlier, last)
  }
}

proof fn attempt_wins_nothing(entries: [Entry], added: Entry) {
  claim earnable_in(entries + [added]) <= earnable_in(entries) + added.attempt.credits.units

  adding_changes_one_course(entries, added)
  spec before = attempts_in(entries, added.course)
  prove earnable_units(before + [added.attempt])
    <= earnable_units(before) + added.attempt.credits.units
  if courses_in(entries).find_where(course => course == added.course) is some(at) {
    prove by_course(entries + [added])
      == by_course(entries).with_item_at(at, before + [added.attempt])
  } else {
    new_course_stands_alone(entries, added)
  }
}

pub proof fn new_passes_are_earned(entries: [Entry], added: [Entry]) {
  require are_new(added, entries), every entry in added { entry.attempt.grade.is_passing }

  claim earnable_in(entries + added) == earnable_in(entries) + attempted_in(added)

  if added.last() is some(last) {
    spec earlier = added[..added.size - 1]
    new_passes_are_earned(entries, earlier)
    prove entries + added == entries + earlier + [last]
    new_course_stands_alone(entries + earlier, last)
  }
}
