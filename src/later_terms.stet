// Lemmas about what later terms of retakes and new courses add to a record. None of this runs.
import ./entries {
  Entry, adding_changes_one_course, are_new, are_totals_of, attempts_in, by_course, courses_in,
  new_course_stands_alone,
}
import ./lost_credits { attempted_in, earnable_in }
import ./posting { given_in, record_of }
import ./records { Retake, Student, Term }
import ./repeats {
  RepeatRule, earnable_units, earned_units, gpa_points, gpa_units, highest_value, latest_value,
}
import ./retakes { are_allowed, are_of_failed_courses, is_failed, replaced_by, replaced_units }
import ./totals { Attempt, Totals, point_units }
import ./transcript { course_key }

// Whether the term is just this many hundredths of a credit, all with letter grades.
pub spec fn is_graded_load(term: Term, load: Int) -> Bool {
  term.resolved.is_empty()
    and term.transfers.is_empty()
    and term.given_units() == load
    and every taken in term.courses { taken.grade.value is not none }
}

// Whether no course is added twice, and those that are already on the record are just the retakes.
pub spec fn are_retakes_or_new(added: [Entry], retakes: [Retake], record: [Entry]) -> Bool {
  are_new(added, [])
    and is_permutation(
      repeats_in(added, record).map(entry => (entry.course, entry.attempt.credits.units)),
      retakes.map(retake => (course_key(retake.course), retake.credits.units)),
    )
}

spec fn repeats_in(added: [Entry], record: [Entry]) -> [Entry] {
  added.filter(entry => courses_in(record).has(entry.course))
}

// Whether the terms are what the report assumes for the student, on this load.
pub spec fn are_as_planned(future: [Term], student: Student, load: Int) -> Bool {
  (every term in future { is_graded_load(term, load) })
    and are_retakes_or_new(entries_in(future), student.next_retakes, record_of(student.terms))
}

spec fn entries_in(future: [Term]) -> [Entry] { future.flat_map(term => given_in(term)) }

pub spec fn passed_units(attempts: [Attempt]) -> Int {
  attempts.filter(attempt => attempt.grade.is_passing).sum(attempt => attempt.credits.units)
}

// Whether `end` is the baseline plus these terms, each of which has `load` graded hundredths.
pub spec fn is_sum_after(end: Totals, baseline: Totals, future: [Term], load: Int) -> Bool {
  end.attempted.units == baseline.attempted.units + future.size * load
    and end.graded.units == baseline.graded.units + future.size * load
    and end.pending == baseline.pending
    and end.earned.units
      == baseline.earned.units + future.sum(term => passed_units(term.own_attempts()))
    and end.points.units
      == baseline.points.units + future.sum(term => point_units(term.own_attempts()))
}

// Planned terms add to the baseline as if all of their courses were new.
pub proof fn planned_terms_add_up(
  student: Student,
  future: [Term],
  load: Int,
  rule: RepeatRule,
  overall: Totals,
  baseline: Totals,
  end: Totals,
) {
  spec record = record_of(student.terms)

  require are_allowed(student, record), are_as_planned(future, student, load)
  require are_totals_of(overall, record, rule)
  require baseline.is_without_failures(overall, replaced_by(student.next_retakes, record, rule))
  require are_totals_of(end, record_of(student.terms + future), rule)

  claim is_sum_after(end, baseline, future, load)

  graded_loads_are_appended(student.terms, future, load)
  only_retakes_replace(entries_in(future), student.next_retakes, record, rule)
  entries_add_up(record, entries_in(future), rule)
}

proof fn graded_loads_are_appended(terms: [Term], future: [Term], load: Int) {
  spec added = entries_in(future)
  spec attempts = added.map(entry => entry.attempt)

  require every term in future { is_graded_load(term, load) }

  claim record_of(terms + future) == record_of(terms) + added
  claim every entry in added { entry.attempt.grade.value is not none }
  claim attempted_in(added) == future.size * load
  claim passed_units(attempts) == future.sum(term => passed_units(term.own_attempts()))
  claim point_units(attempts) == future.sum(term => point_units(term.own_attempts()))

  if future.last() is some(last) {
    spec earlier = future[..future.size - 1]
    graded_loads_are_appended(terms, earlier, load)
    prove terms + future == terms + earlier + [last]
    prove added == entries_in(earlier) + given_in(last)
    prove given_in(last).map(entry => entry.attempt) == last.own_attempts()
    prove attempted_in(given_in(last)) == load
  }
}

// Whether a course has no grade points, and no credits that are earned or pending. It may be new.
spec fn has_nothing(attempts: [Attempt]) -> Bool {
  every attempt in attempts {
    attempt.credits == 0 or attempt.grade is :f | :withdrawn | :no_pass
  }
}

spec fn replaced_in(added: [Entry], record: [Entry], rule: RepeatRule) -> Int {
  added.sum(
    entry => replaced_units(attempts_in(record, entry.course), entry.attempt.credits.units, rule)
  )
}

proof fn only_retakes_replace(
  added: [Entry],
  retakes: [Retake],
  record: [Entry],
  rule: RepeatRule,
) {
  require are_retakes_or_new(added, retakes, record), are_of_failed_courses(retakes, record)

  claim replaced_in(added, record, rule) == replaced_by(retakes, record, rule)
  claim every entry in added { has_nothing(attempts_in(record, entry.course)) }

  spec taken = repeats_in(added, record).map(entry => (entry.course, entry.attempt.credits.units))
  spec planned = retakes.map(retake => (course_key(retake.course), retake.credits.units))
  new_courses_replace_nothing(added, record, rule)
  permutation_sum(taken, planned, row => replaced_units(attempts_in(record, row.0), row.1, rule))
  permutation_has_same_items(taken, planned)
  prove every row in planned { is_failed(attempts_in(record, row.0)) }
}

proof fn new_courses_replace_nothing(added: [Entry], record: [Entry], rule: RepeatRule) {
  claim replaced_in(added, record, rule) == replaced_in(repeats_in(added, record), record, rule)

  if added.last() is some(last) {
    new_courses_replace_nothing(added[..added.size - 1], record, rule)
  }
}

// Whether `after` has the totals of `before` and these attempts, less some credits in the GPA.
spec fn gains(
  after: [Entry],
  before: [Entry],
  attempts: [Attempt],
  replaced: Int,
  rule: RepeatRule,
) -> Bool {
  by_course(after).sum(each => earned_units(each))
      == by_course(before).sum(each => earned_units(each)) + passed_units(attempts)
    and earnable_in(after) == earnable_in(before) + passed_units(attempts)
    and by_course(after).sum(each => gpa_units(each, rule))
      == by_course(before).sum(each => gpa_units(each, rule))
        + attempts.sum(attempt => attempt.credits.units)
        - replaced
    and by_course(after).sum(each => gpa_points(each, rule))
      == by_course(before).sum(each => gpa_points(each, rule)) + point_units(attempts)
}

proof fn entries_add_up(record: [Entry], added: [Entry], rule: RepeatRule) {
  require are_new(added, [])
  require every entry in added {
    entry.attempt.grade.value is not none and has_nothing(attempts_in(record, entry.course))
  }

  claim gains(
    record + added,
    record,
    added.map(entry => entry.attempt),
    replaced_in(added, record, rule),
    rule,
  )

  if added.last() is some(last) {
    spec earlier = added[..added.size - 1]
    entries_add_up(record, earlier, rule)
    prove record + added == record + earlier + [last]
    prove attempts_in(earlier, last.course) == []
    prove attempts_in(record + earlier, last.course) == attempts_in(record, last.course)
    entry_adds_up(record + earlier, last, rule)
  }
}

proof fn entry_adds_up(record: [Entry], added: Entry, rule: RepeatRule) {
  spec before = attempts_in(record, added.course)
  spec replaced = replaced_units(before, added.attempt.credits.units, rule)

  require added.attempt.grade.value is not none, has_nothing(before)

  claim gains(record + [added], record, [added.attempt], replaced, rule)

  adding_changes_one_course(record, added)
  attempt_adds_up(before, added.attempt, rule)
  attempt_has_all_points(before, added.attempt, rule)
  if courses_in(record).find_where(course => course == added.course) is some(at) {
    prove by_course(record + [added])
      == by_course(record).with_item_at(at, before + [added.attempt])
  } else {
    new_course_stands_alone(record, added)
  }
}

proof fn attempt_adds_up(before: [Attempt], added: Attempt, rule: RepeatRule) {
  spec units = added.credits.units

  require added.grade.value is not none, has_nothing(before)

  claim earned_units(before) == 0 and earned_units(before + [added]) == passed_units([added])
  claim earnable_units(before) == 0 and earnable_units(before + [added]) == passed_units([added])
  claim gpa_units(before + [added], rule)
    == gpa_units(before, rule) + units - replaced_units(before, units, rule)
}

proof fn attempt_has_all_points(before: [Attempt], added: Attempt, rule: RepeatRule) {
  spec after = before + [added]

  require added.grade.value is not none, has_nothing(before)

  claim gpa_points(before, rule) == 0 and gpa_points(after, rule) == point_units([added])

  if rule is not :every_attempt {
    spec value = added.grade.value?.units else 0
    spec regraded = range_list(0, added.credits.units)
    spec rest = range_list(added.credits.units, gpa_units(after, rule))

    // The new grade covers its own credits, and any others keep their Fs.
    prove range_list(0, gpa_units(after, rule)) == regraded + rest
    sum_bounds(range_list(0, gpa_units(before, rule)), unit => latest_value(before, unit), 0, 0)
    sum_bounds(range_list(0, gpa_units(before, rule)), unit => highest_value(before, unit), 0, 0)
    sum_bounds(regraded, unit => latest_value(after, unit), value, value)
    sum_bounds(regraded, unit => highest_value(after, unit), value, value)
    sum_bounds(rest, unit => latest_value(after, unit), 0, 0)
    sum_bounds(rest, unit => highest_value(after, unit), 0, 0)
  }
}
