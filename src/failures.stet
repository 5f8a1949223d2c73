// Lemmas about grades that have no points: an F, or one with no letter. None of this runs.
import ./entries {
  Entry, adding_changes_one_course, attempts_in, by_course, courses_in, late_grade_adds_no_attempt,
  late_grade_changes_one_course, new_course_stands_alone, open_attempt, with_late_grade,
}
import ./grades { Grade }
import ./posting { with_late_grades }
import ./records { Resolution }
import ./repeats { RepeatRule, gpa_points, gpa_units, highest_value, latest_value }
import ./totals { Attempt }
import ./transcript { CourseKey, course_key }

pub spec fn has_no_points(grade: Grade) -> Bool { grade is :f or grade.value is none }

// Whether `after` has no more grade points than `before`, over at least as many credits.
pub spec fn is_no_better(after: [Entry], before: [Entry], rule: RepeatRule) -> Bool {
  by_course(after).sum(attempts => gpa_points(attempts, rule))
      <= by_course(before).sum(attempts => gpa_points(attempts, rule))
    and by_course(after).sum(attempts => gpa_units(attempts, rule))
      >= by_course(before).sum(attempts => gpa_units(attempts, rule))
}

spec fn course_is_no_better(after: [Attempt], before: [Attempt], rule: RepeatRule) -> Bool {
  gpa_points(after, rule) <= gpa_points(before, rule)
    and gpa_units(after, rule) >= gpa_units(before, rule)
}

pub proof fn failures_gain_nothing(entries: [Entry], added: [Entry], rule: RepeatRule) {
  require every entry in added { has_no_points(entry.attempt.grade) }

  claim is_no_better(entries + added, entries, rule)

  if added.last() is some(last) {
    spec earlier = added[..added.size - 1]
    failures_gain_nothing(entries, earlier, rule)
    failure_gains_nothing(entries + earlier, last, rule)
  }
}

proof fn failure_gains_nothing(entries: [Entry], added: Entry, rule: RepeatRule) {
  require has_no_points(added.attempt.grade)

  claim is_no_better(entries + [added], entries, rule)

  adding_changes_one_course(entries, added)
  spec before = attempts_in(entries, added.course)
  failed_repeat_gains_nothing(before, added.attempt, rule)
  if courses_in(entries).find_where(course => course == added.course) is some(at) {
    prove by_course(entries + [added])
      == by_course(entries).with_item_at(at, before + [added.attempt])
  } else {
    new_course_stands_alone(entries, added)
  }
}

pub proof fn late_failures_gain_nothing(
  entries: [Entry],
  resolved: [Resolution],
  rule: RepeatRule,
) {
  require every late in resolved { has_no_points(late.grade) }

  claim is_no_better(with_late_grades(entries, resolved), entries, rule)

  if resolved.last() is some(late) {
    spec earlier = resolved[..resolved.size - 1]
    late_failures_gain_nothing(entries, earlier, rule)
    late_failure_gains_nothing(
      with_late_grades(entries, earlier),
      course_key(late.course),
      late.grade,
      rule,
    )
  }
}

proof fn late_failure_gains_nothing(
  entries: [Entry],
  course: CourseKey,
  grade: Grade,
  rule: RepeatRule,
) {
  spec changed = with_late_grade(entries, course, grade)

  require has_no_points(grade)

  claim is_no_better(changed, entries, rule)

  late_grade_adds_no_attempt(entries, course, grade)
  late_grade_changes_one_course(entries, course, grade)
  if open_attempt(attempts_in(entries, course)) is some(at) {
    failed_incomplete_gains_nothing(attempts_in(entries, course), at, grade, rule)
  }

  prove every each in courses_in(entries) {
    course_is_no_better(attempts_in(changed, each), attempts_in(entries, each), rule)
  }
}

proof fn failed_repeat_gains_nothing(attempts: [Attempt], added: Attempt, rule: RepeatRule) {
  require has_no_points(added.grade)

  claim course_is_no_better(attempts + [added], attempts, rule)

  if rule is not :every_attempt { lower_values_add_up(attempts + [added], attempts, rule) }
}

proof fn failed_incomplete_gains_nothing(
  attempts: [Attempt],
  at: Int,
  grade: Grade,
  rule: RepeatRule,
) {
  require 0 <= at < attempts.size, attempts[at].grade is :incomplete, has_no_points(grade)

  spec changed = attempts.with_item_at(at, Attempt { ..attempts[at], grade })

  claim course_is_no_better(changed, attempts, rule)

  prove every unit: Int {
    latest_value(changed, unit) <= latest_value(attempts, unit)
      and highest_value(changed, unit) <= highest_value(attempts, unit)
  } by {
    failed_incomplete_raises_no_value(attempts, at, grade, unit)
  }

  if rule is not :every_attempt { lower_values_add_up(changed, attempts, rule) }
}

proof fn failed_incomplete_raises_no_value(attempts: [Attempt], at: Int, grade: Grade, unit: Int) {
  require 0 <= at < attempts.size, attempts[at].grade is :incomplete, has_no_points(grade)

  spec changed = attempts.with_item_at(at, Attempt { ..attempts[at], grade })

  claim latest_value(changed, unit) <= latest_value(attempts, unit)
  claim highest_value(changed, unit) <= highest_value(attempts, unit)

  if at < attempts.size - 1 {
    failed_incomplete_raises_no_value(attempts[..attempts.size - 1], at, grade, unit)
  }
}

proof fn lower_values_add_up(after: [Attempt], before: [Attempt], rule: RepeatRule) {
  require rule is not :every_attempt, gpa_units(after, rule) >= gpa_units(before, rule)
  require every unit: Int {
    latest_value(after, unit) <= latest_value(before, unit)
      and highest_value(after, unit) <= highest_value(before, unit)
  }

  claim gpa_points(after, rule) <= gpa_points(before, rule)

  spec kept = range_list(0, gpa_units(before, rule))
  spec extra = range_list(gpa_units(before, rule), gpa_units(after, rule))
  prove range_list(0, gpa_units(after, rule)) == kept + extra
  sum_bounds(extra, unit => latest_value(after, unit), 0, 0)
  sum_le(kept, unit => latest_value(after, unit), unit => latest_value(before, unit))
  sum_le(kept, unit => highest_value(after, unit), unit => highest_value(before, unit))
}
