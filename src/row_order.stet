// Lemmas about listing a term's courses in another order. None of this runs.
import ./entries {
  Entry, are_totals_of, attempts_in, by_course, courses_in, late_grade_adds_no_attempt,
  late_grade_changes_one_course, open_attempt, with_late_grade,
}
import ./grades { Grade }
import ./history { is_replay }
import ./policy { Policy }
import ./posting { entries_for, given_in, lists_each_once, record_of, with_late_grades }
import ./records { CourseResult, Resolution, Retake, Term }
import ./repeats {
  RepeatRule, earnable_units, earned_units, gpa_points, gpa_units, highest_value, latest_value,
}
import ./retakes { replaced_by }
import ./review { TermReview }
import ./totals { Attempt, Totals }
import ./transcript { CourseKey, course_key }

// Whether the terms differ only in the order of their courses.
pub spec fn is_reordering(a: [Term], b: [Term]) -> Bool {
  a.size == b.size and every at in 0..a.size {
    is_permutation(a[at].courses, b[at].courses)
      and a[at].appeal == b[at].appeal
      and a[at].resolved == b[at].resolved
      and a[at].transfers == b[at].transfers
  }
}

pub spec fn reviews_agree(a: TermReview, b: TermReview) -> Bool {
  (a.during, a.term, a.overall, a.after, a.reason)
    == (b.during, b.term, b.overall, b.after, b.reason)
}

spec fn for_credit(attempts: [Attempt]) -> [Attempt] {
  attempts.filter(attempt => attempt.credits > 0)
}

// Whether the records have the same courses, and each has the same attempts for credit, in order.
spec fn are_alike(a: [Entry], b: [Entry]) -> Bool {
  a.sum(entry => entry.attempt.credits.units) == b.sum(entry => entry.attempt.credits.units)
    and every course: CourseKey {
      courses_in(a).has(course) == courses_in(b).has(course)
        and for_credit(attempts_in(a, course)) == for_credit(attempts_in(b, course))
    }
}

pub proof fn reordering_keeps_reviews(
  policy: Policy,
  a: [Term],
  b: [Term],
  of_a: [TermReview],
  of_b: [TermReview],
) {
  require is_reordering(a, b), every term in a { lists_each_once(entries_for(term.courses)) }
  require is_replay(of_a, policy, a), is_replay(of_b, policy, b)

  claim every at in 0..a.size { reviews_agree(of_a[at], of_b[at]) } by {
    reordering_keeps_review(policy, a, b, of_a, of_b, at)
  }
}

proof fn reordering_keeps_review(
  policy: Policy,
  a: [Term],
  b: [Term],
  of_a: [TermReview],
  of_b: [TermReview],
  at: Int,
) {
  require is_reordering(a, b), every term in a { lists_each_once(entries_for(term.courses)) }
  require is_replay(of_a, policy, a), is_replay(of_b, policy, b), 0 <= at < a.size

  claim reviews_agree(of_a[at], of_b[at])

  if at > 0 { reordering_keeps_review(policy, a, b, of_a, of_b, at - 1) }
  reordering_keeps_totals(
    a[..at + 1],
    b[..at + 1],
    policy.repeats,
    of_a[at].overall,
    of_b[at].overall,
  )
  permutation_map(a[at].courses, b[at].courses, row => Attempt {
    credits: row.credits,
    grade: row.grade,
  })

  reordering_keeps_sum(a[at].own_attempts(), b[at].own_attempts(), of_a[at].term, of_b[at].term)
  prove of_a[at].during == of_b[at].during
}

proof fn reordering_keeps_sum(a: [Attempt], b: [Attempt], of_a: Totals, of_b: Totals) {
  require is_permutation(a, b), of_a.is_sum_of(a), of_b.is_sum_of(b)

  claim of_a == of_b
}

proof fn reordering_keeps_totals(
  a: [Term],
  b: [Term],
  rule: RepeatRule,
  of_a: Totals,
  of_b: Totals,
) {
  require is_reordering(a, b), every term in a { lists_each_once(entries_for(term.courses)) }
  require are_totals_of(of_a, record_of(a), rule), are_totals_of(of_b, record_of(b), rule)

  claim of_a == of_b

  records_are_alike(a, b)
  alike_courses_are_reordered(record_of(a), record_of(b))
  only_credits_add_up(by_course(record_of(a)), rule)
  only_credits_add_up(by_course(record_of(b)), rule)
}

pub proof fn reordering_keeps_replaced(a: [Term], b: [Term], retakes: [Retake], rule: RepeatRule) {
  require is_reordering(a, b), every term in a { lists_each_once(entries_for(term.courses)) }

  claim replaced_by(retakes, record_of(a), rule) == replaced_by(retakes, record_of(b), rule)

  records_are_alike(a, b)
  prove every course: CourseKey {
    gpa_units(attempts_in(record_of(a), course), rule)
      == gpa_units(attempts_in(record_of(b), course), rule)
  } by {
    only_credits_count(attempts_in(record_of(a), course), rule)
    only_credits_count(attempts_in(record_of(b), course), rule)
  }
}

proof fn records_are_alike(a: [Term], b: [Term]) {
  require is_reordering(a, b), every term in a { lists_each_once(entries_for(term.courses)) }

  claim are_alike(record_of(a), record_of(b))

  if a.size > 0 {
    spec last = a.size - 1
    spec resolved = a[last].resolved
    spec transfers = given_in(a[last])[..a[last].transfers.size]
    records_are_alike(a[..last], b[..last])
    late_grades_keep_alike(record_of(a[..last]), record_of(b[..last]), resolved)
    rows_are_alike(a[last].courses, b[last].courses)
    joining_keeps_alike(
      transfers,
      transfers,
      entries_for(a[last].courses),
      entries_for(b[last].courses),
    )
    joining_keeps_alike(
      with_late_grades(record_of(a[..last]), resolved),
      with_late_grades(record_of(b[..last]), resolved),
      given_in(a[last]),
      given_in(b[last]),
    )
  }
}

// A course has at most one row with credits, so that has no other to change places with.
proof fn rows_are_alike(a: [CourseResult], b: [CourseResult]) {
  require is_permutation(a, b), lists_each_once(entries_for(a))

  claim are_alike(entries_for(a), entries_for(b))

  permutation_has_same_items(entries_for(a), entries_for(b))
  prove every course: CourseKey {
    for_credit(attempts_in(entries_for(a), course))
      == for_credit(attempts_in(entries_for(b), course))
  } by {
    one_row_has_credits(a, course)
    prove is_permutation(
      for_credit(attempts_in(entries_for(a), course)),
      for_credit(attempts_in(entries_for(b), course)),
    )
  }
}

proof fn one_row_has_credits(rows: [CourseResult], course: CourseKey) {
  require lists_each_once(entries_for(rows))

  claim for_credit(attempts_in(entries_for(rows), course)).size
    == Int(rows.any(row => row.credits > 0 and course_key(row.course) == course))

  if rows.size > 0 { one_row_has_credits(rows[..rows.size - 1], course) }
}

proof fn joining_keeps_alike(a: [Entry], b: [Entry], after_a: [Entry], after_b: [Entry]) {
  require are_alike(a, b), are_alike(after_a, after_b)

  claim are_alike(a + after_a, b + after_b)
}

proof fn late_grades_keep_alike(a: [Entry], b: [Entry], resolved: [Resolution]) {
  require are_alike(a, b)

  claim are_alike(with_late_grades(a, resolved), with_late_grades(b, resolved))

  if resolved.last() is some(late) {
    spec earlier = resolved[..resolved.size - 1]
    late_grades_keep_alike(a, b, earlier)
    late_grade_keeps_alike(
      with_late_grades(a, earlier),
      with_late_grades(b, earlier),
      course_key(late.course),
      late.grade,
    )
  }
}

proof fn late_grade_keeps_alike(a: [Entry], b: [Entry], course: CourseKey, grade: Grade) {
  require are_alike(a, b)

  claim are_alike(with_late_grade(a, course, grade), with_late_grade(b, course, grade))

  late_grade_adds_no_attempt(a, course, grade)
  late_grade_adds_no_attempt(b, course, grade)
  late_grade_changes_one_course(a, course, grade)
  late_grade_changes_one_course(b, course, grade)
  credits_are_graded_first(attempts_in(a, course), grade)
  credits_are_graded_first(attempts_in(b, course), grade)
  prove attempts_in(with_late_grade(a, course, grade), course)
    == regraded(attempts_in(a, course), grade)
  prove attempts_in(with_late_grade(b, course, grade), course)
    == regraded(attempts_in(b, course), grade)
}

spec fn regraded(attempts: [Attempt], grade: Grade) -> [Attempt] {
  at = open_attempt(attempts) else return attempts
  attempts.with_item_at(at, Attempt { ..attempts[at], grade })
}

proof fn credits_are_graded_first(attempts: [Attempt], grade: Grade) {
  claim for_credit(regraded(attempts, grade)) == regraded(for_credit(attempts), grade)

  if open_attempt(attempts) is some(at) {
    spec head = attempts[..at]
    spec tail = attempts[at + 1..]
    spec graded = Attempt { ..attempts[at], grade }
    prove attempts == head + [attempts[at]] + tail
    prove regraded(attempts, grade) == head + [graded] + tail
    if graded.credits > 0 {
      prove every attempt in for_credit(head) { attempt.grade is not :incomplete }
      prove open_attempt(for_credit(attempts)) is some(first) and first == for_credit(head).size
    } else {
      prove open_attempt(for_credit(attempts)) is none
    }
  }
}

proof fn alike_courses_are_reordered(a: [Entry], b: [Entry]) {
  require are_alike(a, b)

  claim is_permutation(each_for_credit(by_course(a)), each_for_credit(by_course(b)))

  courses_are_listed_once(a)
  courses_are_listed_once(b)
  prove is_permutation(courses_in(a), courses_in(b))
  prove each_for_credit(by_course(a))
    == courses_in(a).map(course => for_credit(attempts_in(a, course)))
}

proof fn courses_are_listed_once(entries: [Entry]) {
  claim every course: CourseKey {
    courses_in(entries).count_of(course) == Int(courses_in(entries).has(course))
  }

  if entries.size > 0 { courses_are_listed_once(entries[..entries.size - 1]) }
}

spec fn each_for_credit(courses: [[Attempt]]) -> [[Attempt]] {
  courses.map(attempts => for_credit(attempts))
}

proof fn only_credits_add_up(courses: [[Attempt]], rule: RepeatRule) {
  spec kept = each_for_credit(courses)

  claim kept.sum(each => earned_units(each)) == courses.sum(each => earned_units(each))
  claim kept.sum(each => earnable_units(each)) == courses.sum(each => earnable_units(each))
  claim kept.sum(each => gpa_units(each, rule)) == courses.sum(each => gpa_units(each, rule))
  claim kept.sum(each => gpa_points(each, rule)) == courses.sum(each => gpa_points(each, rule))

  if courses.last() is some(last) {
    only_credits_add_up(courses[..courses.size - 1], rule)
    only_credits_count(last, rule)
  }
}

proof fn only_credits_count(attempts: [Attempt], rule: RepeatRule) {
  spec kept = for_credit(attempts)

  claim earned_units(kept) == earned_units(attempts)
  claim earnable_units(kept) == earnable_units(attempts)
  claim gpa_units(kept, rule) == gpa_units(attempts, rule)
  claim gpa_points(kept, rule) == gpa_points(attempts, rule)

  only_credits_have_values(attempts)
  prove gpa_units(kept, rule) == gpa_units(attempts, rule)
}

proof fn only_credits_have_values(attempts: [Attempt]) {
  claim every unit: Int {
    if unit >= 0 {
      latest_value(for_credit(attempts), unit) == latest_value(attempts, unit)
        and highest_value(for_credit(attempts), unit) == highest_value(attempts, unit)
    }
  }

  if attempts.size > 0 { only_credits_have_values(attempts[..attempts.size - 1]) }
}
