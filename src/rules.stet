// The rules in NOTES.md, proved of what `assess` returns for a student's record. None of this runs.
// A rule's `require` lines are its conditions, and its `claim` lines are what then holds. Those
// that look ahead take a Continuation, whose conditions are defined in continuations.stet.
import ./assessments {
  only_one_outlook, overall_is_of_record, shared_terms_keep_reviews, study_is_as_given,
}
import ./continuations { Continuation }
import ./entries { attempts_in, courses_in, are_new, are_totals_of }
import ./failures { failures_gain_nothing, has_no_points, late_failures_gain_nothing }
import ./forecast { Forecast, no_shortfalls_means_restored, restores, shortfalls_are_unreached }
import ./lost_credits {
  attempted_in, late_grades_win_nothing, lost_credits_stay_lost, new_passes_are_earned,
}
import ./needs { load_units, needs_are_exact }
import ./planned_terms {
  future_adds_up, future_follows_on, good_future_fits, just_meeting_adds_up,
  letter_grades_are_all_graded, meeting_reaches_standards, short_until_the_end,
}
import ./policy { Policy, RecoveryLimits, Standard }
import ./posting { can_post, given_in, record_is_as_given, record_of, with_late_grades }
import ./progress { Assessment, assess }
import ./records { CourseResult, Student, Term }
import ./recovery { Proposal }
import ./repeats { earned_units }
import ./row_order {
  is_reordering, reordering_keeps_replaced, reordering_keeps_reviews, reviews_agree,
}
import ./standing { Plan }
import ./standing_runs {
  aid_runs_out, no_two_warning_terms, plan_keeps_aid, suspension_outlasts_terms_off,
}
import ./totals { Totals }
import ./transcript { course_key }

// Rule 1. Every course and transfer given is attempted, and each course earns only its largest
// pass.
pub proof fn repeats_are_earned_once(policy: Policy, student: Student, assessed: Assessment) {
  spec record = record_of(student.terms)

  require assessed.is_of(policy, student)

  claim assessed.overall().attempted.units == student.terms.sum(term => term.given_units())
  claim assessed.overall().earned.units
    == courses_in(record).sum(course => earned_units(attempts_in(record, course)))

  overall_is_of_record(policy, student, assessed)
  record_is_as_given(student.terms)
}

// Rule 2. The term after one that was studied on warning isn't on warning, even after terms off.
pub proof fn never_warned_twice(
  policy: Policy,
  student: Student,
  assessed: Assessment,
  first: Size,
  next: Size,
) {
  require assessed.is_of(policy, student), first < next < student.terms.size
  require not student.terms[first].is_off()
  require every at in first + 1..next { student.terms[at].is_off() }

  claim not (assessed.terms[first].during is :warning and assessed.terms[next].during is :warning)

  study_is_as_given(policy, student, assessed)
  if assessed.terms[first].during is :warning { no_two_warning_terms(assessed.terms, first, next) }
}

// Rule 3. Without an approved appeal, a suspension outlasts any number of terms off, whatever
// transfers and late grades they have.
pub proof fn sitting_out_keeps_suspension(
  policy: Policy,
  student: Student,
  assessed: Assessment,
  first: Size,
  last: Size,
) {
  require assessed.is_of(policy, student), first < last < student.terms.size
  require assessed.terms[first].after is :suspended
  require every at in first + 1..=last {
    student.terms[at].is_off() and student.terms[at].appeal is not some(:approved(_))
  }

  claim assessed.terms[last].during is :suspended and assessed.terms[last].after is :suspended

  study_is_as_given(policy, student, assessed)
  suspension_outlasts_terms_off(assessed.terms, first, last - 1)
}

// Rule 4. Once a suspended student's plan is approved, they're on probation in every term that it
// covers while they keep to it, until they're in good standing or another plan is approved.
pub proof fn meeting_the_plan_keeps_aid(
  policy: Policy,
  student: Student,
  assessed: Assessment,
  plan: Plan,
  first: Size,
  last: Size,
) {
  spec used = assessed.terms[first..last].count(each => each.studied())

  require assessed.is_of(policy, student), 0 < first <= last < student.terms.size
  require assessed.terms[first - 1].after is :suspended | :probation(_)
  require student.terms[first].appeal == :approved(plan)
  require every at in first..last {
    (student.terms[at].is_off() or plan.is_kept_in(assessed.terms[at].term))
      and assessed.terms[at].after is not :good
  }

  require every at in first + 1..=last { student.terms[at].appeal is not some(:approved(some(_))) }
  require if plan.terms is some(terms) { used < terms }

  claim assessed.terms[last].during is :probation(some(rest)) and rest.is_rest_of(plan, used)
  claim assessed.terms[last].during.has_aid()

  study_is_as_given(policy, student, assessed)
  plan_keeps_aid(assessed.terms, plan, first, last)
}

// Rule 5. A term of study ends in good standing just when the record so far meets every standard.
pub proof fn good_standing_is_earned(
  policy: Policy,
  student: Student,
  assessed: Assessment,
  at: Size,
) {
  require assessed.is_of(policy, student), at < student.terms.size, not student.terms[at].is_off()

  claim are_totals_of(
    assessed.terms[at].overall,
    record_of(student.terms[..at + 1]),
    policy.repeats,
  )
  claim (assessed.terms[at].after is :good) == policy.is_satisfied_by(assessed.terms[at].overall)

  study_is_as_given(policy, student, assessed)
}

// Rule 6, never too soon. Once finishing is called impossible, no later terms of any kind end with
// the program's credits earned within the limit, and it's never called possible again.
pub proof fn impossible_is_final(ahead: Continuation) {
  spec end = ahead.reassessed.overall()

  require ahead.is_assessed(), ahead.assessed.spare_credits < 0

  claim end.earned < ahead.policy.program_credits or end.attempted > ahead.policy.credit_limit
  claim ahead.reassessed.spare_credits < 0

  lost_credits_stay_lost(ahead.later.terms, ahead.student.terms.size)
}

// Rule 6, never too late. Until finishing is called impossible, passing the open incompletes and
// the credits to go, in new courses, earns the program's credits within the limit.
pub proof fn credits_to_go_finish(ahead: Continuation, next: Term) {
  spec record = record_of(ahead.student.terms)
  spec end = ahead.reassessed.overall()

  require ahead.is_assessed(), ahead.future == [next], ahead.assessed.spare_credits >= 0
  require every late in next.resolved { late.grade.is_passing }, end.pending == 0
  require are_new(given_in(next), record), every taken in next.courses { taken.grade.is_passing }
  require next.given_units() == ahead.assessed.credits_to_go.units

  claim end.earned >= ahead.policy.program_credits and end.attempted <= ahead.policy.credit_limit

  overall_is_of_record(ahead.policy, ahead.student, ahead.assessed)
  prove attempted_in(given_in(next)) == next.given_units()
  late_grades_win_nothing(record, next.resolved)
  new_passes_are_earned(with_late_grades(record, next.resolved), given_in(next))
}

// Rule 7. If the next term is the stated load, of the retakes and new courses with letter grades,
// then the results asked for end it in good standing, and a hundredth less of either doesn't.
pub proof fn needed_results_give_good_standing(ahead: Continuation, next: Term) {
  spec asked = ahead.assessed.next_term

  require ahead.is_planned(asked.load.units), ahead.future == [next]

  spec results = ahead.reassessed.terms[ahead.student.terms.size].term

  claim if asked.are_met_by(results) { ahead.reassessed.standing is :good }
  claim if ahead.reassessed.standing is :good { asked.are_nearly_met_by(results) }

  future_adds_up(ahead, asked.load.units)
  letter_grades_are_all_graded(next, results)
  needs_are_exact(
    ahead.policy,
    ahead.student.next_load,
    asked.retaken,
    ahead.assessed.baseline,
    results,
    ahead.reassessed.overall(),
  )
}

// Rule 8. A term whose only letter grades are Fs, on time or late, doesn't raise the GPA.
pub proof fn failed_term_never_raises_gpa(
  policy: Policy,
  student: Student,
  assessed: Assessment,
  at: Size,
) {
  require assessed.is_of(policy, student), 0 < at < student.terms.size

  spec term = student.terms[at]

  require every taken in term.courses { has_no_points(taken.grade) }
  require every late in term.resolved { has_no_points(late.grade) }

  claim gpa_is_no_higher(assessed.terms[at].overall, assessed.terms[at - 1].overall)

  spec record = record_of(student.terms[..at])
  late_failures_gain_nothing(record, term.resolved, policy.repeats)
  failures_gain_nothing(with_late_grades(record, term.resolved), given_in(term), policy.repeats)
}

// Rule 8. Whatever else a term has, failing one more course doesn't end it with a higher GPA.
pub proof fn failed_course_never_raises_gpa(
  policy: Policy,
  student: Student,
  assessed: Assessment,
  failed: CourseResult,
  other: Student,
  reassessed: Assessment,
) {
  require not student.terms.is_empty(), failed.grade is :f

  spec last = student.terms.size - 1
  spec term = student.terms[last]

  require other.terms.size == student.terms.size, other.terms[..last] == student.terms[..last]
  require other.terms[last].courses == term.courses + [failed]
  require other.terms[last].resolved == term.resolved, other.terms[last].transfers == term.transfers
  require assessed.is_of(policy, student), reassessed.is_of(policy, other)

  claim gpa_is_no_higher(reassessed.overall(), assessed.overall())

  overall_is_of_record(policy, other, reassessed)
  spec added = given_in(other.terms[last])[given_in(term).size..]
  prove record_of(other.terms) == record_of(student.terms) + added
  failures_gain_nothing(record_of(student.terms), added, policy.repeats)
}

// There are no more grade points, over at least as many credits.
spec fn gpa_is_no_higher(after: Totals, before: Totals) -> Bool {
  after.points <= before.points and after.graded >= before.graded
}

// Rule 9. If a record is accepted with its terms' courses in two orders, the standings, reasons and
// figures are the same.
pub proof fn order_of_rows_changes_nothing(
  policy: Policy,
  student: Student,
  assessed: Assessment,
  other: Student,
  reassessed: Assessment,
) {
  require is_reordering(student.terms, other.terms), student.next_load == other.next_load
  require student.next_retakes == other.next_retakes
  require can_post(student.terms), assessed.is_of(policy, student), reassessed.is_of(policy, other)

  claim every at in 0..student.terms.size {
    reviews_agree(assessed.terms[at], reassessed.terms[at])
  }

  claim assessed.standing == reassessed.standing and assessed.next_term == reassessed.next_term
  claim assessed.credits_to_earn == reassessed.credits_to_earn
    and assessed.credits_to_go == reassessed.credits_to_go
    and assessed.spare_credits == reassessed.spare_credits
  claim assessed.recovery == reassessed.recovery
  claim assessed.plan_forecast == reassessed.plan_forecast

  reordering_keeps_reviews(policy, student.terms, other.terms, assessed.terms, reassessed.terms)
  reordering_keeps_replaced(student.terms, other.terms, student.next_retakes, policy.repeats)
  only_one_outlook(policy, student, assessed, other, reassessed)
}

// Rule 10. An approved appeal lifts a suspension, or puts its plan in force for its term, or else
// is marked as having changed nothing. No other term is marked.
pub proof fn every_approval_is_accounted_for(
  policy: Policy,
  student: Student,
  assessed: Assessment,
  at: Size,
) {
  require assessed.is_of(policy, student), at < student.terms.size

  spec appeal = student.terms[at].appeal
  spec during = assessed.terms[at].during
  spec restored_aid = at > 0 and assessed.terms[at - 1].after is :suspended and during.has_aid()
  spec gave_plan = appeal is some(:approved(some(plan))) and during == :probation(plan)

  claim assessed.terms[at].approval_changed_nothing
    == (appeal is some(:approved(_)) and not restored_aid and not gave_plan)
}

// Rule 11. A student who takes a proposal's load and retakes, with letter grades, and meets its
// targets in every term, ends it in good standing. That holds whatever appeals the terms have.
pub proof fn meeting_the_proposal_gives_good_standing(ahead: Continuation, proposal: Proposal) {
  require ahead.assessed.recovery == :proposed(proposal), ahead.meets(proposal)

  claim ahead.reassessed.standing is :good

  future_adds_up(ahead, proposal.load.units)
  meeting_reaches_standards(ahead, proposal)
}

// Rule 12. If some number of terms, on the load for that number and with no GPA above `max_gpa`,
// end in good standing, then a plan was proposed, and it's no longer than that.
pub proof fn no_shorter_recovery_fits(ahead: Continuation, limits: RecoveryLimits) {
  spec now = ahead.assessed

  require ahead.policy.recovery == limits, 1 <= ahead.future.size <= limits.max_terms
  require now.standing is not :good or not ahead.policy.is_satisfied_by(now.overall())

  spec load = load_units(ahead.policy, now.overall(), ahead.student.next_load, ahead.future.size)

  require ahead.is_planned(load), ahead.stays_within(limits.max_gpa, load)
  require ahead.reassessed.standing is :good

  claim now.recovery is some(:proposed(proposal))
    and proposal.plan.terms is some(terms)
    and terms <= ahead.future.size

  good_future_fits(ahead, limits.max_gpa, ahead.future.size)
}

// Rule 13. Whatever `recovery` and `next_retakes` are, the standings and reasons are the same.
pub proof fn planning_changes_no_standing(
  policy: Policy,
  student: Student,
  assessed: Assessment,
  other_policy: Policy,
  other: Student,
  reassessed: Assessment,
) {
  require Policy { ..policy, recovery: none } == Policy { ..other_policy, recovery: none }
  require student.terms == other.terms, can_post(student.terms)
  require assessed.is_of(policy, student), reassessed.is_of(other_policy, other)

  claim assessed.standing == reassessed.standing
  claim every at in 0..student.terms.size {
    reviews_agree(assessed.terms[at], reassessed.terms[at])
  }

  reordering_keeps_reviews(policy, student.terms, other.terms, assessed.terms, reassessed.terms)
}

// Rule 14. A term off restores good standing only if it posts a late grade and the record then
// meets every standard. That always does, except in suspension, and no other term has its reason.
pub proof fn only_late_grades_restore_in_a_term_off(
  policy: Policy,
  student: Student,
  assessed: Assessment,
  at: Size,
) {
  require assessed.is_of(policy, student), at < student.terms.size

  spec term = student.terms[at]
  spec review = assessed.terms[at]
  spec was_behind = at > 0 and assessed.terms[at - 1].after is not :good
  spec is_restored = term.is_off() and was_behind and review.after is :good

  claim are_totals_of(review.overall, record_of(student.terms[..at + 1]), policy.repeats)
  claim if term.is_off() and was_behind {
    is_restored
      == (term.resolved.size > 0
        and policy.is_satisfied_by(review.overall)
        and review.during is not :suspended)
  }

  claim (review.reason is :meets_after_late_grades) == is_restored

  study_is_as_given(policy, student, assessed)
}

// Rule 15. Two records that begin with the same terms have the same standings, reasons and figures
// in those, whatever late grades or anything else their later terms have.
pub proof fn later_terms_change_no_earlier_standing(
  policy: Policy,
  student: Student,
  assessed: Assessment,
  other: Student,
  reassessed: Assessment,
  shared: Size,
) {
  require shared <= student.terms.size, shared <= other.terms.size
  require student.terms[..shared] == other.terms[..shared]
  require assessed.is_of(policy, student), reassessed.is_of(policy, other)

  claim every at in 0..shared { reviews_agree(assessed.terms[at], reassessed.terms[at]) }

  shared_terms_keep_reviews(
    policy, student.terms, other.terms, assessed.terms, reassessed.terms, shared,
  )
}

// Rule 16. If just meeting an approved plan, on the forecast's load, ends any of its remaining
// terms in good standing, then the forecast has no shortfalls, and it's of no later a term.
pub proof fn plan_that_restores_is_never_called_short(
  ahead: Continuation,
  plan: Plan,
  forecast: Forecast,
) {
  require ahead.assessed.standing == :probation(plan), ahead.assessed.plan_forecast == forecast
  require plan.terms is some(terms) and 1 <= ahead.future.size <= terms
  require ahead.just_meets(plan, forecast.load), ahead.reassessed.standing is :good

  claim forecast.shortfalls.is_empty() and forecast.terms <= ahead.future.size

  future_adds_up(ahead, forecast.load.units)
  just_meeting_adds_up(ahead, plan, forecast.load)
  no_shortfalls_means_restored(ahead.policy, plan, ahead.assessed.baseline, forecast)
  prove restores(ahead.policy, plan, ahead.future.size, ahead.assessed.baseline, forecast.load)
}

// Rule 17. No accepted term has two transfers with credits for one course.
pub proof fn no_course_is_transferred_twice(
  policy: Policy,
  student: Student,
  at: Size,
  first: Size,
  second: Size,
) {
  require assess(policy, student) returns _, at < student.terms.size

  spec rows = student.terms[at].transfers

  require first < second < rows.size, rows[first].credits > 0, rows[second].credits > 0

  claim course_key(rows[first].course) != course_key(rows[second].course)
}

// Rule 18. A student with aid and no approved plan, who meets their proposal with no term's GPA
// above `max_gpa`, keeps aid until the term that it names, and is then suspended. If it names none,
// they keep aid throughout. That includes just meeting it, since it never asks for more.
pub proof fn proposal_says_when_aid_is_lost(
  ahead: Continuation,
  limits: RecoveryLimits,
  proposal: Proposal,
) {
  spec start = ahead.student.terms.size
  spec reviews = ahead.reassessed.terms

  require ahead.assessed.standing is :good | :warning | :probation(none)
  require ahead.policy.recovery == limits, ahead.assessed.recovery == :proposed(proposal)
  require ahead.meets(proposal), ahead.stays_within(limits.max_gpa, proposal.load.units)
  require ahead.retakes_first(proposal.load.units)
  require every term in ahead.future { term.appeal is not some(:approved(_)) }

  claim if proposal.loses_aid_after is some(with_aid) {
    with_aid < ahead.future.size and reviews[start + with_aid].during is :suspended
  } else {
    ahead.reassessed.standing is :good
  }

  claim every at in 0..(proposal.loses_aid_after else ahead.future.size) {
    reviews[start + at].during is not :suspended
  }

  meeting_the_proposal_gives_good_standing(ahead, proposal)
  future_follows_on(ahead)
  short_until_the_end(ahead, limits, proposal)
  aid_runs_out(reviews, start)
}

// Rule 18. Nobody else is told that their proposal loses aid.
pub proof fn only_aid_with_no_plan_is_said_to_be_lost(
  policy: Policy,
  student: Student,
  assessed: Assessment,
  proposal: Proposal,
) {
  require assessed.is_of(policy, student), assessed.recovery == :proposed(proposal)
  require assessed.standing is :suspended | :probation(some(_))

  claim proposal.loses_aid_after is none
}

// A student who just meets their approved plan, on the forecast's load and for its number of terms,
// ends short of the standards that the forecast lists, and no others.
pub proof fn forecast_comes_true(ahead: Continuation, plan: Plan, forecast: Forecast) {
  require ahead.assessed.standing == :probation(plan), ahead.assessed.plan_forecast == forecast
  require ahead.just_meets(plan, forecast.load), ahead.future.size == forecast.terms

  claim every standard: Standard {
    forecast.shortfalls.has(standard)
      == ahead.reassessed.terms[ahead.later.terms.size - 1].shortfalls.has(standard)
  }

  just_meeting_adds_up(ahead, plan, forecast.load)
  shortfalls_are_unreached(ahead.policy, plan, ahead.assessed.baseline, forecast)
}
