// Lemmas about how a record is assessed after planned terms, for rules.stet. None of this runs.
import ./assessments {
  limit_was_always_kept, overall_is_of_record, shared_terms_keep_reviews, study_is_as_given,
}
import ./continuations { Continuation }
import ./entries { are_totals_of }
import ./forecast { least_to_pass, reaches }
import ./later_terms { are_as_planned, is_sum_after, passed_units, planned_terms_add_up }
import ./needs { load_units }
import ./policy { Policy, RecoveryLimits, Standard }
import ./posting { record_of }
import ./progress { Assessment }
import ./records { Student, Term }
import ./recovery { Proposal, can_fit, larger_load_fits, recovers }
import ./standing { Plan, TermCount }
import ./standing_runs
import ./totals { Totals, point_units }
import ./units { Gpa, Load }

// The future's reviews start from today's standing, and have its terms' appeals.
pub proof fn future_follows_on(ahead: Continuation) {
  spec start = ahead.student.terms.size
  spec reviews = ahead.reassessed.terms

  require ahead.is_assessed()

  claim ahead.assessed.standing == (if start == 0 { :good } else { reviews[start - 1].after })
  claim every at in start..reviews.size { reviews[at].appeal == ahead.future[at - start].appeal }

  shared_terms_keep_reviews(
    ahead.policy, ahead.student.terms, ahead.later.terms, ahead.assessed.terms, reviews, start,
  )
}

pub proof fn future_adds_up(ahead: Continuation, load: Int) {
  spec end = ahead.reassessed.overall()

  require ahead.is_planned(load), ahead.future.size > 0, load > 0

  claim is_sum_after(end, ahead.assessed.baseline, ahead.future, load)
  claim (ahead.reassessed.standing is :good) == ahead.policy.is_satisfied_by(end)

  overall_is_of_record(ahead.policy, ahead.student, ahead.assessed)
  planned_terms_add_up(
    ahead.student,
    ahead.future,
    load,
    ahead.policy.repeats,
    ahead.assessed.overall(),
    ahead.assessed.baseline,
    end,
  )
  study_is_as_given(ahead.policy, ahead.later, ahead.reassessed)
}

pub proof fn meeting_reaches_standards(ahead: Continuation, proposal: Proposal) {
  require ahead.assessed.recovery == :proposed(proposal), ahead.meets(proposal)

  claim ahead.policy.is_satisfied_by(ahead.reassessed.overall())

  spec future = ahead.future
  spec load = proposal.load.units
  spec least_points = proposal.plan.min_gpa.units * load
  spec least_passed = proposal.plan.min_credits.units
  future_adds_up(ahead, load)
  prove every at in 0..future.size {
    least_points <= point_units(future[at].own_attempts()) <= 400 * load
      and least_passed <= passed_units(future[at].own_attempts()) <= load
  } by {
    letter_grades_are_all_graded(
      future[at],
      ahead.reassessed.terms[ahead.student.terms.size + at].term,
    )
  }

  sum_bounds(future, term => point_units(term.own_attempts()), least_points, 400 * load)
  sum_bounds(future, term => passed_units(term.own_attempts()), least_passed, load)
  beating_targets_recovers(
    ahead.policy,
    ahead.assessed.baseline,
    future.size,
    load,
    proposal.plan.min_gpa.units,
    least_passed,
    ahead.reassessed.overall(),
  )
}

proof fn beating_targets_recovers(
  policy: Policy,
  baseline: Totals,
  terms: Int,
  load: Int,
  gpa: Int,
  passed: Int,
  end: Totals,
) {
  require recovers(policy, baseline, terms, load, gpa, passed), end.pending == baseline.pending
  require end.attempted.units == baseline.attempted.units + terms * load
  require end.graded.units == baseline.graded.units + terms * load
  require end.earned.units >= baseline.earned.units + terms * passed
  require end.points.units >= baseline.points.units + terms * (gpa * load)

  claim policy.is_satisfied_by(end)
}

// If planned terms end in good standing, then a plan with that many terms fits.
pub proof fn good_future_fits(ahead: Continuation, max_gpa: Gpa, terms: TermCount) {
  spec load = load_units(ahead.policy, ahead.assessed.overall(), ahead.student.next_load, terms)

  require terms == ahead.future.size, max_gpa >= ahead.policy.min_gpa
  require ahead.is_planned(load), ahead.stays_within(max_gpa, load)
  require ahead.reassessed.standing is :good

  claim can_fit(ahead.policy, max_gpa, ahead.assessed.baseline, ahead.student.next_load, terms)

  spec future = ahead.future
  future_adds_up(ahead, load)
  prove every at in 0..future.size {
    0 <= point_units(future[at].own_attempts())
      and 0 <= passed_units(future[at].own_attempts()) <= load
  } by {
    letter_grades_are_all_graded(
      future[at],
      ahead.reassessed.terms[ahead.student.terms.size + at].term,
    )
  }

  sum_bounds(future, term => point_units(term.own_attempts()), 0, max_gpa.units * load)
  sum_bounds(future, term => passed_units(term.own_attempts()), 0, load)
}

// Just meeting a plan reaches the standards that a forecast's arithmetic says it does.
pub proof fn just_meeting_adds_up(ahead: Continuation, plan: Plan, load: Load) {
  spec end = ahead.reassessed.overall()

  require ahead.just_meets(plan, load), ahead.future.size > 0

  claim every standard: Standard {
    ahead.policy.is_reached(standard, end)
      == reaches(ahead.policy, standard, plan, ahead.future.size, ahead.assessed.baseline, load)
  }

  spec points = plan.min_gpa.units * load.units
  spec passed = least_to_pass(plan, load)
  future_adds_up(ahead, load.units)
  sum_bounds(ahead.future, term => point_units(term.own_attempts()), points, points)
  sum_bounds(ahead.future, term => passed_units(term.own_attempts()), passed, passed)
}

// Each term of a proposal that's met is a term of study within the credit limit, and all but the
// last are short of the standards.
pub proof fn short_until_the_end(ahead: Continuation, limits: RecoveryLimits, proposal: Proposal) {
  spec start = ahead.student.terms.size
  spec reviews = ahead.reassessed.terms

  require ahead.policy.recovery == limits, ahead.assessed.recovery == :proposed(proposal)
  require ahead.meets(proposal), ahead.stays_within(limits.max_gpa, proposal.load.units)
  require ahead.retakes_first(proposal.load.units)

  claim every at in start..reviews.size { reviews[at].studied() } by {
    letter_grades_are_all_graded(ahead.future[at - start], reviews[at].term)
  }

  claim every at in start..reviews.size { not reviews[at].shortfalls.has(:credit_limit) } by {
    meeting_reaches_standards(ahead, proposal)
    limit_was_always_kept(ahead.policy, ahead.later, ahead.reassessed, at)
  }

  claim every at in start..reviews.size - 1 { not reviews[at].shortfalls.is_empty() } by {
    prove ahead.later.terms[..at + 1] == ahead.student.terms + ahead.future[..at + 1 - start]
    fewer_terms_fall_short(
      ahead.policy,
      ahead.student,
      ahead.assessed,
      limits,
      proposal,
      ahead.future[..at + 1 - start],
      reviews[at].overall,
    )
  }
}

// Fewer terms than a proposal has, on its load, leave a student short of the standards.
proof fn fewer_terms_fall_short(
  policy: Policy,
  student: Student,
  assessed: Assessment,
  limits: RecoveryLimits,
  proposal: Proposal,
  so_far: [Term],
  overall: Totals,
) {
  spec load = proposal.load.units

  require assessed.is_of(policy, student)
  require policy.recovery == limits, assessed.recovery == :proposed(proposal)
  require proposal.plan.terms is some(terms) and 1 <= so_far.size < terms
  require are_as_planned(so_far, student, load)
  require every term in so_far {
    point_units(term.own_attempts()) <= limits.max_gpa.units * load
  }

  require are_totals_of(overall, record_of(student.terms + so_far), policy.repeats)

  claim not policy.is_satisfied_by(overall)

  overall_is_of_record(policy, student, assessed)
  planned_terms_add_up(
    student,
    so_far,
    load,
    policy.repeats,
    assessed.overall(),
    assessed.baseline,
    overall,
  )
  sum_bounds(so_far, term => point_units(term.own_attempts()), 0, limits.max_gpa.units * load)
  sum_bounds(so_far, term => passed_units(term.own_attempts()), 0, load)
  if policy.is_satisfied_by(overall) and proposal.plan.terms is some(terms) {
    larger_load_fits(
      policy, limits.max_gpa, assessed.baseline, student.next_load, so_far.size, terms,
    )
  }
}

pub proof fn letter_grades_are_all_graded(term: Term, results: Totals) {
  require results.is_sum_of(term.own_attempts()), term.transfers.is_empty()
  require every taken in term.courses { taken.grade.value is not none }

  claim results.attempted.units == term.given_units() and results.graded == results.attempted
  claim results.pending == 0
  claim if term.is_off() { results.attempted == 0 }
}
