// Lemmas about a record that goes on with planned terms, for rules.stet. None of this runs.
import ./assessments { overall_is_of_record, study_is_as_given }
import ./entries { are_totals_of }
import ./later_terms { are_as_planned, is_sum_after, passed_units, planned_terms_add_up }
import ./policy { Policy, RecoveryLimits }
import ./posting { record_of }
import ./progress { Assessment }
import ./records { Student, Term }
import ./recovery { Proposal, larger_load_fits }
import ./standing_runs
import ./totals { Totals, point_units }

pub proof fn future_adds_up(
  policy: Policy,
  student: Student,
  assessed: Assessment,
  future: [Term],
  load: Int,
  later: Student,
  reassessed: Assessment,
) {
  require later.terms == student.terms + future, future.size > 0, load > 0
  require assessed.is_of(policy, student), reassessed.is_of(policy, later)
  require are_as_planned(future, student, load)

  claim is_sum_after(reassessed.overall(), assessed.baseline, future, load)
  claim (reassessed.standing is :good) == policy.is_satisfied_by(reassessed.overall())

  overall_is_of_record(policy, student, assessed)
  planned_terms_add_up(
    student,
    future,
    load,
    policy.repeats,
    assessed.overall(),
    assessed.baseline,
    reassessed.overall(),
  )
  study_is_as_given(policy, later, reassessed)
}

// Fewer terms than a proposal has, on its load, leave a student short of the standards.
pub proof fn short_until_the_end(
  policy: Policy,
  student: Student,
  assessed: Assessment,
  limits: RecoveryLimits,
  proposal: Proposal,
  so_far: [Term],
  overall: Totals,
) {
  spec load = proposal.load.units

  require assessed.is_of(policy, student)
  require policy.recovery == limits, assessed.recovery == :proposed(proposal)
  require proposal.plan.terms is some(terms) and 1 <= so_far.size < terms
  require are_as_planned(so_far, student, load)
  require every term in so_far {
    point_units(term.own_attempts()) <= limits.max_gpa.units * load
  }

  require are_totals_of(overall, record_of(student.terms + so_far), policy.repeats)

  claim not policy.is_satisfied_by(overall)

  overall_is_of_record(policy, student, assessed)
  planned_terms_add_up(
    student,
    so_far,
    load,
    policy.repeats,
    assessed.overall(),
    assessed.baseline,
    overall,
  )
  sum_bounds(so_far, term => point_units(term.own_attempts()), 0, limits.max_gpa.units * load)
  sum_bounds(so_far, term => passed_units(term.own_attempts()), 0, load)
  if policy.is_satisfied_by(overall) and proposal.plan.terms is some(terms) {
    larger_load_fits(
      policy, limits.max_gpa, assessed.baseline, student.next_load, so_far.size, terms,
    )
  }
}

pub proof fn letter_grades_are_all_graded(term: Term, results: Totals) {
  require results.is_sum_of(term.own_attempts()), term.transfers.is_empty()
  require every taken in term.courses { taken.grade.value is not none }

  claim results.attempted.units == term.given_units() and results.graded == results.attempted
  claim results.pending == 0
  claim if term.is_off() { results.attempted == 0 }
}
