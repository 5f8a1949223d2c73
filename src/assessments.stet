// Lemmas about what `assess` returns, for the rules in rules.stet. None of this runs.
import ./entries { are_totals_of }
import ./forecast { only_one_forecast }
import ./history { is_replay }
import ./lost_credits { lost_credits_stay_lost }
import ./policy { Policy }
import ./posting { record_of }
import ./progress { Assessment }
import ./records { Student, Term }
import ./recovery { only_one_recovery }
import ./review { TermReview }
import ./row_order { reviews_agree }
import ./standing_runs

pub proof fn overall_is_of_record(policy: Policy, student: Student, assessed: Assessment) {
  require assessed.is_of(policy, student)

  claim are_totals_of(assessed.overall(), record_of(student.terms), policy.repeats)
}

pub proof fn study_is_as_given(policy: Policy, student: Student, assessed: Assessment) {
  require assessed.is_of(policy, student)

  claim every at in 0..student.terms.size {
    assessed.terms[at].studied() == not student.terms[at].is_off()
  } by {
    study_takes_credits(assessed.terms[at], student.terms[at])
  }
}

proof fn study_takes_credits(review: TermReview, term: Term) {
  require review.is_about(term)

  claim review.studied() == not term.is_off()
}

pub proof fn limit_was_always_kept(
  policy: Policy,
  student: Student,
  assessed: Assessment,
  at: Size,
) {
  require assessed.is_of(policy, student), at < student.terms.size
  require policy.is_reached(:credit_limit, assessed.overall())

  claim not assessed.terms[at].shortfalls.has(:credit_limit)

  overall_is_of_record(policy, student, assessed)
  lost_credits_stay_lost(student.terms, at + 1)
}

// The standing, the totals and the planned load decide the proposal and the forecast.
pub proof fn only_one_outlook(
  policy: Policy,
  student: Student,
  assessed: Assessment,
  other: Student,
  reassessed: Assessment,
) {
  require assessed.is_of(policy, student), reassessed.is_of(policy, other)
  require assessed.standing == reassessed.standing, assessed.overall() == reassessed.overall()
  require assessed.baseline == reassessed.baseline, student.next_load == other.next_load

  claim assessed.recovery == reassessed.recovery
  claim assessed.plan_forecast == reassessed.plan_forecast

  if policy.recovery is some(limits)
      and assessed.recovery is some(a)
      and reassessed.recovery is some(b) {
    only_one_recovery(policy, limits, assessed.baseline, student.next_load, assessed.standing, a, b)
  }

  if assessed.standing is :probation(some(plan))
      and plan.terms is some(terms)
      and assessed.plan_forecast is some(a)
      and reassessed.plan_forecast is some(b) {
    only_one_forecast(policy, plan, terms, assessed.baseline, student.next_load, a, b)
  }
}

pub proof fn shared_terms_keep_reviews(
  policy: Policy,
  a: [Term],
  b: [Term],
  of_a: [TermReview],
  of_b: [TermReview],
  shared: Size,
) {
  require shared <= a.size, shared <= b.size, a[..shared] == b[..shared]
  require is_replay(of_a, policy, a), is_replay(of_b, policy, b)

  claim every at in 0..shared { reviews_agree(of_a[at], of_b[at]) }

  if shared > 0 {
    spec last = shared - 1
    shared_terms_keep_reviews(policy, a, b, of_a, of_b, last)
    prove a[last] == b[last]
    prove of_a[last].overall == of_b[last].overall
    prove of_a[last].term == of_b[last].term
    prove of_a[last].during == of_b[last].during
    prove reviews_agree(of_a[last], of_b[last])
  }
}
