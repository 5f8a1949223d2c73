// Lemmas about the standings in a run of terms. None of this runs.
import ./history { is_history }
import ./review { TermReview }
import ./standing { Plan, Standing }

// A student never studies two terms in a row on warning, however many terms off lie between them.
pub proof fn no_two_warning_terms(reviews: [TermReview], first: Size, next: Size) {
  require is_history(reviews), first < next < reviews.size
  require reviews[first].studied() and reviews[first].during is :warning
  require every at in first + 1..next { not reviews[at].studied() }

  claim reviews[next].during is not :warning

  if next > first + 1 { no_two_warning_terms(reviews, first, next - 1) }
}

// Without an approved appeal, a suspension outlasts any number of terms off.
pub proof fn suspension_outlasts_terms_off(reviews: [TermReview], first: Size, last: Size) {
  require is_history(reviews), first <= last < reviews.size
  require reviews[first].after is :suspended
  require every at in first + 1..=last {
    not reviews[at].studied() and reviews[at].appeal is not some(:approved(_))
  }

  claim reviews[last].after is :suspended

  if last > first { suspension_outlasts_terms_off(reviews, first, last - 1) }
}

// A student who meets the plan in each term of study has aid in every term that it covers, on the
// same targets, until they're back in good standing or the office approves another plan.
pub proof fn plan_keeps_aid(reviews: [TermReview], plan: Plan, first: Size, last: Size) {
  spec used = reviews[first..last].count(each => each.studied())

  require is_history(reviews), first <= last < reviews.size
  require reviews[first].during == :probation(plan)
  require every at in first..last {
    (not reviews[at].studied() or plan.is_kept_in(reviews[at].term))
      and reviews[at].after is not :good
  }

  require every at in first + 1..=last { reviews[at].appeal is not some(:approved(some(_))) }
  require if plan.terms is some(terms) { used < terms }

  claim reviews[last].during is :probation(some(rest)) and rest.is_rest_of(plan, used)

  if last > first { plan_keeps_aid(reviews, plan, first, last - 1) }
}

// A student who can finish, but is short in every term before the last, has aid for two terms from
// good standing, and for one from a warning or a probation with no plan.
pub proof fn aid_runs_out(reviews: [TermReview], first: Size) {
  require is_history(reviews), first < reviews.size
  require every at in first..reviews.size {
    reviews[at].studied()
      and reviews[at].appeal is not some(:approved(_))
      and not reviews[at].shortfalls.has(:credit_limit)
  }

  require every at in first..reviews.size - 1 { not reviews[at].shortfalls.is_empty() }

  spec before = if first == 0 { Standing.good } else { reviews[first - 1].after }
  spec unaided = first + (if before is :good { 2 } else { 1 })

  claim if before is :good | :warning | :probation(none) {
    every at in first..min(unaided + 1, reviews.size) {
      (reviews[at].during is :suspended) == (at == unaided)
    }
  }
}
