// Proposes the shortest plan that brings a student back to the standards.
import ./needs { credits_needed, gpa_needed, load_units, term_load }
import ./policy { Policy, RecoveryLimits, Standard }
import ./standing { Plan, Standing, TermCount }
import ./totals { Totals }
import ./units { Gpa, Load, Percent, least_share }

// A plan that's ready to approve, and the credits to take in each of its terms.
pub data Proposal {
  plan: Plan,
  load: Load,

  // If just meeting it would suspend a student who has aid and no approved plan, after how many of
  // its terms.
  loses_aid_after: TermCount? = none,
}

pub type Recovery = proposed(Proposal) | no_plan_fits

// Whether these terms end meeting every standard, and none is below the policy's minimums itself.
// The load, the GPA and the credits passed are for each term, in hundredths.
pub spec fn recovers(
  policy: Policy,
  baseline: Totals,
  terms: Int,
  load: Int,
  gpa: Int,
  passed: Int,
) -> Bool {
  gpa >= policy.min_gpa.units
    and passed * 100 * 100 >= policy.min_completion.units * load
    and passed <= load
    and every standard: Standard {
      policy.is_reached_after(standard, baseline, terms * load, gpa, terms * passed)
    }
}

// Whether the proposal has the least targets that recover in this many terms.
pub spec fn Proposal.is_least(
  self,
  policy: Policy,
  baseline: Totals,
  planned: Load?,
  terms: TermCount,
) -> Bool {
  gpa = @plan.min_gpa.units
  passed = @plan.min_credits.units
  @plan.terms == terms
    and @load.units == load_units(policy, baseline, planned, terms)
    and @plan.min_completion.units == passed * 100 * 100 / @load.units
    and recovers(policy, baseline, terms, @load.units, gpa, passed)
    and not recovers(policy, baseline, terms, @load.units, gpa - 1, passed)
    and not recovers(policy, baseline, terms, @load.units, gpa, passed - 1)
}

// Whether the most that a plan may ask is enough: every credit passed, at the highest GPA allowed.
pub spec fn can_fit(
  policy: Policy,
  max_gpa: Gpa,
  baseline: Totals,
  planned: Load?,
  terms: TermCount,
) -> Bool {
  load = load_units(policy, baseline, planned, terms)
  recovers(policy, baseline, terms, load, max_gpa.units, load)
}

// Whether this is the shortest plan, with the least targets and the term after which it loses aid,
// or else says rightly that none fits.
pub spec fn Recovery.is_of(
  self,
  policy: Policy,
  limits: RecoveryLimits,
  baseline: Totals,
  planned: Load?,
  standing: Standing,
) -> Bool {
  match self {
    :proposed(proposal) => proposal.plan.terms is some(terms)
      and terms <= limits.max_terms
      and proposal.plan.min_gpa <= limits.max_gpa
      and proposal.is_least(policy, baseline, planned, terms)
      and proposal.loses_aid_after == terms_until_suspension(standing, terms)
      and every fewer in 1..terms {
        not can_fit(policy, limits.max_gpa, baseline, planned, fewer)
      }
    :no_plan_fits => every terms in 1..=limits.max_terms {
      not can_fit(policy, limits.max_gpa, baseline, planned, terms)
    }
  }
}

pub fn propose(
  policy: Policy,
  limits: RecoveryLimits,
  baseline: Totals,
  planned: Load?,
  standing: Standing,
) -> Recovery {
  claim result.is_of(policy, limits, baseline, planned, standing)

  // Every length is tried, since the credit limit can rule out a plan that's longer than one that
  // fits.
  for terms in 1..=limits.max_terms {
    if plan_over(policy, limits.max_gpa, baseline, planned, standing, terms) is some(proposal) {
      return :proposed(proposal)
    }
  }

  :no_plan_fits
}

// The terms of aid that a student has left, if they're fewer than the shortest plan takes. Just
// meeting that plan is short of the standards until its last term, and always within the limit.
fn terms_until_suspension(standing: Standing, plan_terms: TermCount) -> TermCount? {
  with_aid: TermCount = match standing {
    :good => 2
    :warning | :probation(none) => 1
    :suspended | :probation(some(_)) => return none
  }

  if with_aid < plan_terms { with_aid } else { none }
}

fn plan_over(
  policy: Policy,
  max_gpa: Gpa,
  baseline: Totals,
  planned: Load?,
  standing: Standing,
  terms: TermCount,
) -> Proposal? {
  claim (result is not none) == can_fit(policy, max_gpa, baseline, planned, terms)
  claim if result is some(proposal) {
    proposal.plan.min_gpa <= max_gpa
      and proposal.is_least(policy, baseline, planned, terms)
      and proposal.loses_aid_after == terms_until_suspension(standing, terms)
  }

  load = term_load(policy, baseline, planned, terms)
  if baseline.attempted + load * terms > policy.credit_limit { return none }

  // Together, the terms need what one term with all of their credits would.
  together = Load(load * terms)
  min_gpa = max(try gpa_needed(policy, baseline, together), policy.min_gpa)
  if min_gpa > max_gpa { return none }

  to_pass = try credits_needed(policy, baseline, together)
  min_credits = max(to_pass.div(terms, :up), least_share(load, policy.min_completion))
  min_completion = Percent.units(min_credits.units * 10_000 / load.units)
  Proposal {
    plan: Plan { min_gpa, min_completion, min_credits, terms },
    load,
    loses_aid_after: terms_until_suspension(standing, terms),
  }
}

pub proof fn only_one_recovery(
  policy: Policy,
  limits: RecoveryLimits,
  baseline: Totals,
  planned: Load?,
  standing: Standing,
  a: Recovery,
  b: Recovery,
) {
  require a.is_of(policy, limits, baseline, planned, standing)
  require b.is_of(policy, limits, baseline, planned, standing)

  claim a == b

  if a is :proposed(proposal) and proposal.plan.terms is some(terms) {
    prove can_fit(policy, limits.max_gpa, baseline, planned, terms)
  }

  if b is :proposed(proposal) and proposal.plan.terms is some(terms) {
    prove can_fit(policy, limits.max_gpa, baseline, planned, terms)
  }
}

// Fewer terms have at least as large a load, so if they recover on a longer plan's, they fit.
pub proof fn larger_load_fits(
  policy: Policy,
  max_gpa: Gpa,
  baseline: Totals,
  planned: Load?,
  fewer: TermCount,
  terms: TermCount,
) {
  spec load = load_units(policy, baseline, planned, terms)

  require fewer < terms, baseline.attempted.units + terms * load <= policy.credit_limit.units
  require recovers(policy, baseline, fewer, load, max_gpa.units, load)

  claim can_fit(policy, max_gpa, baseline, planned, fewer)
}
