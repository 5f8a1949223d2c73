// Works out where a student who just meets their approved plan would be when it ends. That's
// after the first term that restores good standing, or else after its last.
import ./needs { load_units, term_load }
import ./policy { Policy, Standard }
import ./standing { Plan, TermCount }
import ./totals { Totals }
import ./units { Credits, Gpa, Load, Percent, grade_points, least_share }

// The GPA and the completion are rounded down, as a term's are.
pub data Forecast {
  load: Load,
  terms: TermCount,  // How many of the plan's remaining terms the figures include.
  gpa: Gpa,
  completion: Percent,
  attempted_hundredths: i128,  // A plan may have any number of terms, so Credits may be too small.
  credits_to_go: Credits,
  shortfalls: List<Standard>,
}

// The fewest hundredths of a credit that meet the plan on this load.
pub spec fn least_to_pass(plan: Plan, load: Load) -> Int {
  max((load.units * plan.min_completion.units).ceil_div(100 * 100), plan.min_credits.units)
}

// Whether the record meets the standard after just meeting the plan for this many terms.
pub spec fn reaches(
  policy: Policy,
  standard: Standard,
  plan: Plan,
  terms: Int,
  baseline: Totals,
  load: Load,
) -> Bool {
  passed = terms * least_to_pass(plan, load)
  policy.is_reached_after(standard, baseline, terms * load.units, plan.min_gpa.units, passed)
}

pub spec fn restores(policy: Policy, plan: Plan, terms: Int, baseline: Totals, load: Load) -> Bool {
  reaches(policy, :gpa, plan, terms, baseline, load)
    and reaches(policy, :completion, plan, terms, baseline, load)
    and reaches(policy, :credit_limit, plan, terms, baseline, load)
}

pub spec fn Forecast.is_of(
  self,
  policy: Policy,
  plan: Plan,
  terms: TermCount,
  baseline: Totals,
  planned: Load?,
) -> Bool {
  @load.units == max(load_units(policy, baseline, planned, terms), plan.min_credits.units)
    and @has_figures_for(policy, plan, baseline)
    and (@terms == terms or (@terms < terms and @shortfalls.is_empty()))
    and every fewer in 1..@terms { not restores(policy, plan, fewer, baseline, @load) }
}

pub spec fn Forecast.has_figures_for(self, policy: Policy, plan: Plan, baseline: Totals) -> Bool {
  taken = @terms * @load.units
  passed = @terms * least_to_pass(plan, @load)
  earned = baseline.earned.units + passed
  @attempted_hundredths == baseline.attempted.units + taken
    and @gpa.units
      == (baseline.points.units + plan.min_gpa.units * taken) / (baseline.graded.units + taken)
    and @completion.units == earned * 100 * 100 / (baseline.attempted.units + taken)
    and @credits_to_go.units
      == max(policy.program_credits.units - earned - baseline.pending.units, 0)
    and @shortfalls == Standard.all.filter(
      standard => not policy.is_reached_after(standard, baseline, taken, plan.min_gpa.units, passed)
    )
}

pub fn just_meeting(
  policy: Policy,
  plan: Plan,
  terms: TermCount,
  baseline: Totals,
  planned: Load?,
) -> Forecast {
  claim result.is_of(policy, plan, terms, baseline, planned)

  load = Load(max(term_load(policy, baseline, planned, terms), plan.min_credits))

  // Only one early term needs trying, however long the plan is. A standard that it misses is one
  // that further terms don't gain on.
  soonest = soonest_recovery(policy, plan, baseline, load)
  if soonest < terms {
    early = after_terms(policy, plan, soonest, baseline, load)
    if early.shortfalls.is_empty() { return early }
  }

  after_terms(policy, plan, terms, baseline, load)
}

// The fewest terms that reach the minimum GPA and completion, of those that the plan gains on.
fn soonest_recovery(policy: Policy, plan: Plan, baseline: Totals, load: Load) -> TermCount {
  require plan.min_credits <= load

  // If any term restores good standing, this is the first that does.
  claim every terms: TermCount {
    if restores(policy, plan, terms, baseline, load) {
      result <= terms and restores(policy, plan, result, baseline, load)
    }
  }

  points_short = grade_points(baseline.graded, policy.min_gpa) - baseline.points
  points_gained = grade_points(load, plan.min_gpa) - grade_points(load, policy.min_gpa)

  rate = policy.min_completion.units
  completion_short = baseline.attempted * rate - baseline.earned * 10_000
  completion_gained = credits_passed(plan, load) * 10_000 - load * rate

  for_gpa = terms_to_make_up(points_short.units, points_gained.units)
  for_completion = terms_to_make_up(completion_short.units, completion_gained.units)
  soonest = max(for_gpa, for_completion)

  prove every terms: TermCount {
    reaches(policy, :gpa, plan, terms, baseline, load)
      == (terms * points_gained.units >= points_short.units)
  }

  prove every terms: TermCount {
    reaches(policy, :completion, plan, terms, baseline, load)
      == (terms * completion_gained.units >= completion_short.units)
  }

  prove every terms: TermCount {
    if restores(policy, plan, terms, baseline, load) {
      soonest <= terms and restores(policy, plan, soonest, baseline, load)
    }
  } by {
    holds_in_between(points_short.units, points_gained.units, for_gpa, soonest, terms)
    holds_in_between(
      completion_short.units, completion_gained.units, for_completion, soonest, terms,
    )
  }

  soonest
}

// With nothing gained each term, no later term does better than the first.
fn terms_to_make_up(short: Int, gained: Int) -> TermCount {
  claim every terms: TermCount {
    if terms * gained >= short { result <= terms and result * gained >= short }
  }

  if short > 0 and gained > 0 { short.ceil_div(gained) } else { 1 }
}

fn credits_passed(plan: Plan, load: Load) -> Credits {
  claim result.units == least_to_pass(plan, load)

  max(least_share(load, plan.min_completion), plan.min_credits)
}

fn after_terms(
  policy: Policy,
  plan: Plan,
  terms: TermCount,
  baseline: Totals,
  load: Load,
) -> Forecast {
  claim result.load == load and result.terms == terms
  claim result.has_figures_for(policy, plan, baseline)

  taken = i128(terms) * load.units
  attempted = taken + baseline.attempted.units
  earned = i128(terms) * credits_passed(plan, load).units + baseline.earned.units
  points = taken * plan.min_gpa.units + baseline.points.units
  to_go = max(policy.program_credits.units - earned - baseline.pending.units, 0)
  gpa = Gpa.units(Int(points / (taken + baseline.graded.units)))
  completion = Percent.units(Int(earned * 10_000 / attempted))

  // A figure that's rounded down is below a threshold just when the real one is.
  proof rounding_keeps_order(points, taken + baseline.graded.units, policy.min_gpa.units)
  proof rounding_keeps_order(earned * 10_000, attempted, policy.min_completion.units)

  Forecast {
    load,
    terms,
    gpa,
    completion,
    attempted_hundredths: attempted,
    credits_to_go: Credits.units(Int(to_go)),
    shortfalls: Standard.all.filter(standard => match standard {
      :gpa => gpa < policy.min_gpa
      :completion => completion < policy.min_completion
      :credit_limit => attempted + to_go > policy.credit_limit.units
    }),
  }
}

proof fn rounding_keeps_order(part: Int, whole: Int, threshold: Int) {
  require part >= 0, whole > 0

  claim (part / whole < threshold) == (part < threshold * whole)
}

proof fn holds_in_between(short: Int, gained: Int, first: Int, between: Int, last: Int) {
  claim if first <= between <= last and first * gained >= short and last * gained >= short {
    between * gained >= short
  }
}

pub proof fn no_shortfalls_means_restored(
  policy: Policy,
  plan: Plan,
  baseline: Totals,
  forecast: Forecast,
) {
  require forecast.has_figures_for(policy, plan, baseline)

  claim forecast.shortfalls.is_empty()
    == restores(policy, plan, forecast.terms, baseline, forecast.load)
}

pub proof fn shortfalls_are_unreached(
  policy: Policy,
  plan: Plan,
  baseline: Totals,
  forecast: Forecast,
) {
  require forecast.has_figures_for(policy, plan, baseline)

  claim every standard: Standard {
    forecast.shortfalls.has(standard)
      == not reaches(policy, standard, plan, forecast.terms, baseline, forecast.load)
  }
}

pub proof fn only_one_forecast(
  policy: Policy,
  plan: Plan,
  terms: TermCount,
  baseline: Totals,
  planned: Load?,
  a: Forecast,
  b: Forecast,
) {
  require a.is_of(policy, plan, terms, baseline, planned)
  require b.is_of(policy, plan, terms, baseline, planned)

  claim a == b

  no_shortfalls_means_restored(policy, plan, baseline, a)
  no_shortfalls_means_restored(policy, plan, baseline, b)
}
