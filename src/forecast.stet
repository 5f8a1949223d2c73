// Works out where a student who just meets their approved plan would be after its last term.
import ./needs { load_units, term_load }
import ./policy { Policy, Standard }
import ./standing { Plan, TermCount }
import ./totals { Totals }
import ./units { Credits, Gpa, Load, Percent, least_share }

// The GPA and the completion are rounded down, as a term's are.
pub data Forecast {
  load: Load,
  gpa: Gpa,
  completion: Percent,
  attempted_hundredths: i128,  // A plan may have any number of terms, so Credits may be too small.
  credits_to_go: Credits,
  shortfalls: List<Standard>,
}

// The fewest hundredths of a credit that meet the plan on this load.
pub spec fn least_to_pass(plan: Plan, load: Load) -> Int {
  max((load.units * plan.min_completion.units).ceil_div(100 * 100), plan.min_credits.units)
}

pub spec fn Forecast.is_of(
  self,
  policy: Policy,
  plan: Plan,
  terms: TermCount,
  baseline: Totals,
  planned: Load?,
) -> Bool {
  taken = terms * @load.units
  passed = terms * least_to_pass(plan, @load)
  earned = baseline.earned.units + passed
  @load.units == max(load_units(policy, baseline, planned, terms), plan.min_credits.units)
    and @attempted_hundredths == baseline.attempted.units + taken
    and @gpa.units
      == (baseline.points.units + plan.min_gpa.units * taken) / (baseline.graded.units + taken)
    and @completion.units == earned * 100 * 100 / (baseline.attempted.units + taken)
    and @credits_to_go.units
      == max(policy.program_credits.units - earned - baseline.pending.units, 0)
    and @shortfalls == Standard.all.filter(
      standard => not policy.is_reached_after(standard, baseline, taken, plan.min_gpa.units, passed)
    )
}

pub fn just_meeting(
  policy: Policy,
  plan: Plan,
  terms: TermCount,
  baseline: Totals,
  planned: Load?,
) -> Forecast {
  claim result.is_of(policy, plan, terms, baseline, planned)

  load = Load(max(term_load(policy, baseline, planned, terms), plan.min_credits))
  passed = max(least_share(load, plan.min_completion), plan.min_credits)

  taken = i128(terms) * load.units
  attempted = taken + baseline.attempted.units
  earned = i128(terms) * passed.units + baseline.earned.units
  points = taken * plan.min_gpa.units + baseline.points.units
  to_go = max(policy.program_credits.units - earned - baseline.pending.units, 0)
  gpa = Gpa.units(Int(points / (taken + baseline.graded.units)))
  completion = Percent.units(Int(earned * 10_000 / attempted))

  // A figure that's rounded down is below a threshold just when the real one is.
  proof rounding_keeps_order(points, taken + baseline.graded.units, policy.min_gpa.units)
  proof rounding_keeps_order(earned * 10_000, attempted, policy.min_completion.units)

  Forecast {
    load,
    gpa,
    completion,
    attempted_hundredths: attempted,
    credits_to_go: Credits.units(Int(to_go)),
    shortfalls: Standard.all.filter(standard => match standard {
      :gpa => gpa < policy.min_gpa
      :completion => completion < policy.min_completion
      :credit_limit => attempted + to_go > policy.credit_limit.units
    }),
  }
}

proof fn rounding_keeps_order(part: Int, whole: Int, threshold: Int) {
  require part >= 0, whole > 0

  claim (part / whole < threshold) == (part < threshold * whole)
}
