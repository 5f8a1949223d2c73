// The results that a student needs next term to meet the standards. They assume letter grades, no
// transfers, and that open incompletes stay open. They start from totals that leave out the Fs that
// retakes will replace, so the whole load counts as new courses would.
import ./policy { Policy }
import ./standing { TermCount }
import ./totals { Totals }
import ./units { Credits, Gpa, Load, grade_points, least_share }

// A result is none if it's out of reach on this load.
pub data Needs {
  load: Load,
  retaken: Credits = 0,  // The part of the load that isn't new courses.
  term_gpa: Gpa?,
  credits_to_pass: Credits?,
}

pub fn next_term(policy: Policy, totals: Totals, planned: Load?, retaken: Credits = 0) -> Needs {
  spec room = policy.credit_limit.units - totals.attempted.units

  // Without a planned load, it's as much of the usual one as there's room for, if there's any.
  claim if planned is some(given) {
    result.load == given
  } else if room > 0 {
    result.load.units == min(policy.usual_load.units, room)
  } else {
    result.load == policy.usual_load
  }

  load = term_load(policy, totals, planned, 1)
  Needs {
    load,
    retaken,
    term_gpa: gpa_needed(policy, totals, load),
    credits_to_pass: credits_needed(policy, totals, load),
  }
}

pub spec fn load_units(policy: Policy, totals: Totals, planned: Load?, terms: TermCount) -> Int {
  if planned is some(given) { return given.units }
  room = policy.credit_limit.units - totals.attempted.units
  if room >= terms { min(policy.usual_load.units, room / terms) } else { policy.usual_load.units }
}

// The load for each of this many terms.
pub fn term_load(policy: Policy, totals: Totals, planned: Load?, terms: TermCount) -> Load {
  claim result.units == load_units(policy, totals, planned, terms)

  if planned is some(given) { return given }

  // Close to the limit, a full load would break it whatever the results were.
  room = (policy.credit_limit - totals.attempted).div(terms, :down)
  if 0 < room < policy.usual_load { room } else { policy.usual_load }
}

pub fn gpa_needed(policy: Policy, totals: Totals, load: Load) -> Gpa? {
  // A term GPA is enough just when it's at least the result.
  claim every gpa: Gpa {
    (result is some(needed) and gpa >= needed)
      == policy.meets(:gpa, totals.plus(Totals { graded: load, points: grade_points(load, gpa) }))
  }

  missing = grade_points(totals.graded + load, policy.min_gpa) - totals.points
  hundredths = max(missing.units, 0).ceil_div(load.units)
  if hundredths <= 400 { Gpa.units(hundredths) } else { none }
}

pub fn credits_needed(policy: Policy, totals: Totals, load: Load) -> Credits? {
  // A number of passed credits is enough for both standards just when it's at least the result.
  claim every term: Totals {
    if term.attempted == load and term.pending == 0 {
      (result is some(needed) and term.earned >= needed)
        == (policy.meets(:completion, totals.plus(term))
          and policy.meets(:credit_limit, totals.plus(term)))
    }
  }

  claim if result is some(needed) { 0 <= needed <= load }

  attempted = totals.attempted + load
  room = policy.credit_limit - attempted
  if room < 0 { return none }

  for_completion = least_share(attempted, policy.min_completion) - totals.earned
  for_limit = policy.credits_to_go(totals) - room
  least = max(max(for_completion, for_limit), 0)
  if least <= load { least } else { none }
}

// Whether a term's results are at least those that were asked for.
pub spec fn Needs.are_met_by(self, term: Totals) -> Bool {
  @term_gpa is some(gpa)
    and term.reaches_gpa(gpa.units)
    and @credits_to_pass is some(credits)
    and term.earned >= credits
}

// The same, but allowing for the GPA's having been rounded up, by less than a hundredth.
pub spec fn Needs.are_nearly_met_by(self, term: Totals) -> Bool {
  @term_gpa is some(gpa)
    and term.points.units > (gpa.units - 1) * term.graded.units
    and @credits_to_pass is some(credits)
    and term.earned >= credits
}

pub proof fn needs_are_exact(
  policy: Policy,
  planned: Load?,
  retaken: Credits,
  before: Totals,
  term: Totals,
  after: Totals,
) {
  spec needs = next_term(policy, before, planned, retaken)

  require next_term(policy, before, planned, retaken) returns _
  require term.attempted == needs.load, term.graded == needs.load, term.pending == 0
  require after.combines(before, term)

  claim if needs.are_met_by(term) { policy.is_satisfied_by(after) }
  claim if policy.is_satisfied_by(after) { needs.are_nearly_met_by(term) }
}
