// How a standing changes with an appeal, and at the end of a term.
import ./policy { Standard }
import ./totals { Totals }
import ./units { GivenCredits, Gpa, Percent }

pub type TermCount = Int where it >= 1

// A recovery plan, which sets targets for each term by itself.
pub data Plan {
  min_gpa: Gpa,
  min_completion: Percent,
  min_credits: GivenCredits = 0,  // The credits to pass.
  terms: TermCount? = none,  // How many more terms of study it covers. With none, it has no end.
}

pub type PlanTarget = gpa | completion | credits

pub type Standing = good | warning | suspended | probation(Plan?)

// The office's decision on an appeal.
pub type Appeal = approved(Plan?) | denied

// How an appeal is written in a file.
pub data AppealForm { approved: Bool, plan: Plan? }
  where approved or plan is none, "can't have a plan unless it's approved"

pub Appeal is StandIn {
  fn stand_in(self) -> AppealForm {
    match self {
      :approved(plan) => AppealForm { approved: true, plan }
      :denied => AppealForm { approved: false, plan: none }
    }
  }

  fn from_stand_in(take form: AppealForm) -> Appeal? {
    if form.approved { :approved(form.plan) } else { :denied }
  }
}

// Why a term ended with the standing that it did.
pub type Reason =
  | meets_standards
  | fell_short
  | cannot_finish
  | short_after_warning
  | short_after_probation
  | still_short
  | meets_plan
  | missed_plan
  | plan_ended
  | sat_out
  | meets_after_late_grades

// Whether it's true to tell a student this about their term.
pub spec fn Reason.is_true_of(
  self,
  before: Standing,
  term: Totals,
  shortfalls: [Standard],
  has_late_grades: Bool,
) -> Bool {
  studied = term.attempted > 0
  is_short = studied and not shortfalls.is_empty()
  match self {
    :meets_standards => studied and shortfalls.is_empty()
    :fell_short => is_short and before is :good
    :cannot_finish => shortfalls.has(:credit_limit)
    :short_after_warning => is_short and before is :warning
    :short_after_probation => is_short and before is :probation(none)
    :still_short => is_short and before is :suspended
    :meets_plan =>
      is_short and before is :probation(some(plan)) and plan.is_kept_in(term) and plan.terms != 1
    :missed_plan => is_short and before is :probation(some(plan)) and not plan.is_kept_in(term)
    :plan_ended =>
      is_short and before is :probation(some(plan)) and plan.is_kept_in(term) and plan.terms == 1
    :sat_out => not studied
    :meets_after_late_grades => not studied and has_late_grades and shortfalls.is_empty()
  }
}

pub data Decision { standing: Standing, reason: Reason }

pub fn Standing.has_aid(self) -> Bool { self is not :suspended }

pub spec fn Plan.is_kept_in(self, term: Totals) -> Bool {
  term.reaches_gpa(@min_gpa.units)
    and term.reaches_completion(@min_completion)
    and term.earned >= @min_credits
}

fn Plan.is_met_by(self, term: Totals) -> Bool {
  claim result == @is_kept_in(term)

  term.meets_gpa(@min_gpa)
    and term.meets_completion(@min_completion)
    and term.earned >= @min_credits
}

pub fn Plan.missed_targets(self, term: Totals) -> List<PlanTarget> {
  claim result.is_empty() == @is_kept_in(term)
  claim result.has(:gpa) == not term.reaches_gpa(@min_gpa.units)
  claim result.has(:completion) == not term.reaches_completion(@min_completion)
  claim result.has(:credits) == (term.earned < @min_credits)

  var missed = List<PlanTarget>()
  if not term.meets_gpa(@min_gpa) { missed.push(:gpa) }
  if not term.meets_completion(@min_completion) { missed.push(:completion) }
  if term.earned < @min_credits { missed.push(:credits) }
  missed
}

// Whether this is what's left of `plan` after `used` terms of study.
pub spec fn Plan.is_rest_of(self, plan: Plan, used: Int) -> Bool {
  terms = plan.terms else return self == plan
  @terms is some(left) and left == terms - used and self == Plan { ..plan, terms: left }
}

// Whether the appeal lifts a suspension, or gives a plan to a student on probation. That may be the
// plan that they already have, so comparing the standings before and after wouldn't tell.
pub table takes_effect(before: Standing, appeal: Appeal) -> Bool {
  :suspended    | :approved(_)       => true
  :probation(_) | :approved(some(_)) => true
  _             | _                  => false
}

pub fn after_appeal(before: Standing, appeal: Appeal) -> Standing {
  // An appeal leads nowhere but to probation, and a suspension is lifted just when it's approved.
  claim result == before or result is :probation(_)
  claim if before is :suspended { result.has_aid() == (appeal is :approved(_)) }

  // An appeal that's denied or not needed changes nothing.
  claim if appeal is :denied or before is :good | :warning { result == before }

  // Probation is on the plan that was approved, and only another approved plan replaces it.
  claim if before is :suspended and appeal is :approved(plan) { result == :probation(plan) }
  claim if before is :probation(_) {
    if appeal is :approved(some(plan)) { result == :probation(plan) } else { result == before }
  }

  if appeal is :approved(plan) and takes_effect(before, appeal) { :probation(plan) } else { before }
}

// Decides the standing from the term's own totals, and the standards that the whole record misses.
pub fn after_term(
  before: Standing,
  term: Totals,
  shortfalls: [Standard],
  has_late_grades: Bool,
) -> Decision {
  spec studied = term.attempted > 0
  spec is_restored =
    not studied and has_late_grades and shortfalls.is_empty() and before is :warning | :probation(_)

  claim if studied { (result.standing is :good) == shortfalls.is_empty() }
  claim if studied and result.standing is :warning { before is :good }
  claim if not studied and before is :suspended { result.standing is :suspended }

  // Nobody who can still finish loses aid without a warning.
  claim if before is :good and not shortfalls.has(:credit_limit) { result.standing.has_aid() }

  // Meeting a plan keeps aid for every term that the plan covers.
  claim if before is :probation(some(plan)) and plan.is_kept_in(term) and plan.terms != 1 {
    result.standing.has_aid()
  }

  // Nothing else keeps a student on probation through a term of study.
  claim if studied and result.standing is :probation(_) {
    before is :probation(some(plan)) and plan.is_kept_in(term)
  }

  // A plan that goes on keeps its targets, and a term of study uses up exactly one of its terms.
  claim if studied and before is :probation(some(plan)) and result.standing is :probation(next) {
    next is some(rest) and rest.is_rest_of(plan, 1)
  }

  // Late grades in a term off can end a warning or a probation, and that has a reason of its own.
  claim if is_restored { result.standing is :good }
  claim (result.reason is :meets_after_late_grades) == is_restored

  // Any other term off changes no standing, but for the limit, and uses up none of a probation.
  claim if not studied and not is_restored and not shortfalls.has(:credit_limit) {
    result.standing == before
  }

  claim if not studied and not is_restored and before is :probation(_) { result.standing == before }

  // Only an appeal starts probation, or keeps aid for a student who can't finish within the limit.
  claim if result.standing is :probation(_) { before is :probation(_) }
  claim if shortfalls.has(:credit_limit) { result.standing is :suspended | :probation(_) }

  // The reason given is true, and sitting out is never the reason for a change.
  claim result.reason.is_true_of(before, term, shortfalls, has_late_grades)
  claim if result.reason is :sat_out { result.standing == before }

  // The limit applies even in a term off, when a late grade can put finishing out of reach.
  if before is :good | :warning and shortfalls.has(:credit_limit) { return suspend(:cannot_finish) }
  if term.attempted == 0 {
    // Sitting out never clears a suspension, even with late grades.
    if has_late_grades and shortfalls.is_empty() and before is :warning | :probation(_) {
      return Decision { standing: :good, reason: :meets_after_late_grades }
    }

    return Decision { standing: before, reason: :sat_out }
  }

  if shortfalls.is_empty() {
    return Decision { standing: :good, reason: :meets_standards }
  }

  match before {
    :good => Decision { standing: :warning, reason: :fell_short }
    :warning => suspend(:short_after_warning)
    :suspended => suspend(:still_short)
    :probation(none) => suspend(:short_after_probation)
    :probation(some(plan)) => follow_plan(plan, term)
  }
}

fn follow_plan(plan: Plan, term: Totals) -> Decision {
  if not plan.is_met_by(term) { return suspend(:missed_plan) }
  if plan.terms == 1 { return suspend(:plan_ended) }

  rest = Plan { ..plan, terms: plan.terms.map(terms => TermCount(terms - 1)) }
  Decision { standing: :probation(rest), reason: :meets_plan }
}

fn suspend(reason: Reason) -> Decision { Decision { standing: :suspended, reason } }
