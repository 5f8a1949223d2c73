// The library's main call, which turns a student's record into a standing. It uses no ports.
import ./forecast { Forecast, just_meeting }
import ./history { is_replay, replay, standing_after }
import ./needs { Needs }
import ./policy { Policy }
import ./posting { can_post, record_of }
import ./records { Student }
import ./recovery { Recovery, propose }
import ./retakes { are_allowed, check_retakes, replaced_by }
import ./review { TermReview }
import ./standing { Standing }
import ./totals { Totals }
import ./units { Credits }

pub data Assessment {
  id: Text,
  terms: List<TermReview>,
  standing: Standing,  // This decides next term's aid.
  credits_to_earn: Credits,  // What the program still needs, from new courses or open incompletes.
  credits_to_go: Credits,  // The part of that which open incompletes can't supply.
  spare_credits: Credits,  // How many can go unearned. It's negative if the limit can't be kept.
  baseline: Totals,  // What later terms add to. It leaves out the Fs that retakes will replace.
  next_term: Needs,
  recovery: Recovery?,       // It's none if the student doesn't need one, or the policy has none.
  plan_forecast: Forecast?,  // For a student on probation whose plan has a number of terms.
}

// The totals at the end of the last term.
pub spec fn Assessment.overall(self) -> Totals {
  if @terms.is_empty() { Totals {} } else { @terms[@terms.size - 1].overall }
}

// What `assess` promises. The rules in rules.stet follow from it.
pub spec fn Assessment.is_of(self, policy: Policy, student: Student) -> Bool {
  finish = policy.shortest_finish(@overall())
  @id == student.id
    and is_replay(@terms, policy, student.terms)
    and @standing == (if @terms.is_empty() { :good } else { @terms[@terms.size - 1].after })
    and @credits_to_earn.units == max(policy.program_credits.units - @overall().earned.units, 0)
    and @credits_to_go.units == finish - @overall().attempted.units
    and @spare_credits.units == policy.credit_limit.units - finish
    and are_allowed(student, record_of(student.terms))
    and @baseline.is_without_failures(
      @overall(),
      replaced_by(student.next_retakes, record_of(student.terms), policy.repeats),
    )
    and @next_term.retaken == student.next_retakes.sum(retake => retake.credits)
    and needs.next_term(policy, @baseline, student.next_load, @next_term.retaken) returns _
    and @next_term == needs.next_term(policy, @baseline, student.next_load, @next_term.retaken)
    and @has_recovery_for(policy, student)
    and @has_forecast_for(policy, student)
}

pub spec fn Assessment.has_recovery_for(self, policy: Policy, student: Student) -> Bool {
  limits = policy.recovery else return @recovery is none
  if @standing is :good and policy.is_satisfied_by(@overall()) { return @recovery is none }
  @recovery is some(found) and found.is_of(policy, limits, @baseline, student.next_load, @standing)
}

pub spec fn Assessment.has_forecast_for(self, policy: Policy, student: Student) -> Bool {
  :probation(some(plan)) = @standing else return @plan_forecast is none
  terms = plan.terms else return @plan_forecast is none
  @plan_forecast is some(found) and found.is_of(policy, plan, terms, @baseline, student.next_load)
}

pub fn assess(policy: Policy, student: Student) -> Assessment {
  // A record is refused only for a late grade that has no incomplete to go to, for a course that's
  // listed twice with credits in a term's courses or in its transfers, or for retakes that aren't
  // allowed.
  claim succeeds == (can_post(student.terms) and are_allowed(student, record_of(student.terms)))
  claim if succeeds { result.is_of(policy, student) }

  history = replay(policy, student.terms)
  check_retakes(student, history.transcript)
  overall = history.reviews.last()?.overall else Totals {}
  baseline = retakes.baseline(overall, student.next_retakes, history.transcript, policy.repeats)
  standing = standing_after(history.reviews)
  is_behind = standing is not :good or not policy.shortfalls(overall).is_empty()
  Assessment {
    id: student.id,
    standing,
    terms: history.reviews,
    credits_to_earn: max(policy.program_credits - overall.earned, 0),
    credits_to_go: policy.credits_to_go(overall),
    spare_credits: policy.spare_credits(overall),
    baseline,
    next_term: needs.next_term(policy, baseline, student.next_load, student.retaken_credits()),
    recovery: if is_behind and policy.recovery is some(limits) {
      propose(policy, limits, baseline, student.next_load, standing)
    } else {
      none
    },
    plan_forecast: if standing is :probation(some(plan)) and plan.terms is some(terms) {
      just_meeting(policy, plan, terms, baseline, student.next_load)
    } else {
      none
    },
  }
}
