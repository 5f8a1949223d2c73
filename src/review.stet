// Reviews one term, from the standing before it and the totals of the record at its end.
import ./policy { Policy, Standard }
import ./records { Term }
import ./repeats { add_up }
import ./standing { Appeal, Decision, Reason, Standing, after_appeal, after_term, takes_effect }
import ./totals { Totals }
import ./standing_runs

pub data TermReview {
  name: Text,
  appeal: Appeal?,
  has_late_grades: Bool,
  during: Standing,  // This decides the term's aid.
  term: Totals,      // The term's own courses, where a passed repeat counts as passed.
  overall: Totals,
  shortfalls: List<Standard>,
  after: Standing,
  reason: Reason,

  // An appeal was approved, but neither lifted a suspension nor gave a plan to someone on
  // probation.
  approval_changed_nothing: Bool,
}

pub fn TermReview.studied(self) -> Bool { @term.attempted > 0 }

// Whether the review applies the rules to a student whose standing was `before`.
pub spec fn TermReview.follows(self, before: Standing) -> Bool {
  @during == (if @appeal is some(appeal) { after_appeal(before, appeal) } else { before })
    and @approval_changed_nothing
      == (@appeal is some(appeal) and appeal is :approved(_) and not takes_effect(before, appeal))
    and after_term(@during, @term, @shortfalls, @has_late_grades) returns _
    and after_term(@during, @term, @shortfalls, @has_late_grades)
      == Decision { standing: @after, reason: @reason }
}

// Whether the review has this term's name, appeal and courses, and says if it has late grades. Only
// a course is study, and transfers and late grades aren't.
pub spec fn TermReview.is_about(self, term: Term) -> Bool {
  @name == term.name
    and @appeal == term.appeal
    and @has_late_grades == (term.resolved.size > 0)
    and @term.is_sum_of(term.own_attempts())
}

// Whether the review lists just the standards that its overall totals miss.
pub spec fn TermReview.applies(self, policy: Policy) -> Bool {
  @shortfalls.is_empty() == policy.is_satisfied_by(@overall) and every standard: Standard {
    @shortfalls.has(standard) == not policy.is_reached(standard, @overall)
  }
}

pub fn review_term(policy: Policy, before: Standing, term: Term, overall: Totals) -> TermReview {
  claim result.follows(before) and result.is_about(term) and result.applies(policy)
  claim result.overall == overall

  // Only a course is study. Transfers and late grades aren't.
  claim result.term.attempted == term.courses.sum(taken => taken.credits)
  claim if result.studied() {
    (result.after is :good) == Standard.all.all(standard => policy.meets(standard, overall))
  }

  during = if term.appeal is some(appeal) { after_appeal(before, appeal) } else { before }
  own = add_up(term.courses.map(taken => taken.attempt()))
  shortfalls = policy.shortfalls(overall)
  has_late_grades = not term.resolved.is_empty()
  decision = after_term(during, own, shortfalls, has_late_grades)
  TermReview {
    name: term.name,
    appeal: term.appeal,
    has_late_grades,
    during,
    term: own,
    overall,
    shortfalls,
    after: decision.standing,
    reason: decision.reason,
    approval_changed_nothing: term.appeal is some(appeal)
      and appeal is :approved(_)
      and not takes_effect(before, appeal),
  }
}
