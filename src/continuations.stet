// What the rules that look ahead mean by a record's going on with more terms. None of this runs.
import ./forecast { least_to_pass }
import ./later_terms { are_as_planned, passed_units }
import ./policy { Policy }
import ./progress { Assessment }
import ./records { Student, Term }
import ./recovery { Proposal }
import ./standing { Plan }
import ./standing_runs
import ./totals { point_units }
import ./units { Gpa, Load }

// A student's record now, and again after some future terms, each with its assessment.
pub spec data Continuation {
  policy: Policy,
  student: Student,
  assessed: Assessment,
  future: List<Term>,
  later: Student,
  reassessed: Assessment,
}

// Whether `later` is the student's record and then the future, and both were assessed.
pub spec fn Continuation.is_assessed(self) -> Bool {
  @later.terms == @student.terms + @future
    and @assessed.is_of(@policy, @student)
    and @reassessed.is_of(@policy, @later)
}

// The same, where each future term has this load, of retakes and new courses with letter grades.
pub spec fn Continuation.is_planned(self, load: Int) -> Bool {
  @is_assessed() and are_as_planned(@future, @student, load)
}

// Whether the future is as planned after each of its terms, so that any retakes are in the first.
pub spec fn Continuation.retakes_first(self, load: Int) -> Bool {
  every done in 1..=@future.size { are_as_planned(@future[..done], @student, load) }
}

// Whether no future term on this load has a GPA above `max_gpa`.
pub spec fn Continuation.stays_within(self, max_gpa: Gpa, load: Int) -> Bool {
  every term in @future { point_units(term.own_attempts()) <= max_gpa.units * load }
}

// Whether the future is all of the proposal's terms, as planned, and each meets its targets.
pub spec fn Continuation.meets(self, proposal: Proposal) -> Bool {
  @is_planned(proposal.load.units)
    and proposal.plan.terms is some(terms)
    and terms == @future.size
    and every review in @reassessed.terms[@student.terms.size..] {
      proposal.plan.is_kept_in(review.term)
    }
}

// Whether each future term is as planned, with exactly the plan's GPA and the fewest credits that
// meet it.
pub spec fn Continuation.just_meets(self, plan: Plan, load: Load) -> Bool {
  @is_planned(load.units) and every term in @future {
    point_units(term.own_attempts()) == plan.min_gpa.units * load.units
      and passed_units(term.own_attempts()) == least_to_pass(plan, load)
  }
}
