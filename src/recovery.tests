import ./needs { Needs }
import ./progress { assess }
import ./records { Student, Term }
import ./samples {
  recovering, resolving, retaking, suspended, term_with, transfers_of, usual, warned, withdrew,
}
import ./units { GivenCredits }

fn recovery_for(student: Student, policy: Policy = recovering()) -> Recovery? {
  assess(policy, student).recovery
}

fn plan_of(
  terms: TermCount,
  load: Load,
  min_gpa: Gpa,
  min_completion: Percent,
  min_credits: GivenCredits,
  loses_aid_after: TermCount? = none,
) -> Recovery {
  :proposed(Proposal {
    plan: Plan { min_gpa, min_completion, min_credits, terms },
    load,
    loses_aid_after,
  })
}

test "the proposal has the fewest terms that the policy allows" {
  expect recovery_for(suspended) == plan_of(3, 12, 3, 95, 11.4)
  expect recovery_for(suspended, recovering(max_gpa: 2.99)) == plan_of(4, 12, 2.75, 88, 10.56)
  expect recovery_for(suspended, recovering(max_terms: 2)) == :no_plan_fits
  expect recovery_for(suspended, usual) is none
}

test "retakes count as the rule for repeats says" {
  student = Student { ..suspended, next_load: 12 }
  both = retaking(student, [("ART", 6), ("bio", 6)])
  expect recovery_for(both) == plan_of(3, 12, 2.34, 95, 11.4)
  expect recovery_for(both, Policy { ..recovering(), repeats: :every_attempt })
    == plan_of(3, 12, 3, 95, 11.4)
  expect recovery_for(retaking(student, [("ART", 1)])) == plan_of(3, 12, 2.95, 95, 11.4)
}

test "retakes can shorten a plan" {
  policy = Policy { ..recovering(), repeats: each(:latest, :highest) }
  expect recovery_for(warned, policy) == plan_of(2, 6, 3, 75.83, 4.55, loses_aid_after: 1)
  expect recovery_for(retaking(warned, [("ART", 3), ("BIO", 3)]), policy)
    == plan_of(1, 6, 2, 84.5, 5.07)
}

test "the terms share the room under the limit, unless a load is planned" {
  policy = Policy { ..recovering(max_gpa: 2.75), program_credits: 30, credit_limit: 45 }
  terms = [term_with("Fall", [("ART", 12, :d), ("BIO", 6, :c), ("CHEM", 6, :withdrawn)])]
  expect recovery_for(Student { id: "ann", terms }, policy)
    == plan_of(2, 10.5, 2.58, 67.04, 7.04, loses_aid_after: 1)
  expect recovery_for(Student { id: "ann", terms, next_load: 12 }, policy) == :no_plan_fits
}

test "no plan fits in no room, in a hundredth of a credit, or on the largest load" {
  longest = recovering(max_gpa: 4, max_terms: 20)
  tight = Policy { ..longest, program_credits: 6, credit_limit: each(23, 24, 24.01) }
  expect recovery_for(suspended, tight) == :no_plan_fits
  expect recovery_for(Student { ..suspended, next_load: 10_000 }, longest) == :no_plan_fits
}

test "a proposal never asks for less than the policy's minimum GPA" {
  expect assess(recovering(), withdrew).next_term.term_gpa == 1
  expect recovery_for(withdrew) == plan_of(1, 12, 2, 84, 10.08)
}

test "a student in good standing gets a proposal only if their record now misses a standard" {
  passed = term_with("Fall", [("ART", 6, :a), ("BIO", 6, :a)])
  expect recovery_for(Student { id: "ann", terms: [passed] }) is none
  expect recovery_for(Student { id: "ann", terms: [] }) is none

  fall = term_with("Fall", [("ART", 9, :c), ("BIO", 3, :incomplete)])
  away = resolving("Spring", "BIO", :f)
  assessment = assess(recovering(), Student { id: "ann", terms: [fall, away] })
  expect assessment.standing == :good
  expect assessment.recovery == plan_of(1, 12, 2.5, 67, 8.04)
}

test "a suspended student whose record meets the standards still gets a proposal" {
  terms = [
    term_with("Fall", [("ART", 3, :withdrawn)]),
    term_with("Spring", [("BIO", 3, :withdrawn)]),
    Term { name: "Summer", transfers: transfers_of([("HIS", 30)]) },
  ]
  expect recovery_for(Student { id: "ann", terms }) == plan_of(1, 12, 2, 67, 8.04)
}

test "a proposal that's approved and met keeps aid, and ends in good standing" {
  some(:proposed(proposal)) = recovery_for(suspended) else panic("a plan fits")
  var student = suspended
  for name in ["HIS", "GEO", "LAW"] { student.terms.push(term_with(name, [(name, 12, :b)])) }
  student.terms[2].appeal = :approved(proposal.plan)

  reviews = assess(recovering(), student).terms[2..]
  expect reviews.all(review => review.during.has_aid())
  expect reviews[2].after == :good
  expect reviews[2].overall.gpa() == 2 and reviews[2].overall.completion() == 70
}

test "the needs and the proposal are on the usual load, unless the student plans another" {
  policy = Policy { ..recovering(), usual_load: 15 }
  student = Student { id: "ann", terms: [term_with("Fall", [("ART", 12, :d)])] }
  unplanned = assess(policy, student)
  expect unplanned.next_term == Needs { load: 15, term_gpa: 2.8, credits_to_pass: 6.09 }
  expect unplanned.recovery == plan_of(1, 15, 2.8, 67, 10.05)

  planned = assess(policy, Student { ..student, next_load: 6 })
  expect planned.next_term == Needs { load: 6, term_gpa: 4, credits_to_pass: 0.06 }
  expect planned.recovery == plan_of(2, 6, 3, 67, 4.02, loses_aid_after: 1)
}
