import ./progress { assess }
import ./records { Term }
import ./samples { resolving, retaking, term_of, term_with, transfers_of, usual, warned, withdrew }
import ./units { GivenCredits }

fn refusal(student: Student) -> InvalidRetakes? {
  _ = assess(usual, student) catch InvalidRetakes(invalid) { return invalid }
  none
}

fn retaking_art(terms: [Term]) -> Student {
  retaking(Student { id: "ann", terms, next_load: 6 }, [("ART", 3)])
}

test "a retake must be of a course with an F, and no pass" {
  expect refusal(retaking(warned, [("a r t", 3)])) is none
  expect refusal(retaking(warned, [("ENG", 3)])) == :course("ENG", :passed)
  expect refusal(retaking(warned, [("DANCE", 3)])) == :course("DANCE", :never_failed)
  expect refusal(retaking(Student { ..withdrew, next_load: 6 }, [("BIO", 6)]))
    == :course("BIO", :never_failed)
  expect refusal(retaking_art([term_of("1", [("ART", :no_pass)])])) == :course("ART", :never_failed)
}

test "a pass, a transfer or an open incomplete rules out a retake, but only if it has credits" {
  credits: GivenCredits = each(0, 1)
  (later, fault) = each(
    (term_with("2", [("ART", credits, :d_minus)]), RetakeFault.passed),
    (Term { name: "2", transfers: transfers_of([("ART", credits)]) }, RetakeFault.passed),
    (term_with("2", [("ART", credits, :incomplete)]), RetakeFault.incomplete),
  )
  refused = refusal(retaking_art([term_of("1", [("ART", :f)]), later]))
  if credits == 0 { expect refused is none } else { expect refused == :course("ART", fault) }
}

test "a late F allows a retake, and an F with no credits doesn't" {
  lapsed = resolving("2", "ART", :f)
  expect refusal(retaking_art([term_of("1", [("ART", :incomplete)]), lapsed])) is none
  expect refusal(retaking_art([term_with("1", [("ART", 0, :f)])])) == :course("ART", :never_failed)
}

test "a course can't be retaken twice, however it's spelled" {
  expect refusal(retaking(warned, [("ART", 3), ("art", 3)])) == :course("art", :listed_twice)
}

test "retakes have to fit in a planned load, and an empty list needs none" {
  both = retaking(warned, [("ART", 3), ("BIO", 3)])
  expect refusal(both) is none
  expect refusal(Student { ..both, next_load: 5.99 }) == :over_load
  expect refusal(Student { ..both, next_load: none }) == :no_load
  expect refusal(Student { ..both, next_load: none, next_retakes: [] }) is none
}

test "a course at fault is named even if the load is at fault too" {
  expect refusal(retaking(warned, [("ENG", 9)])) == :course("ENG", :passed)
}
