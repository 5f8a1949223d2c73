import ./samples { term_of, usual }

test "a student with no terms is in good standing" {
  assessment = assess(usual, Student { id: "new", terms: [] })
  expect assessment.standing == :good
  expect assessment.credits_to_go == 120 and assessment.spare_credits == 60
}

test "the outlook starts from the last term, and uses the planned load" {
  terms = [term_of("1", [("A", :c)]), term_of("2", [("B", :f)])]
  assessment = assess(usual, Student { id: "ann", terms, next_load: 6 })
  expect assessment.standing == :warning
  expect assessment.credits_to_go == 117 and assessment.spare_credits == 57
  expect assessment.next_term == Needs { load: 6, term_gpa: 3, credits_to_pass: 5.04 }
}
