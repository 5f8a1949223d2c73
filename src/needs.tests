import ./samples { usual }

test "a new student needs just the thresholds" {
  expect next_term(usual, Totals {}, none) == Needs { load: 12, term_gpa: 2, credits_to_pass: 8.04 }
}

test "a student who is behind has to make it up, and the GPA is rounded up" {
  behind = Totals { attempted: 12, earned: 6, graded: 12, points: 18 }
  expect next_term(usual, behind, 9) == Needs { load: 9, term_gpa: 2.67, credits_to_pass: 8.07 }
  expect next_term(usual, behind, 3) == Needs { load: 3, term_gpa: 4, credits_to_pass: none }
  expect next_term(usual, behind, 2) == Needs { load: 2, term_gpa: none, credits_to_pass: none }
}

test "a student who is far ahead needs nothing" {
  ahead = Totals { attempted: 60, earned: 60, graded: 60, points: 240 }
  expect next_term(usual, ahead, none) == Needs { load: 12, term_gpa: 0, credits_to_pass: 0 }
}

test "near the limit, the limit sets the load and the credits to pass" {
  lenient = Policy { ..usual, min_completion: 50 }
  senior = Totals { attempted: 174, earned: 116 }
  expect next_term(lenient, senior, none) == Needs { load: 6, term_gpa: 2, credits_to_pass: 4 }
  expect next_term(lenient, senior, 7).credits_to_pass is none
  expect next_term(lenient, Totals { attempted: 180, earned: 150 }, none).credits_to_pass is none
}
