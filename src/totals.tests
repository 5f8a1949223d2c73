fn totals_of(credits: GivenCredits, grade: Grade) -> Totals { Attempt { credits, grade }.totals() }

test "each kind of grade counts toward its own measures" {
  expect totals_of(3, :b) == Totals { attempted: 3, earned: 3, graded: 3, points: 9 }
  expect totals_of(3, :f) == Totals { attempted: 3, graded: 3 }
  expect totals_of(3, :pass) == Totals { attempted: 3, earned: 3 }
  expect totals_of(3, :no_pass) == Totals { attempted: 3 }
  expect totals_of(3, :withdrawn) == Totals { attempted: 3 }
  expect totals_of(3, :incomplete) == Totals { attempted: 3, pending: 3 }
}

test "letter grades follow the four-point scale, and all but F pass" {
  grade = each(Grade.all)
  whole = "FDCBA".find(grade.symbol[0]) else return
  step = if grade.symbol.ends_with("+") {
    30
  } else if grade.symbol.ends_with("-") {
    -30
  } else {
    0
  }

  expect totals_of(1, grade).gpa() == Gpa.units(min(whole * 100 + step, 400))
  expect grade.is_passing == (whole > 0)
}

test "the GPA is weighted by credits" {
  expect totals_of(4.5, :a).plus(totals_of(0.5, :f)).gpa() == 3.6
}

test "a GPA just under the threshold isn't rounded up to it" {
  totals = totals_of(99, :c).plus(totals_of(1, :c_minus))  // This is 1.997.
  expect totals.gpa() == 1.99
  expect not totals.meets_gpa(2)
  expect totals_of(99, :c).meets_gpa(2)
}

test "two thirds meets 66.66% but not 66.67%" {
  totals = totals_of(8, :pass).plus(totals_of(4, :withdrawn))
  expect totals.completion() == 66.66
  expect totals.meets_completion(66.66)
  expect not totals.meets_completion(66.67)
}

test "an empty record has no figures, and falls short of nothing" {
  empty = Totals {}
  expect empty.gpa() is none and empty.completion() is none
  expect empty.meets_gpa(4) and empty.meets_completion(100)
}
