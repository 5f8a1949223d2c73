import ./samples { usual }

test "a student exactly on every threshold meets them" {
  expect usual.shortfalls(Totals { attempted: 100, earned: 67, graded: 70, points: 140 }) == []
  expect usual.can_finish(Totals { attempted: 160, earned: 100 })
}

test "every missed standard is listed" {
  expect usual.shortfalls(Totals { attempted: 12, earned: 12, graded: 12, points: 23 }) == [:gpa]
  expect usual.shortfalls(Totals { attempted: 12, earned: 8 }) == [:completion]
  expect usual.shortfalls(Totals { attempted: 61, graded: 61 })
    == [:gpa, :completion, :credit_limit]
}

test "finishing becomes impossible before the limit is reached" {
  expect not usual.can_finish(Totals { attempted: 160.5, earned: 100 })
}

test "an open incomplete keeps finishing possible" {
  expect usual.can_finish(Totals { attempted: 163, earned: 100, pending: 3 })
}

test "earning more than the program needs doesn't raise the limit" {
  expect usual.can_finish(Totals { attempted: 180, earned: 180 })
  expect not usual.can_finish(Totals { attempted: 181, earned: 181 })
}
