import ./grades { Grade }

fn repeated(grades: [Grade], rule: RepeatRule) -> Totals {
  course_totals(grades.map(grade => Attempt { credits: 3, grade }), rule)
}

test "a repeat is attempted every time and earned once" {
  totals = repeated([:f, :d, :withdrawn, :b], each(RepeatRule.all))
  expect totals.attempted == 12 and totals.earned == 3
}

test "failing a repeat doesn't take back what was earned" {
  expect repeated([:d, :f], each(RepeatRule.all)).earned == 3
}

test "the rule chooses the grades for the GPA" {
  expect repeated([:f, :a, :c], :latest).gpa() == 2
  expect repeated([:f, :a, :c], :highest).gpa() == 4
  expect repeated([:f, :a, :a], :every_attempt).gpa() == 2.66
}

test "only a letter grade replaces an F" {
  later: Grade = each(:withdrawn, :incomplete, :pass, :no_pass)
  expect repeated([:f, later], each(RepeatRule.all)).gpa() == 0
}

test "incompletes are pending only as far as they could add to what's earned" {
  expect repeated([:f, :incomplete], :latest).pending == 3
  expect repeated([:incomplete, :incomplete], :latest).pending == 3
  expect repeated([:d, :incomplete], :latest).pending == 0
}

test "a course whose credits changed earns its largest pass, and weighs as its largest grade" {
  attempts = [
    Attempt { credits: 4, grade: :c },
    Attempt { credits: 3, grade: :c },
    Attempt { credits: 5, grade: :f },
  ]
  expect course_totals(attempts, :highest)
    == Totals { attempted: 12, earned: 4, graded: 5, points: 8 }
}
