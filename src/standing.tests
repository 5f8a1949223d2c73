const plan = Plan { min_gpa: 2.5, min_completion: 75, min_credits: 9 }
const on_target = Totals { attempted: 12, earned: 9, graded: 12, points: 30 }
const term_off = Totals {}
const standings: List<Standing> = [:good, :warning, :suspended, :probation(none), :probation(plan)]

test "falling short gives a warning from good standing, and otherwise a suspension" {
  missed: Standard = each(:gpa, :completion)
  expect after_term(:good, on_target, [missed], has_late_grades: false)
    == Decision { standing: :warning, reason: :fell_short }
  expect after_term(:warning, on_target, [missed], has_late_grades: false)
    == suspend(:short_after_warning)
  expect after_term(:probation(none), on_target, [missed], has_late_grades: false)
    == suspend(:short_after_probation)
  expect after_term(:suspended, on_target, [missed], has_late_grades: false)
    == suspend(:still_short)
}

test "meeting the standards restores good standing, even if the plan was missed" {
  expect after_term(each(standings), Totals { attempted: 3, earned: 3 }, [], has_late_grades: false)
    == Decision { standing: :good, reason: :meets_standards }
}

test "the credit limit suspends with no warning term" {
  before: Standing = each(:good, :warning)
  expect after_term(before, each(on_target, term_off), [:credit_limit], has_late_grades: false)
    == suspend(:cannot_finish)
}

test "a term off with no late grades leaves the standing alone, whatever the GPA has become" {
  standing = each(standings)
  expect after_term(standing, term_off, [], has_late_grades: false)
    == Decision { standing, reason: :sat_out }
  expect after_term(standing, term_off, [:gpa], has_late_grades: false)
    == Decision { standing, reason: :sat_out }
}

test "late grades in a term off end a warning or a probation, if every standard is met" {
  before: Standing = each(:warning, :probation(none), :probation(plan))
  expect after_term(before, term_off, [], has_late_grades: true)
    == Decision { standing: :good, reason: :meets_after_late_grades }
}

test "having late grades decides nothing while a standard is missed, or in a term of study" {
  before = each(standings)
  missed = each(Standard.all)
  term = each(term_off, on_target)
  expect after_term(before, term, [missed], has_late_grades: true)
    == after_term(before, term, [missed], has_late_grades: false)
  expect after_term(before, on_target, [], has_late_grades: true).reason == :meets_standards
}

test "meeting the plan keeps probation, whichever standard is missed" {
  expect after_term(:probation(plan), on_target, [each(Standard.all)], has_late_grades: false)
    == Decision { standing: :probation(plan), reason: :meets_plan }
}

test "missing any of the plan's targets suspends" {
  term = each(
    Totals { ..on_target, points: 29.9 },
    Totals { ..on_target, attempted: 12.5 },
    Totals { attempted: 8, earned: 8, graded: 8, points: 32 },
  )
  expect after_term(:probation(plan), term, [:gpa], has_late_grades: false) == suspend(:missed_plan)
}

test "a plan for two terms pays for two" {
  second = after_term(
    :probation(Plan { ..plan, terms: 2 }),
    on_target,
    [:gpa],
    has_late_grades: false,
  ).standing
  expect second == :probation(Plan { ..plan, terms: 1 })
  expect after_term(second, on_target, [:gpa], has_late_grades: false) == suspend(:plan_ended)
}

test "an approved appeal turns a suspension into probation" {
  expect after_appeal(:suspended, :approved(none)) == :probation(none)
  expect after_appeal(:suspended, :approved(plan)) == :probation(plan)
}

test "an appeal can revise a plan, but not take it away" {
  revised = Plan { ..plan, min_credits: 6 }
  expect after_appeal(:probation(plan), :approved(revised)) == :probation(revised)
  expect after_appeal(:probation(plan), :approved(none)) == :probation(plan)
}

test "an appeal that's denied or not needed changes nothing" {
  standing = each(standings)
  expect after_appeal(standing, :denied) == standing
  expect after_appeal(:good, :approved(plan)) == :good
  expect after_appeal(:warning, :approved(plan)) == :warning
}

test "each missed target is named" {
  expect plan.missed_targets(on_target) == []
  expect plan.missed_targets(Totals { ..on_target, points: 29.9 }) == [:gpa]
  expect plan.missed_targets(Totals { ..on_target, attempted: 12.5 }) == [:completion]
  expect plan.missed_targets(Totals { attempted: 8, earned: 8 }) == [:credits]
}
