// How the attempts at one course count toward each measure.
import ./totals { Attempt, Totals, graded_units, point_units }
import ./units { Credits }

// Which of a repeated course's letter grades replace the others in the GPA.
pub type RepeatRule = latest | highest | every_attempt

// The credits of the largest attempt, in hundredths.
pub spec fn largest_units(attempts: [Attempt]) -> Int {
  claim result == 0 or any attempt in attempts { attempt.credits.units == result }
  claim every attempt in attempts { attempt.credits.units <= result }

  last = attempts.last() else return 0
  max(largest_units(attempts[..attempts.size - 1]), last.credits.units)
}

// A course earns its largest pass, however often it's passed.
pub spec fn earned_units(attempts: [Attempt]) -> Int {
  largest_units(attempts.filter(attempt => attempt.grade.is_passing))
}

// What a course would earn if its open incompletes were passed.
pub spec fn earnable_units(attempts: [Attempt]) -> Int {
  largest_units(
    attempts.filter(attempt => attempt.grade.is_passing or attempt.grade is :incomplete)
  )
}

spec fn value_of(attempt: Attempt) -> Int { attempt.grade.value?.units else 0 }

// Whether the attempt gives a letter grade to this hundredth of the course's credits, from 0 up.
spec fn grades_unit(attempt: Attempt, unit: Int) -> Bool {
  attempt.grade.value is not none and unit < attempt.credits.units
}

pub spec fn latest_value(attempts: [Attempt], unit: Int) -> Int {
  claim 0 <= result <= highest_value(attempts, unit)

  last = attempts.last() else return 0
  if grades_unit(last, unit) { return value_of(last) }
  latest_value(attempts[..attempts.size - 1], unit)
}

pub spec fn highest_value(attempts: [Attempt], unit: Int) -> Int {
  claim result == 0
    or any attempt in attempts { grades_unit(attempt, unit) and value_of(attempt) == result }
  claim every attempt in attempts {
    if grades_unit(attempt, unit) { value_of(attempt) <= result }
  }

  last = attempts.last() else return 0
  earlier = highest_value(attempts[..attempts.size - 1], unit)
  if grades_unit(last, unit) { max(earlier, value_of(last)) } else { earlier }
}

// The credits that one course has in the GPA, in hundredths.
pub spec fn gpa_units(attempts: [Attempt], rule: RepeatRule) -> Int {
  if rule is :every_attempt { return graded_units(attempts) }
  largest_units(attempts.filter(attempt => attempt.grade.value is not none))
}

// Its grade points, in ten-thousandths. Where grades are replaced, each hundredth of a credit has
// the latest or highest grade of the attempts that were large enough to include it.
pub spec fn gpa_points(attempts: [Attempt], rule: RepeatRule) -> Int {
  units = range_list(0, gpa_units(attempts, rule))
  match rule {
    :every_attempt => point_units(attempts)
    :latest => units.sum(unit => latest_value(attempts, unit))
    :highest => units.sum(unit => highest_value(attempts, unit))
  }
}

// Adds up the attempts at one course, which are in the order that they were made.
pub fn course_totals(attempts: [Attempt], rule: RepeatRule) -> Totals {
  claim result.attempted == attempts.sum(attempt => attempt.credits)
  claim result.earned.units == earned_units(attempts)
  claim result.earned.units + result.pending.units == earnable_units(attempts)
  claim result.graded.units == gpa_units(attempts, rule)
  claim result.points.units == gpa_points(attempts, rule)

  // Whatever the rule, no repeat takes any of a course's graded credits out of the GPA.
  claim every attempt in attempts {
    if attempt.grade.value is not none { result.graded >= attempt.credits }
  }

  earned = earned_once(attempts)
  in_gpa = counted_in_gpa(attempts, rule)
  largest_incomplete = most_credits(attempts.filter(attempt => attempt.grade is :incomplete))
  Totals {
    attempted: attempts.sum(attempt => attempt.credits),
    earned,
    pending: max(largest_incomplete - earned, 0),
    graded: in_gpa.graded,
    points: in_gpa.points,
  }
}

fn earned_once(attempts: [Attempt]) -> Credits {
  // A course earns what one passing attempt was worth, and no pass was worth more.
  claim result == 0
    or attempts.any(attempt => attempt.grade.is_passing and attempt.credits == result)
  claim every attempt in attempts {
    if attempt.grade.is_passing { attempt.credits <= result }
  }

  most_credits(attempts.filter(attempt => attempt.grade.is_passing))
}

// Adds up attempts as if none were a repeat.
pub fn add_up(attempts: [Attempt]) -> Totals {
  claim result.is_sum_of(attempts)

  var sum = Totals {}
  for attempt in attempts { sum = sum.plus(attempt.totals()) }
  sum
}

// Only a letter grade replaces another, so withdrawing from a repeat doesn't erase an F.
fn counted_in_gpa(attempts: [Attempt], rule: RepeatRule) -> Totals {
  claim result.graded.units == gpa_units(attempts, rule)
  claim result.points.units == gpa_points(attempts, rule)

  var letters = attempts.filter(attempt => attempt.grade.value is not none)
  match rule {
    :every_attempt => return add_up(letters)
    :highest => letters.sort_by(attempt => attempt.grade.value else panic("it has a letter grade"))
    :latest => {}
  }

  proof only_letters_have_values(attempts)
  prove every unit: Int {
    if rule is :highest { latest_value(letters, unit) == highest_value(attempts, unit) }
  } by {
    if rule is :highest { highest_is_sorted_last(letters, unit) }
  }

  add_up_unreplaced(letters)
}

// The last attempt outranks the others, and each replaces only as many credits as it has.
fn add_up_unreplaced(letters: [Attempt]) -> Totals {
  proved require every attempt in letters { attempt.grade.value is not none }

  claim result.graded.units == largest_units(letters)
  claim result.points.units
    == range_list(0, result.graded.units).sum(unit => latest_value(letters, unit))

  var sum = Totals {}
  for at, attempt in reverse letters {
    invariant sum.graded.units == largest_units(letters[at..])

    // The credits that are counted so far already have their final grades.
    invariant sum.points.units
      == range_list(0, sum.graded.units).sum(unit => latest_value(letters, unit))

    if attempt.credits <= sum.graded { continue }
    proof excess_has_one_grade(letters, at)
    sum = sum.plus(Attempt { ..attempt, credits: attempt.credits - sum.graded }.totals())
  }

  sum
}

fn most_credits(attempts: [Attempt]) -> Credits {
  attempts.max_by(attempt => attempt.credits)?.credits else 0
}

proof fn only_letters_have_values(attempts: [Attempt]) {
  claim every unit: Int {
    latest_value(attempts.filter(attempt => attempt.grade.value is not none), unit)
      == latest_value(attempts, unit)
  }

  if attempts.size > 0 { only_letters_have_values(attempts[..attempts.size - 1]) }
}

proof fn highest_is_sorted_last(sorted: [Attempt], unit: Int) {
  require every later in 0..sorted.size {
    every at in 0..later { value_of(sorted[at]) <= value_of(sorted[later]) }
  }

  claim latest_value(sorted, unit) == highest_value(sorted, unit)

  if sorted.size > 0 { highest_is_sorted_last(sorted[..sorted.size - 1], unit) }
}

// The credits by which an attempt exceeds all the later ones have its grade.
proof fn excess_has_one_grade(attempts: [Attempt], at: Int) {
  require 0 <= at < attempts.size, attempts[at].grade.value is not none

  spec from = largest_units(attempts[at + 1..])
  spec to = attempts[at].credits.units

  require from <= to

  claim range_list(0, to).sum(unit => latest_value(attempts, unit))
    == range_list(0, from).sum(unit => latest_value(attempts, unit))
      + (to - from) * value_of(attempts[at])

  prove every unit in from..to { latest_value(attempts, unit) == value_of(attempts[at]) } by {
    latest_is_at(attempts, at, unit)
  }

  sum_bounds(
    range_list(from, to),
    unit => latest_value(attempts, unit),
    value_of(attempts[at]),
    value_of(attempts[at]),
  )
}

proof fn latest_is_at(attempts: [Attempt], at: Int, unit: Int) {
  require 0 <= at < attempts.size, grades_unit(attempts[at], unit)
  require every later in attempts[at + 1..] { not grades_unit(later, unit) }

  claim latest_value(attempts, unit) == value_of(attempts[at])

  if at < attempts.size - 1 { latest_is_at(attempts[..attempts.size - 1], at, unit) }
}
