// How the attempts at one course count toward each measure.
import ./totals { Attempt, Totals }
import ./units { Credits }

// Which of a repeated course's letter grades are in the GPA.
pub type RepeatRule = latest | highest | every_attempt

// The credits of the largest attempt, in hundredths.
pub spec fn largest_units(attempts: [Attempt]) -> Int {
  claim result == 0 or any attempt in attempts { attempt.credits.units == result }
  claim every attempt in attempts { attempt.credits.units <= result }

  last = attempts.last() else return 0
  max(largest_units(attempts[..attempts.size - 1]), last.credits.units)
}

// A course earns its largest pass, however often it's passed.
pub spec fn earned_units(attempts: [Attempt]) -> Int {
  largest_units(attempts.filter(attempt => attempt.grade.is_passing))
}

// What a course would earn if its open incompletes were passed.
pub spec fn earnable_units(attempts: [Attempt]) -> Int {
  largest_units(
    attempts.filter(attempt => attempt.grade.is_passing or attempt.grade is :incomplete)
  )
}

spec fn value_of(attempt: Attempt) -> Int { attempt.grade.value?.units else 0 }

// Where the highest grade is, or the last of those that tie.
spec fn highest_at(letters: [Attempt]) -> Int {
  claim 0 <= result < max(letters.size, 1)
  claim every at in 0..letters.size { value_of(letters[at]) <= value_of(letters[result]) }
  claim every at in result + 1..letters.size { value_of(letters[at]) < value_of(letters[result]) }

  last = letters.size - 1
  if last <= 0 { return 0 }
  best = highest_at(letters[..last])
  if value_of(letters[best]) > value_of(letters[last]) { best } else { last }
}

// The attempts at one course that are in the GPA.
pub spec fn gpa_attempts(attempts: [Attempt], rule: RepeatRule) -> [Attempt] {
  letters = attempts.filter(attempt => attempt.grade.value is not none and attempt.credits > 0)
  if letters.is_empty() { return [] }
  match rule {
    :every_attempt => letters
    :latest => [letters[letters.size - 1]]
    :highest => [letters[highest_at(letters)]]
  }
}

// Adds up the attempts at one course, which are in the order that they were made.
pub fn course_totals(attempts: [Attempt], rule: RepeatRule) -> Totals {
  claim result.attempted == attempts.sum(attempt => attempt.credits)
  claim result.earned == earned_once(attempts)
  claim result.earned.units == earned_units(attempts)
  claim result.earned.units + result.pending.units == earnable_units(attempts)
  claim result.has_gpa_of(gpa_attempts(attempts, rule))

  // Whatever the rule, no repeat takes any of a course's graded credits out of the GPA.
  claim every attempt in attempts {
    if attempt.grade.value is not none { result.graded >= attempt.credits }
  }

  earned = earned_once(attempts)
  in_gpa = add_up(counted_in_gpa(attempts, rule))
  largest_incomplete = most_credits(attempts.filter(attempt => attempt.grade is :incomplete))
  Totals {
    attempted: attempts.sum(attempt => attempt.credits),
    earned,
    pending: max(largest_incomplete - earned, 0),
    graded: in_gpa.graded,
    points: in_gpa.points,
  }
}

pub fn earned_once(attempts: [Attempt]) -> Credits {
  // A course earns what one passing attempt was worth, and no pass was worth more.
  claim result == 0
    or attempts.any(attempt => attempt.grade.is_passing and attempt.credits == result)
  claim every attempt in attempts {
    if attempt.grade.is_passing { attempt.credits <= result }
  }

  most_credits(attempts.filter(attempt => attempt.grade.is_passing))
}

// Adds up attempts as if none were a repeat.
pub fn add_up(attempts: [Attempt]) -> Totals {
  claim result.is_sum_of(attempts)

  var sum = Totals {}
  for attempt in attempts { sum = sum.plus(attempt.totals()) }
  sum
}

// Only a letter grade for credit replaces another, so neither withdrawing from a repeat nor a lab
// with no credits erases an F.
fn counted_in_gpa(attempts: [Attempt], rule: RepeatRule) -> List<Attempt> {
  claim result == gpa_attempts(attempts, rule)

  var graded = attempts.filter(attempt => attempt.grade.value is not none and attempt.credits > 0)
  match rule {
    :every_attempt => return graded
    :highest => graded.sort_by(attempt => attempt.grade.value else panic("it has a letter grade"))
    :latest => {}
  }

  graded.last_items(1)
}

fn most_credits(attempts: [Attempt]) -> Credits {
  attempts.max_by(attempt => attempt.credits)?.credits else 0
}
