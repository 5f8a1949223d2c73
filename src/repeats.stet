// How the attempts at one course count toward each measure.
import ./totals { Attempt, Totals }
import ./units { Credits }

// Which of a repeated course's letter grades are in the GPA.
pub type RepeatRule = latest | highest | every_attempt

// Adds up the attempts at one course, which are in the order that they were made.
pub fn course_totals(attempts: [Attempt], rule: RepeatRule) -> Totals {
  claim result.attempted == attempts.sum(attempt => attempt.credits)
  claim result.earned == earned_once(attempts)

  earned = earned_once(attempts)
  in_gpa = add_up(counted_in_gpa(attempts, rule))
  largest_incomplete = most_credits(attempts.filter(attempt => attempt.grade is :incomplete))
  Totals {
    attempted: attempts.sum(attempt => attempt.credits),
    earned,
    pending: max(largest_incomplete - earned, 0),
    graded: in_gpa.graded,
    points: in_gpa.points,
  }
}

pub fn earned_once(attempts: [Attempt]) -> Credits {
  // A course earns what one passing attempt was worth, and no pass was worth more.
  claim result == 0
    or attempts.any(attempt => attempt.grade.is_passing and attempt.credits == result)
  claim every attempt in attempts {
    if attempt.grade.is_passing { attempt.credits <= result }
  }

  most_credits(attempts.filter(attempt => attempt.grade.is_passing))
}

// Adds up attempts as if none were a repeat.
pub fn add_up(attempts: [Attempt]) -> Totals {
  claim result.is_sum_of(attempts)

  var sum = Totals {}
  for attempt in attempts { sum = sum.plus(attempt.totals()) }
  sum
}

// Only a letter grade replaces another, so withdrawing from a repeat doesn't erase an F.
fn counted_in_gpa(attempts: [Attempt], rule: RepeatRule) -> List<Attempt> {
  var graded = attempts.filter(attempt => attempt.grade.value is not none)
  match rule {
    :every_attempt => return graded
    :highest => graded.sort_by(attempt => attempt.grade.value else panic("it has a letter grade"))
    :latest => {}
  }

  graded.last_items(1)
}

fn most_credits(attempts: [Attempt]) -> Credits {
  attempts.max_by(attempt => attempt.credits)?.credits else 0
}
