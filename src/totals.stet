// What a student's attempts add up to.
import ./grades { Grade }
import ./units { Credits, GivenCredits, Gpa, GradePoints, Percent, grade_points }

// One try at a course.
pub data Attempt { credits: GivenCredits, grade: Grade }

pub data Totals {
  attempted: Credits = 0,
  earned: Credits = 0,
  pending: Credits = 0,  // What would be added to `earned` if every open incomplete were passed.
  graded: Credits = 0,   // The credits that are in the GPA.
  points: GradePoints = 0,
}
  where earned >= 0
    and pending >= 0
    and earned + pending <= attempted
    and 0 <= points.units <= 400 * graded.units

// What the attempt counts for if it's the only one at its course.
pub fn Attempt.totals(self) -> Totals {
  Totals {
    attempted: @credits,
    earned: if @grade.is_passing { @credits } else { 0 },
    pending: if @grade is :incomplete { @credits } else { 0 },
    graded: if @grade.value is not none { @credits } else { 0 },
    points: if @grade.value is some(value) { grade_points(@credits, value) } else { 0 },
  }
}

pub fn Totals.plus(self, other: Totals) -> Totals {
  Totals {
    attempted: @attempted + other.attempted,
    earned: @earned + other.earned,
    pending: @pending + other.pending,
    graded: @graded + other.graded,
    points: @points + other.points,
  }
}

// Whether the GPA is that of these attempts' letter grades, weighted by their credits.
pub spec fn Totals.has_gpa_of(self, attempts: [Attempt]) -> Bool {
  @graded.units == graded_units(attempts) and @points.units == point_units(attempts)
}

pub spec fn graded_units(attempts: [Attempt]) -> Int {
  attempts.sum(attempt => if attempt.grade.value is none { 0 } else { attempt.credits.units })
}

pub spec fn point_units(attempts: [Attempt]) -> Int {
  attempts.sum(attempt => attempt.credits.units * (attempt.grade.value?.units else 0))
}

// Whether these are the totals of the attempts, with none taken as a repeat.
pub spec fn Totals.is_sum_of(self, attempts: [Attempt]) -> Bool {
  @attempted == attempts.sum(attempt => attempt.credits)
    and @earned
      == attempts.filter(attempt => attempt.grade.is_passing).sum(attempt => attempt.credits)
    and @pending
      == attempts.filter(attempt => attempt.grade is :incomplete).sum(attempt => attempt.credits)
    and @has_gpa_of(attempts)
}

// What `plus` works out, in exact arithmetic.
pub spec fn Totals.combines(self, a: Totals, b: Totals) -> Bool {
  @attempted.units == a.attempted.units + b.attempted.units
    and @earned.units == a.earned.units + b.earned.units
    and @pending.units == a.pending.units + b.pending.units
    and @graded.units == a.graded.units + b.graded.units
    and @points.units == a.points.units + b.points.units
}

// Whether these are `all`, with this many hundredths of a credit of Fs left out of the GPA.
pub spec fn Totals.is_without_failures(self, all: Totals, units: Int) -> Bool {
  (@attempted, @earned, @pending, @points) == (all.attempted, all.earned, all.pending, all.points)
    and @graded.units == all.graded.units - units
}

// Whether points ÷ graded credits is at least this many hundredths.
pub spec fn Totals.reaches_gpa(self, hundredths: Int) -> Bool {
  @points.units >= hundredths * @graded.units
}

// Whether earned ÷ attempted credits is at least this percentage.
pub spec fn Totals.reaches_completion(self, minimum: Percent) -> Bool {
  @earned.units * 100 * 100 >= minimum.units * @attempted.units
}

// A student with no letter grades has no GPA to fall short with.
pub fn Totals.meets_gpa(self, minimum: Gpa) -> Bool {
  claim result == @reaches_gpa(minimum.units)

  @points >= grade_points(@graded, minimum)
}

pub fn Totals.meets_completion(self, minimum: Percent) -> Bool {
  claim result == @reaches_completion(minimum)

  @earned * 10_000 >= @attempted * minimum.units
}

pub fn Totals.gpa(self) -> Gpa? {
  // It's rounded down, so that the figure shown is below a threshold just when the real one is.
  claim every minimum: Gpa {
    (result is some(shown) and shown < minimum) == not @reaches_gpa(minimum.units)
  }

  if @graded == 0 { return none }
  Gpa.units(@points.units / @graded.units)
}

// The share of attempted credits that were earned.
pub fn Totals.completion(self) -> Percent? {
  // It's rounded down, for the same reason as the GPA.
  claim every minimum: Percent {
    (result is some(shown) and shown < minimum) == not @reaches_completion(minimum)
  }

  if @attempted == 0 { return none }
  Percent.units(@earned.units * 10_000 / @attempted.units)
}
