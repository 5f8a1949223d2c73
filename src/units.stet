// The numbers that the rules compare. All are exact, so rounding never decides a standing.

// A total or a difference of credits.
pub type Credits = Decimal(2)

// Credits as an office gives them, for a course or a whole program. The upper bound keeps the
// arithmetic far from overflow, and leaves room for programs that count clock hours.
pub type GivenCredits = Credits where 0 <= it <= 10_000

// The credits that a student takes in one term.
pub type Load = GivenCredits where it > 0

// Credits multiplied by the values of their grades.
pub type GradePoints = Decimal(4)

pub type Gpa = Decimal(2) where 0 <= it <= 4
pub type Percent = Decimal(2) where 0 <= it <= 100

pub fn grade_points(credits: Credits, gpa: Gpa) -> GradePoints {
  GradePoints.units(credits.units * gpa.units)
}

// The fewest credits that are at least this percentage of the whole.
pub fn least_share(whole: Credits, rate: Percent) -> Credits {
  Credits.units((whole.units * rate.units).ceil_div(10_000))
}
