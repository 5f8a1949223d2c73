// What the aid office has on file for a student.
import ./grades { Grade }
import ./names { Name, first_duplicates }
import ./standing { Appeal }
import ./totals { Attempt }
import ./units { Credits, GivenCredits, Load }

pub type FinalGrade = Grade where it is not :incomplete, "must be a final grade"

pub data CourseResult { course: Name, credits: GivenCredits, grade: Grade }
pub data Transfer { course: Name, credits: GivenCredits }

// The final grade for an incomplete from an earlier term.
pub data Resolution { course: Name, grade: FinalGrade }

pub data Term {
  name: Name,
  appeal: Appeal? = none,  // It was decided before the term, and applies to it.
  resolved: List<Resolution> = [],
  transfers: List<Transfer> = [],
  courses: List<CourseResult> = [],
}

// A failed course that's part of next term's load.
pub data Retake { course: Name, credits: Load }

pub data Student {
  id: Name,
  terms: List<Term>,  // The oldest is first.
  next_load: Load? = none,
  next_retakes: List<Retake> = [],
} where first_duplicates(terms.map(term => term.name)) is none, "has two terms with the same name"

pub fn Student.retaken_credits(self) -> Credits { @next_retakes.sum(retake => retake.credits) }

pub fn CourseResult.attempt(self) -> Attempt { Attempt { credits: @credits, grade: @grade } }

pub spec fn Term.own_attempts(self) -> [Attempt] {
  @courses.map(taken => Attempt { credits: taken.credits, grade: taken.grade })
}

// The credits of the term's courses and transfers, in hundredths.
pub spec fn Term.given_units(self) -> Int {
  @transfers.sum(moved => moved.credits.units) + @courses.sum(taken => taken.credits.units)
}

pub spec fn Term.is_off(self) -> Bool {
  every taken in @courses { taken.credits == 0 }
}
