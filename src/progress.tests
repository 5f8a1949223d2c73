import ./records { Term }
import ./repeats { RepeatRule }
import ./retakes { InvalidRetakes }
import ./samples {
  recovering, resolving, retaking, suspended, term_of, term_with, transfers_of, usual, warned,
}
import ./term_rows { ListedTwice, NothingToResolve, TransferredTwice }

test "a student with no terms is in good standing" {
  assessment = assess(usual, Student { id: "new", terms: [] })
  expect assessment.standing == :good
  expect assessment.credits_to_go == 120 and assessment.spare_credits == 60
}

test "the outlook starts from the last term, and uses the planned load" {
  terms = [term_of("1", [("A", :c)]), term_of("2", [("B", :f)])]
  assessment = assess(usual, Student { id: "ann", terms, next_load: 6 })
  expect assessment.standing == :warning
  expect assessment.credits_to_go == 117 and assessment.spare_credits == 57
  expect assessment.next_term == Needs { load: 6, term_gpa: 3, credits_to_pass: 5.04 }
}

test "retakes bring the GPA within reach, but not the credits" {
  student = Student { ..suspended, next_load: 12 }
  expect assess(usual, student).next_term
    == Needs { load: 12, term_gpa: none, credits_to_pass: none }
  expect assess(usual, retaking(student, [("ART", 6), ("bio", 6)])).next_term
    == Needs { load: 12, retaken: 12, term_gpa: 3, credits_to_pass: none }
}

test "retakes lower the GPA needed only where a repeat replaces a grade" {
  policy = Policy { ..usual, repeats: each(RepeatRule.all) }
  expect assess(policy, warned).next_term == Needs { load: 6, term_gpa: 4, credits_to_pass: 5.07 }
  expect assess(policy, retaking(warned, [("ART", 3), ("BIO", 3)])).next_term == Needs {
    load: 6,
    retaken: 6,
    term_gpa: if policy.repeats is :every_attempt { 4 } else { 2 },
    credits_to_pass: 5.07,
  }
}

test "a retake replaces no more credits than it has, or than the largest F had" {
  expect assess(usual, retaking(warned, [("ART", 1.5)])).next_term.term_gpa == 3.5
  expect assess(usual, retaking(warned, [("ART", 6)])).next_term.term_gpa == 3

  again = [term_with("2", [("ART", 2, :f)]), term_with("3", [("ART", 5, :withdrawn)])]
  student = retaking(Student { ..warned, terms: warned.terms + again }, [("ART", 6)])
  expect assess(usual, student).next_term.term_gpa == 3
}

test "mistakes are named term by term: late grades, transfers, courses, and last the retakes" {
  fall = Term {
    ..resolving("Fall", "BIO", :a, taking: [("ART", 3, :b), ("ART", 3, :b)]),
    transfers: transfers_of([("HIS", 3), ("HIS", 3)]),
  }

  var student = retaking(Student { id: "ann", terms: [fall], next_load: 3 }, [("GYM", 3)])
  expect assess(recovering(), student) fails NothingToResolve { term: "Fall", course: "BIO" }

  student.terms[0].resolved = []
  expect assess(recovering(), student) fails TransferredTwice { term: "Fall", course: "HIS" }

  student.terms[0].transfers = []
  student.terms.push(Term { name: "Spring", transfers: fall.transfers })
  expect assess(recovering(), student) fails ListedTwice { term: "Fall", course: "ART" }

  student.terms = [term_of("Fall", [("ART", :b)])]
  expect assess(recovering(), student) fails InvalidRetakes.course("GYM", :never_failed)
}
