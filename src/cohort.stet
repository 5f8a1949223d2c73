// Reads the office's file, which has one program's policy and its students.
import json { Json }
import ./names { Name, first_duplicates }
import ./policy { Policy }
import ./records { Retake, Student, Term }
import ./units { Load }

pub type Students = List<Student>
  where first_duplicates(it.map(student => student.id)) is none, "has two students with the same id"

pub data Cohort { policy: Policy, students: Students }
Cohort is Json

// What a file has before its duplicates are refused. Reading it straight into a Cohort would refuse
// them too, but the message of a `where` can't say which they are.
data CohortForm { policy: Policy, students: List<StudentForm> }
CohortForm is Json

data StudentForm {
  id: Name,
  terms: List<Term>,
  next_load: Load? = none,
  next_retakes: List<Retake> = [],
}

// An unknown field is refused, since skipping a misspelled "appeal" could cost a student their aid.
pub fn parse(source: [u8]) -> Cohort {
  form = json.decode_strict<CohortForm>(source)
  var students = List<Student>()
  for at, given in take form.students { students.push(given.into_student(at)) }
  if first_duplicates(students.map(student => student.id)) is some((first, second)) {
    fail mistake_at("students", "has two students with the same id, {first} and {second}")
  }

  Cohort { policy: form.policy, students }
}

fn StudentForm.into_student(take self, at: Size) -> Student {
  StudentForm { id, terms, next_load, next_retakes } = take self
  if first_duplicates(terms.map(term => term.name)) is some((first, second)) {
    fail mistake_at(
      "students[{at}]",
      "student {id} has two terms with the same name, {first} and {second}",
    )
  }

  // allow(slow-guard): it's one more pass over the student's term names.
  Student { id, terms, next_load, next_retakes }
}

fn mistake_at(path: LogLine, reason: LogLine) -> json.Error {
  json.Error { path: path.unquoted(), reason }.with_logged_path(path)
}
