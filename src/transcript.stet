// Every attempt that a student has made, by course.
import unicode
import ./entries {
  Entry, are_totals_of, attempts_in, by_course, courses_in, open_at, adding_changes_one_course,
  late_grade_changes_one_course, late_grade_adds_no_attempt, with_late_grade,
}
import ./names { visible_part }
import ./records { FinalGrade }
import ./repeats { RepeatRule, course_totals }
import ./totals { Attempt, Totals }

// What identifies a course. Case, spacing and invisible characters don't, or "math101" would earn
// "MATH 101" again.
pub type CourseKey = distinct Text

pub fn course_key(name: Str) -> CourseKey { CourseKey(unicode.name_key(visible_part(name))) }

pub type Transcript {
  courses: Map<CourseKey, List<Attempt>>,
  pub readonly entries: ProofOnly<List<Entry>> = proof_only([]),  // In the order they were added.
}
  // Each entry is filed under its own course, and nothing else is filed.
  claim @courses.keys() == courses_in(@entries)
  claim every course, attempts in @courses { attempts == attempts_in(@entries, course) }
  claim @courses.values().sum(attempts => attempts.sum(attempt => attempt.credits))
    == @entries.sum(entry => entry.attempt.credits)

pub fn Transcript.new() -> Transcript { Transcript { courses: Map() } }

spec fn Transcript.open_for_credit(self, course: CourseKey) -> Int {
  attempts_in(@entries, course)
    .count(attempt => attempt.grade is :incomplete and attempt.credits > 0)
}

pub fn Transcript.attempts(self, course: CourseKey) -> [Attempt] {
  claim result == attempts_in(@entries, course)

  @courses.get(course) else return []
}

pub fn Transcript.add(edit self, course: CourseKey, attempt: Attempt) {
  claim @entries == old @entries + [Entry { course, attempt }]

  proof adding_changes_one_course(@entries, Entry { course, attempt })
  @courses.get_or_insert(course, []).push(attempt)
  @entries = proof_only(@entries + [Entry { course, attempt }])
}

// Gives a final grade to the course's oldest open incomplete with credits, or else to its oldest
// without. Returns false if there's neither.
pub fn Transcript.resolve(edit self, course: CourseKey, grade: FinalGrade) -> Bool {
  claim result == (open_at(old @entries, course) is not none)
  claim @entries == with_late_grade(old @entries, course, grade)

  // While any of the course's credits are waiting for a grade, this one isn't wasted.
  claim @open_for_credit(course) == max((old self).open_for_credit(course) - 1, 0)

  proof late_grade_changes_one_course(@entries, course, grade)
  proof late_grade_adds_no_attempt(@entries, course, grade)
  prove @courses.has(course) == courses_in(@entries).has(course)
  prove if @courses.has(course) { @courses[course] == attempts_in(@entries, course) }
  prove if not @courses.has(course) { open_at(@entries, course) is none }
  edit attempts = @courses.get(course) else return false
  at = attempts.find_where(attempt => attempt.grade is :incomplete and attempt.credits > 0)
    else attempts.find_where(attempt => attempt.grade is :incomplete)
    else return false
  attempts[at].grade = grade
  @entries = proof_only(with_late_grade(@entries, course, grade))
  true
}

pub fn Transcript.totals(self, rule: RepeatRule) -> Totals {
  // Every attempt counts as attempted, and each course is earned once.
  claim are_totals_of(result, @entries, rule)

  prove @courses.values() == by_course(@entries)
  var sum = Totals {}
  for _, attempts in @courses { sum = sum.plus(course_totals(attempts, rule)) }
  prove sum.attempted == @courses.values().sum(attempts => attempts.sum(attempt => attempt.credits))
  sum
}
