// Every attempt that a student has made, by course.
import unicode
import ./grades { Grade }
import ./repeats { RepeatRule, course_totals, earned_once }
import ./totals { Attempt, Totals }

// What identifies a course. Case and spacing don't, or "math101" would earn "MATH 101" again.
pub type CourseKey = distinct Text

pub fn course_key(name: Str) -> CourseKey {
  var key = ""
  for character in unicode.name_key(name).chars {
    if not character.is_space() { key.push_char(character) }
  }

  CourseKey(key)
}

pub type Transcript { courses: Map<CourseKey, List<Attempt>> }

pub fn Transcript.new() -> Transcript { Transcript { courses: Map() } }

spec fn Transcript.attempts_at(self, course: CourseKey) -> [Attempt] {
  if @courses.has(course) { @courses[course] } else { [] }
}

pub fn Transcript.add(edit self, course: CourseKey, attempt: Attempt) {
  // A repeat is filed with the course's earlier attempts, and none is lost.
  claim @attempts_at(course) == (old self).attempts_at(course) + [attempt]
  claim every other: CourseKey {
    other == course or @attempts_at(other) == (old self).attempts_at(other)
  }

  @courses.get_or_insert(course, []).push(attempt)
}

// Gives the course's oldest open incomplete its final grade. Returns false if there's none.
pub fn Transcript.resolve(edit self, course: CourseKey, grade: Grade) -> Bool {
  edit attempts = @courses.get(course) else return false
  edit open = attempts.first_where(attempt => attempt.grade is :incomplete) else return false
  open.grade = grade
  true
}

pub fn Transcript.totals(self, rule: RepeatRule) -> Totals {
  // Every attempt counts as attempted, and each course is earned once.
  claim result.attempted
    == @courses.values().sum(attempts => attempts.sum(attempt => attempt.credits))
  claim result.earned == @courses.values().sum(attempts => earned_once(attempts))

  var sum = Totals {}
  for _, attempts in @courses { sum = sum.plus(course_totals(attempts, rule)) }
  sum
}
