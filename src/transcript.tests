import ./grades { Grade }
import ./units { Credits }

fn transcript_of(results: [(Str, Grade)]) -> Transcript {
  var transcript = Transcript()
  for (course, grade) in results {
    transcript.add(course_key(course), Attempt { credits: 3, grade })
  }

  transcript
}

test "different courses each earn their credits" {
  expect transcript_of([("MATH 101", :a), ("MATH 102", :c)]).totals(:latest)
    == Totals { attempted: 6, earned: 6, graded: 6, points: 18 }
}

test "another spelling of a course is still a repeat" {
  spelling = each("math 101", "MATH101", " Math\t 101 ", "MATH\u{a0}101")
  expect transcript_of([("MATH 101", :d), (spelling, :a)]).totals(:latest)
    == Totals { attempted: 6, earned: 3, graded: 3, points: 12 }
}

test "a name that differs only by an invisible character is still a repeat" {
  unseen = each("\u{200b}", "\u{feff}", "\u{ad}", "\u{2060}", "\u{200e}")
  spelling = each("{unseen}MATH 101", "MATH{unseen} 101", "MATH 101{unseen}")
  expect transcript_of([("MATH 101", :d), (spelling, :a)]).totals(:latest)
    == Totals { attempted: 6, earned: 3, graded: 3, points: 12 }
}

test "every visible character of a course's name counts, but for its case" {
  character = Char(u8(each(33..127)))
  expect course_key("Art {character}1") == CourseKey("art{character.lower_ascii()}1")
  expect course_key("ÉTÉ 1") == course_key("e\u{301}te\u{301}1")
  expect course_key("ÉTÉ 1") != course_key("ETE 1")
}

test "resolving an incomplete isn't another attempt" {
  var transcript = transcript_of([("ART 1", :incomplete)])
  was_open = transcript.resolve(course_key("ART 1"), :b)
  expect was_open
  expect transcript.totals(:latest) == Totals { attempted: 3, earned: 3, graded: 3, points: 9 }
}

test "a late grade doesn't replace that of a later attempt" {
  var transcript = transcript_of([("ART 1", :incomplete), ("ART 1", :a)])
  _ = transcript.resolve(course_key("ART 1"), :f)
  expect transcript.totals(:latest).gpa() == 4
}

test "the oldest incomplete is resolved first" {
  var transcript = transcript_of([("ART 1", :incomplete), ("ART 1", :incomplete)])
  _ = transcript.resolve(course_key("ART 1"), :c)
  expect transcript.courses == transcript_of([("ART 1", :c), ("ART 1", :incomplete)]).courses
}

test "only an incomplete can be resolved" {
  var transcript = transcript_of([("ART 1", :f)])
  was_open = transcript.resolve(course_key(each("ART 1", "ART 2")), :a)
  expect not was_open
  expect transcript.courses == transcript_of([("ART 1", :f)]).courses
}

test "incompletes with no credits wait for those that have some, and then go oldest first" {
  course = course_key("ART 1")
  var transcript = Transcript()
  for credits in [0, 1, 0, 4] {
    transcript.add(course, Attempt { credits: Credits(credits), grade: :incomplete })
  }

  for grade in [Grade.a, :b, :c, :d] { _ = transcript.resolve(course, grade) }
  expect transcript.courses[course].map(attempt => attempt.grade) == [:c, :a, :d, :b]
}
