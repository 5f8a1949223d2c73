// Posts a term's late grades, transfers and courses to the transcript, or refuses them. The spec of
// this is in posting.stet.
import ./entries { Entry }
import ./posting {
  can_resolve, entries_for, given_in, lists_each_once, transferred, with_late_grades,
}
import ./records { Term }
import ./standing_runs
import ./totals { Attempt }
import ./transcript { CourseKey, Transcript, course_key }

pub data NothingToResolve { term: Text, course: Text }

pub NothingToResolve is Shown {
  fn text(self) -> LogLine {
    "term {@term} resolves {@course}, which has no open incomplete"
  }
}

// It may be a retake, a lab or a row that was exported twice, and the record can't say which.
pub data ListedTwice { term: Text, course: Text }

pub ListedTwice is Shown {
  fn text(self) -> LogLine { "term {@term} lists {@course} twice with credits" }
}

// They may be two courses with one name, or one that was exported twice.
pub data TransferredTwice { term: Text, course: Text }

pub TransferredTwice is Shown {
  fn text(self) -> LogLine { "term {@term} has two transfers of {@course} with credits" }
}

pub fn post(edit transcript: Transcript, term: Term) {
  claim succeeds
    == (can_resolve(old transcript.entries, term.resolved)
      and lists_each_once(transferred(term.transfers))
      and lists_each_once(entries_for(term.courses)))
  claim if succeeds {
    transcript.entries == with_late_grades(old transcript.entries, term.resolved) + given_in(term)
  }

  for at, late in term.resolved {
    invariant transcript.entries == with_late_grades(old transcript.entries, term.resolved[..at])

    if not transcript.resolve(course_key(late.course), late.grade) {
      fail NothingToResolve { term: term.name, course: late.course }
    }
  }

  second_transfer = post_rows(edit transcript, term.transfers, moved => Entry {
    course: course_key(moved.course),
    attempt: Attempt { credits: moved.credits, grade: :pass },
  })

  if second_transfer is some(at) {
    fail TransferredTwice { term: term.name, course: term.transfers[at].course }
  }

  second_listing = post_rows(edit transcript, term.courses, taken => Entry {
    course: course_key(taken.course),
    attempt: taken.attempt(),
  })

  if second_listing is some(at) {
    fail ListedTwice { term: term.name, course: term.courses[at].course }
  }
}

// Adds each row's entry. If a second row has credits for a course, it stops and returns where.
fn post_rows<Row>(
  edit transcript: Transcript,
  rows: [Row],
  entry_for: pure fn(Row) -> Entry,
) -> Size? {
  spec added = rows.map(row => entry_for(row))

  claim (result is none) == lists_each_once(added)
  claim if result is some(at) {
    at < rows.size
  } else {
    transcript.entries == old transcript.entries + added
  }

  var with_credits = Set<CourseKey>()
  for at, row in rows {
    invariant transcript.entries == old transcript.entries + added[..at]
    invariant lists_each_once(added[..at])
    invariant every key: CourseKey {
      with_credits.has(key)
        == added[..at].any(done => done.attempt.credits > 0 and done.course == key)
    }

    entry = entry_for(row)
    if entry.attempt.credits > 0 and not with_credits.add(entry.course) { return at }
    transcript.add(entry.course, entry.attempt)
  }

  none
}
