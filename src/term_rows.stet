// Posts a term's late grades, transfers and courses to the transcript, or refuses them. The spec of
// this is in posting.stet.
import ./posting {
  can_resolve, entries_for, given_in, lists_each_once, transferred, transfers_each_once,
  with_late_grades,
}
import ./records { Term }
import ./totals { Attempt }
import ./transcript { CourseKey, Transcript, course_key }
import ./standing_runs

pub data NothingToResolve { term: Text, course: Text }

pub NothingToResolve is Shown {
  fn text(self) -> LogLine {
    "term {@term} resolves {@course}, which has no open incomplete"
  }
}

// It may be a retake, a lab or a row that was exported twice, and the record can't say which.
pub data ListedTwice { term: Text, course: Text }

pub ListedTwice is Shown {
  fn text(self) -> LogLine { "term {@term} lists {@course} twice with credits" }
}

// They may be two courses with one name, or one that was exported twice.
pub data TransferredTwice { term: Text, course: Text }

pub TransferredTwice is Shown {
  fn text(self) -> LogLine { "term {@term} has two transfers of {@course} with credits" }
}

pub fn post(edit transcript: Transcript, term: Term) {
  claim succeeds
    == (can_resolve(old transcript.entries, term.resolved)
      and transfers_each_once(term.transfers)
      and lists_each_once(term.courses))
  claim if succeeds {
    transcript.entries == with_late_grades(old transcript.entries, term.resolved) + given_in(term)
  }

  for at, late in term.resolved {
    invariant transcript.entries == with_late_grades(old transcript.entries, term.resolved[..at])

    if not transcript.resolve(course_key(late.course), late.grade) {
      fail NothingToResolve { term: term.name, course: late.course }
    }
  }

  post_transfers(edit transcript, term)
  post_courses(edit transcript, term)
}

fn post_transfers(edit transcript: Transcript, term: Term) {
  claim succeeds == transfers_each_once(term.transfers)
  claim if succeeds {
    transcript.entries == old transcript.entries + transferred(term.transfers)
  }

  var with_credits = Set<CourseKey>()
  for at, moved in term.transfers {
    invariant transfers_each_once(term.transfers[..at])
    invariant every key: CourseKey {
      with_credits.has(key)
        == term.transfers[..at].any(row => row.credits > 0 and course_key(row.course) == key)
    }

    course = course_key(moved.course)
    if moved.credits > 0 and not with_credits.add(course) {
      fail TransferredTwice { term: term.name, course: moved.course }
    }

    transcript.add(course, Attempt { credits: moved.credits, grade: :pass })
  }
}

fn post_courses(edit transcript: Transcript, term: Term) {
  claim succeeds == lists_each_once(term.courses)
  claim if succeeds {
    transcript.entries == old transcript.entries + entries_for(term.courses)
  }

  var with_credits = Set<CourseKey>()
  for at, taken in term.courses {
    invariant transcript.entries == old transcript.entries + entries_for(term.courses[..at])
    invariant every key: CourseKey {
      with_credits.has(key)
        == term.courses[..at].any(row => row.credits > 0 and course_key(row.course) == key)
    }

    course = course_key(taken.course)
    if taken.credits > 0 and not with_credits.add(course) {
      fail ListedTwice { term: term.name, course: taken.course }
    }

    transcript.add(course, taken.attempt())
  }
}
