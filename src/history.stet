// Replays a student's terms, and reviews each on what was known when it ended.
import ./entries { are_totals_of }
import ./policy { Policy, Standard }
import ./posting {
  can_post, can_resolve, entries_for, given_in, lists_each_once, record_of, transferred,
  transfers_each_once, with_late_grades,
}
import ./records { Term }
import ./repeats { add_up }
import ./standing {
  Appeal, Decision, Plan, Reason, Standing, after_appeal, after_term, takes_effect,
}
import ./totals { Attempt, Totals }
import ./transcript { CourseKey, Transcript, course_key }

pub data TermReview {
  name: Text,
  appeal: Appeal?,
  has_late_grades: Bool,
  during: Standing,  // This decides the term's aid.
  term: Totals,      // The term's own courses, where a passed repeat counts as passed.
  overall: Totals,
  shortfalls: List<Standard>,
  after: Standing,
  reason: Reason,

  // An appeal was approved, but neither lifted a suspension nor gave a plan to someone on
  // probation.
  approval_changed_nothing: Bool,
}

// A review of each term, and the transcript as the last one left it.
pub data History { reviews: List<TermReview>, transcript: Transcript }

pub data NothingToResolve { term: Text, course: Text }

pub NothingToResolve is Shown {
  fn text(self) -> LogLine {
    "term {@term} resolves {@course}, which has no open incomplete"
  }
}

// It may be a retake, a lab or a row that was exported twice, and the record can't say which.
pub data ListedTwice { term: Text, course: Text }

pub ListedTwice is Shown {
  fn text(self) -> LogLine { "term {@term} lists {@course} twice with credits" }
}

// They may be two courses with one name, or one that was exported twice.
pub data TransferredTwice { term: Text, course: Text }

pub TransferredTwice is Shown {
  fn text(self) -> LogLine { "term {@term} has two transfers of {@course} with credits" }
}

pub fn TermReview.studied(self) -> Bool { @term.attempted > 0 }

pub fn standing_after(reviews: [TermReview]) -> Standing { reviews.last()?.after else :good }

// Whether the review applies the rules to a student whose standing was `before`.
pub spec fn TermReview.follows(self, before: Standing) -> Bool {
  @during == (if @appeal is some(appeal) { after_appeal(before, appeal) } else { before })
    and @approval_changed_nothing
      == (@appeal is some(appeal) and appeal is :approved(_) and not takes_effect(before, appeal))
    and after_term(@during, @term, @shortfalls, @has_late_grades) returns _
    and after_term(@during, @term, @shortfalls, @has_late_grades)
      == Decision { standing: @after, reason: @reason }
}

// Whether each term starts where the one before it ended.
pub spec fn is_history(reviews: [TermReview]) -> Bool {
  every at in 0..reviews.size {
    reviews[at].follows(if at == 0 { :good } else { reviews[at - 1].after })
  }
}

// Whether the review has this term's name, appeal and courses, and says if it has late grades. Only
// a course is study, and transfers and late grades aren't.
pub spec fn TermReview.is_about(self, term: Term) -> Bool {
  @name == term.name
    and @appeal == term.appeal
    and @has_late_grades == (term.resolved.size > 0)
    and @term.is_sum_of(term.own_attempts())
}

// Whether the review lists just the standards that its overall totals miss.
pub spec fn TermReview.applies(self, policy: Policy) -> Bool {
  @shortfalls.is_empty() == policy.is_satisfied_by(@overall) and every standard: Standard {
    @shortfalls.has(standard) == not policy.is_reached(standard, @overall)
  }
}

// Whether these are the reviews of the terms that were given, one for each and in order.
pub spec fn is_replay(reviews: [TermReview], policy: Policy, terms: [Term]) -> Bool {
  reviews.size == terms.size and is_history(reviews) and every at in 0..terms.size {
    reviews[at].is_about(terms[at])
      and reviews[at].applies(policy)
      and are_totals_of(reviews[at].overall, record_of(terms[..at + 1]), policy.repeats)
  }
}

pub fn replay(policy: Policy, terms: [Term]) -> History {
  claim succeeds == can_post(terms)
  claim if succeeds { is_replay(result.reviews, policy, terms) }
  claim if succeeds { result.transcript.entries == record_of(terms) }

  var transcript = Transcript(), reviews = List<TermReview>()
  for at, term in terms {
    invariant transcript.entries == record_of(terms[..at])
    invariant can_post(terms[..at])
    invariant reviews.size == at and is_history(reviews)

    // Each review is of the record as it stood then, whatever has been posted since.
    invariant every done in 0..at {
      reviews[done].is_about(terms[done])
        and reviews[done].applies(policy)
        and are_totals_of(reviews[done].overall, record_of(terms[..done + 1]), policy.repeats)
    }

    post(edit transcript, term)
    reviews.push(review(policy, standing_after(reviews), term, transcript.totals(policy.repeats)))
  }

  History { reviews, transcript }
}

fn post(edit transcript: Transcript, term: Term) {
  claim succeeds
    == (can_resolve(old transcript.entries, term.resolved)
      and transfers_each_once(term.transfers)
      and lists_each_once(term.courses))
  claim if succeeds {
    transcript.entries == with_late_grades(old transcript.entries, term.resolved) + given_in(term)
  }

  for at, late in term.resolved {
    invariant transcript.entries == with_late_grades(old transcript.entries, term.resolved[..at])

    if not transcript.resolve(course_key(late.course), late.grade) {
      fail NothingToResolve { term: term.name, course: late.course }
    }
  }

  post_transfers(edit transcript, term)
  post_courses(edit transcript, term)
}

fn post_transfers(edit transcript: Transcript, term: Term) {
  claim succeeds == transfers_each_once(term.transfers)
  claim if succeeds {
    transcript.entries == old transcript.entries + transferred(term.transfers)
  }

  var with_credits = Set<CourseKey>()
  for at, moved in term.transfers {
    invariant transfers_each_once(term.transfers[..at])
    invariant every key: CourseKey {
      with_credits.has(key)
        == term.transfers[..at].any(row => row.credits > 0 and course_key(row.course) == key)
    }

    course = course_key(moved.course)
    if moved.credits > 0 and not with_credits.add(course) {
      fail TransferredTwice { term: term.name, course: moved.course }
    }

    transcript.add(course, Attempt { credits: moved.credits, grade: :pass })
  }
}

fn post_courses(edit transcript: Transcript, term: Term) {
  claim succeeds == lists_each_once(term.courses)
  claim if succeeds {
    transcript.entries == old transcript.entries + entries_for(term.courses)
  }

  var with_credits = Set<CourseKey>()
  for at, taken in term.courses {
    invariant transcript.entries == old transcript.entries + entries_for(term.courses[..at])
    invariant every key: CourseKey {
      with_credits.has(key)
        == term.courses[..at].any(row => row.credits > 0 and course_key(row.course) == key)
    }

    course = course_key(taken.course)
    if taken.credits > 0 and not with_credits.add(course) {
      fail ListedTwice { term: term.name, course: taken.course }
    }

    transcript.add(course, taken.attempt())
  }
}

fn review(policy: Policy, before: Standing, term: Term, overall: Totals) -> TermReview {
  claim result.follows(before) and result.is_about(term) and result.applies(policy)
  claim result.overall == overall

  // Only a course is study. Transfers and late grades aren't.
  claim result.term.attempted == term.courses.sum(taken => taken.credits)
  claim if result.studied() {
    (result.after is :good) == Standard.all.all(standard => policy.meets(standard, overall))
  }

  during = if term.appeal is some(appeal) { after_appeal(before, appeal) } else { before }
  own = add_up(term.courses.map(taken => taken.attempt()))
  shortfalls = policy.shortfalls(overall)
  has_late_grades = not term.resolved.is_empty()
  decision = after_term(during, own, shortfalls, has_late_grades)
  TermReview {
    name: term.name,
    appeal: term.appeal,
    has_late_grades,
    during,
    term: own,
    overall,
    shortfalls,
    after: decision.standing,
    reason: decision.reason,
    approval_changed_nothing: term.appeal is some(appeal)
      and appeal is :approved(_)
      and not takes_effect(before, appeal),
  }
}

// A student never studies two terms in a row on warning, however many terms off lie between them.
pub proof fn no_two_warning_terms(reviews: [TermReview], first: Size, next: Size) {
  require is_history(reviews), first < next < reviews.size
  require reviews[first].studied() and reviews[first].during is :warning
  require every at in first + 1..next { not reviews[at].studied() }

  claim reviews[next].during is not :warning

  if next > first + 1 { no_two_warning_terms(reviews, first, next - 1) }
}

// Without an approved appeal, a suspension outlasts any number of terms off.
pub proof fn suspension_outlasts_terms_off(reviews: [TermReview], first: Size, last: Size) {
  require is_history(reviews), first <= last < reviews.size
  require reviews[first].after is :suspended
  require every at in first + 1..=last {
    not reviews[at].studied() and reviews[at].appeal is not some(:approved(_))
  }

  claim reviews[last].after is :suspended

  if last > first { suspension_outlasts_terms_off(reviews, first, last - 1) }
}

// A student who meets the plan in each term of study has aid in every term that it covers, on the
// same targets, until they're back in good standing or the office approves another plan.
pub proof fn plan_keeps_aid(reviews: [TermReview], plan: Plan, first: Size, last: Size) {
  spec used = reviews[first..last].count(each => each.studied())

  require is_history(reviews), first <= last < reviews.size
  require reviews[first].during == :probation(plan)
  require every at in first..last {
    (not reviews[at].studied() or plan.is_kept_in(reviews[at].term))
      and reviews[at].after is not :good
  }

  require every at in first + 1..=last { reviews[at].appeal is not some(:approved(some(_))) }
  require if plan.terms is some(terms) { used < terms }

  claim reviews[last].during is :probation(some(rest)) and rest.is_rest_of(plan, used)

  if last > first { plan_keeps_aid(reviews, plan, first, last - 1) }
}

// A student who can finish, but is short in every term before the last, has aid for two terms from
// good standing, and for one from a warning or a probation with no plan.
pub proof fn aid_runs_out(reviews: [TermReview], first: Size) {
  require is_history(reviews), first < reviews.size
  require every at in first..reviews.size {
    reviews[at].studied()
      and reviews[at].appeal is not some(:approved(_))
      and not reviews[at].shortfalls.has(:credit_limit)
  }

  require every at in first..reviews.size - 1 { not reviews[at].shortfalls.is_empty() }

  spec before = if first == 0 { Standing.good } else { reviews[first - 1].after }
  spec unaided = first + (if before is :good { 2 } else { 1 })

  claim if before is :good | :warning | :probation(none) {
    every at in first..min(unaided + 1, reviews.size) {
      (reviews[at].during is :suspended) == (at == unaided)
    }
  }
}
