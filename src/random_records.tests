// Tests how random records are reviewed and reported, against the model and against each other.
import random
import ./draws {
  draw_course, draw_credits, draw_crowded_record, draw_policy, draw_record, draw_student, draw_term,
}
import ./grades { Grade }
import ./model { Model, lists_a_course_twice, number_of, shortest_finish }
import ./policy { Policy }
import ./progress { Assessment, assess }
import ./records { Student, Term, Transfer }
import ./report { render }
import ./samples { draw_padding }
import ./standing { Reason }
import ./units { Credits }

test "every term of 3,000 random students agrees with the model" {
  set_time_limit(120s)
  var reasons_seen = List<Reason>(), grades_seen = List<Grade>()
  for seed in 0..3000 {
    var rng = random.new(seed), model = Model {}, terms = List<Term>()
    policy = draw_policy(edit rng)
    for number in 0..10 {
      term = draw_term(edit rng, number, model.rows)
      terms.push(term)
      assessment = assess(policy, Student { id: "s", terms })
      expected = model.review(policy, term)
      expect (seed, assessment.terms[number]) == (seed, expected)
      expect (seed, assessment.standing) == (seed, expected.after)

      sums = model.sums(policy)
      finish = shortest_finish(policy, sums)
      expect (seed, assessment.credits_to_go.units) == (seed, finish - sums.attempted)
      expect (seed, assessment.spare_credits.units) == (seed, policy.credit_limit.units - finish)

      _ = reasons_seen.push_unique(expected.reason)
      for taken in term.courses { _ = grades_seen.push_unique(taken.grade) }
    }
  }

  expect reasons_seen.size == Reason.all.size
  expect grades_seen.size == Grade.all.size
}

test "a report gives every credit that's still to earn, and says when they can't all fit" {
  set_time_limit(120s)
  for seed in 0..1000 {
    var rng = random.new(seed)
    policy = draw_policy(edit rng)
    (terms, model) = draw_record(edit rng, seed % 12)
    report = render(policy, assess(policy, Student { id: "s", terms }))

    sums = model.sums(policy)
    unearned = max(policy.program_credits.units - sums.earned, 0)
    outlook = report.cut_text("Credits to go:").1 else panic("every report has this line")
    to_go = outlook.cut(',').0.words().filter_map(word => word.to_float()).sum()
    expect (seed, to_go * 100.0) == (seed, F64(unearned))

    is_impossible = unearned > 0 and shortest_finish(policy, sums) > policy.credit_limit.units
    expect (seed, report.contains("impossible")) == (seed, is_impossible)
  }
}

test "a term's reasons end by saying that its approved appeal changed nothing, just when it did" {
  set_time_limit(120s)
  line = "\n    the approved appeal changed nothing, since this term didn't begin in suspension"
  var used = 0, unused = 0
  for seed in 0..500 {
    var rng = random.new(seed), model = Model {}
    policy = draw_policy(edit rng)
    (terms, _) = draw_record(edit rng, 8)
    report = render(policy, assess(policy, Student { id: "s", terms }))

    // The report's second section has the reasons, and each drawn term's name starts with a t.
    reasons = report.split_text("\n\n").list()[1].split_text("\n  t").list()
    for at, term in terms {
      before = model.standing
      during = model.review(policy, term).during
      lifts_suspension = before is :suspended and during is not :suspended
      gives_plan = term.appeal is some(:approved(some(plan))) and during == :probation(plan)
      is_unused = term.appeal is some(:approved(_)) and not lifts_suspension and not gives_plan
      expect (seed, reasons[at].ends_with(line)) == (seed, is_unused)
      expect (seed, reasons[at].count(line)) == (seed, Int(is_unused))

      if lifts_suspension or gives_plan { used += 1 }
      if is_unused { unused += 1 }
    }
  }

  expect used > 200 and unused > 200
}

// The term as it would be without one of its Fs, for each of them. A late F becomes a withdrawal.
fn with_one_less_failure(term: Term) -> List<Term> {
  var versions = List<Term>()
  for at, taken in term.courses {
    if taken.grade is not :f { continue }
    versions.push(Term { ..term, courses: term.courses[..at] + term.courses[at + 1..] })
  }

  for at, late in term.resolved {
    if late.grade is not :f { continue }
    var version = term
    version.resolved[at].grade = :withdrawn
    versions.push(version)
  }

  versions
}

test "no F, on time or late, leaves a GPA higher in any term than it would be without it" {
  set_time_limit(120s)
  var tried = 0
  for seed in 0..1000 {
    var rng = random.new(seed)
    policy = draw_policy(edit rng)
    (terms, _) = draw_record(edit rng, 8)
    failed = assess(policy, Student { id: "s", terms })

    for at, term in terms {
      for version in with_one_less_failure(term) {
        var spared = Student { id: "s", terms }
        spared.terms[at] = version
        for number, review in assess(policy, spared).terms {
          expect (failed.terms[number].overall.gpa() else 0) <= (review.overall.gpa() else 0)
        }

        tried += 1
      }
    }
  }

  expect tried > 1000
}

fn assessment_of(policy: Policy, terms: [Term]) -> Assessment? {
  assess(policy, Student { id: "s", terms }) catch _ { return none }
}

test "shuffling each term's courses changes no assessment, nor whether there is one" {
  set_time_limit(120s)
  var assessed = 0
  for seed in 0..3000 {
    var rng = random.new(seed)
    policy = draw_policy(edit rng)
    var terms = draw_crowded_record(edit rng)
    as_listed = assessment_of(policy, terms)
    for edit term in terms { rng.shuffle(edit term.courses) }
    expect (seed, assessment_of(policy, terms)) == (seed, as_listed)
    if as_listed is not none { assessed += 1 }
  }

  expect assessed > 1000
}

test "a record is refused just when a term lists a course twice with credits" {
  set_time_limit(120s)
  var refused = 0
  for seed in 0..1000 {
    var rng = random.new(seed)
    policy = draw_policy(edit rng)
    terms = draw_crowded_record(edit rng)
    is_refused = assessment_of(policy, terms) is none
    expect (seed, is_refused) == (seed, terms.any(term => lists_a_course_twice(term.courses)))
    if is_refused { refused += 1 }
  }

  expect refused > 200
}

test "a first term earns every credit that it transfers, or is refused since two share a course" {
  var refused = 0, several = 0
  for seed in 0..1000 {
    var rng = random.new(seed), term = Term { name: "t" }
    for _ in 0..seed % 7 {
      term.transfers.push(Transfer {
        course: draw_course(edit rng),
        credits: draw_credits(edit rng),
      })
    }

    numbers =
      term.transfers.filter(moved => moved.credits > 0).map(moved => number_of(moved.course))
    earned =
      assessment_of(draw_policy(edit rng), [term]).map(found => found.terms[0].overall.earned)
    if Set.of(numbers).size < numbers.size {
      expect (seed, earned) == (seed, none)
      refused += 1
    } else {
      expect (seed, earned) == (seed, term.transfers.sum(moved => moved.credits))
      if numbers.size > 1 { several += 1 }
    }
  }

  expect refused > 100 and several > 100
}

test "spaces and invisible characters in any of a record's course names change no assessment" {
  set_time_limit(120s)
  for seed in 0..1000 {
    var rng = random.new(seed)
    policy = draw_policy(edit rng)
    var student = draw_student(edit rng, 8).0
    plain = assess(policy, student)
    for edit term in student.terms {
      for edit row in term.courses { row.course = draw_padding(edit rng, row.course) }
      for edit row in term.transfers { row.course = draw_padding(edit rng, row.course) }
      for edit row in term.resolved { row.course = draw_padding(edit rng, row.course) }
    }

    for edit row in student.next_retakes { row.course = draw_padding(edit rng, row.course) }
    expect (seed, assess(policy, student)) == (seed, plain)
  }
}
