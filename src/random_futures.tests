// Tests the needs, the retakes, the proposals and the approved plans of random students.
import random
import ./draws {
  draw_appeal, draw_credits, draw_limits, draw_policy, draw_record, draw_spelling, draw_student,
  draw_term, pick,
}
import ./forecast { Forecast }
import ./grades { Grade }
import ./model { Model, Tally, letter_values, letters, missed_standards, own_tally, reaches }
import ./needs { Needs }
import ./policy { Policy, RecoveryLimits }
import ./progress { Assessment, assess }
import ./records { CourseResult, Retake, Student, Term }
import ./report { render }
import ./standing { Appeal, Plan, Standing }
import ./units { Credits, Gpa, Load, Percent }

// A term of new courses, with an A for `top` hundredths of a credit and `other` for the rest.
fn split_term(load: Credits, top: Int, other: Grade) -> Term {
  Term {
    name: "next",
    courses: [
      CourseResult { course: "new a", credits: Credits.units(top), grade: :a },
      CourseResult { course: "new b", credits: load - Credits.units(top), grade: other },
    ],
  }
}

// The best and worst terms, and those just either side of each figure that was asked for.
fn terms_around(needs: Needs) -> List<Term> {
  load = needs.load.units
  var splits: List<(Int, Grade)> = [(0, :f), (load, :f)]
  if needs.credits_to_pass is some(credits) {
    for top in credits.units - 1..=credits.units { splits.push((top, :f)) }
  }

  // A D- is worth 0.70, and an A 3.30 more.
  if needs.term_gpa is some(gpa) {
    splits.push((((gpa.units - 70) * load).ceil_div(330), :d_minus))
    splits.push((((gpa.units - 71) * load).floor_div(330), :d_minus))
  }

  splits
    .filter(((top, _)) => 0 <= top <= load)
    .map(((top, other)) => split_term(needs.load, top, other))
}

// The GPA asked for is rounded up, so within a hundredth below it, the exact sums decide.
fn is_enough(policy: Policy, before: Tally, own: Tally, asked: Gpa) -> Bool {
  if own.points >= asked.units * own.graded { return true }
  if own.points <= (asked.units - 1) * own.graded { return false }
  before.points + own.points >= policy.min_gpa.units * (before.graded + own.graded)
}

// Terms with one grade throughout. The first has the retakes, and the other courses are new.
fn future_terms(student: Student, count: Int, load: Credits, grade: Grade) -> List<Term> {
  List.filled_by(count, at => {
    retakes = student.next_retakes.filter(_ => at == 0)
    rest = load - retakes.sum(retake => retake.credits)
    Term {
      name: "future {at}",
      courses: retakes.map(retake => CourseResult {
        course: retake.course,
        credits: retake.credits,
        grade,
      }) + [CourseResult { course: "new {at}", credits: rest, grade }],
    }
  })
}

test "a next term with the results asked for ends in good standing, and one just short doesn't" {
  set_time_limit(120s)
  var recovered = 0, fell_short = 0
  for seed in 0..3000 {
    var rng = random.new(seed)
    policy = draw_policy(edit rng)
    (terms, model) = draw_record(edit rng, seed % 8)
    next_load: Load? = if rng.below(2) == 0 {
      none
    } else {
      Load(Credits.units(1 + rng.below(1800)))
    }

    now = assess(policy, Student { id: "s", terms, next_load })
    for next in terms_around(now.next_term) {
      later = assess(policy, Student { id: "s", terms: terms + [next] })
      missed = later.terms[terms.size].shortfalls
      own = own_tally(next)
      has_gpa =
        now.next_term.term_gpa is some(gpa) and is_enough(policy, model.sums(policy), own, gpa)
      has_credits = now.next_term.credits_to_pass is some(credits) and own.earned >= credits.units
      expect (seed, not missed.has(:gpa)) == (seed, has_gpa)
      expect (seed, missed.all(standard => standard is :gpa)) == (seed, has_credits)
      expect (seed, later.standing is :good) == (seed, has_gpa and has_credits)

      if now.standing is not :good and later.standing is :good { recovered += 1 }
      if now.standing is :good and later.standing is not :good { fell_short += 1 }
    }
  }

  expect recovered > 500 and fell_short > 500
}

test "the results asked for are enough, whatever else happens that the report doesn't rule out" {
  set_time_limit(120s)
  var tried = 0
  for seed in 0..1000 {
    var rng = random.new(seed)
    policy = draw_policy(edit rng)
    (terms, model) = draw_record(edit rng, seed % 8)
    now = assess(policy, Student { id: "s", terms })
    gpa = now.next_term.term_gpa else continue
    credits = now.next_term.credits_to_pass else continue

    report = render(policy, now)
    var next = draw_term(edit rng, terms.size, model.rows)
    if report.contains("no late grades") { next.resolved = [] }
    if report.contains("no transfers") { next.transfers = [] }

    for results in terms_around(now.next_term) {
      next.courses = results.courses
      own = own_tally(next)
      if not reaches(own, gpa, 0) or own.earned < credits.units { continue }
      later = assess(policy, Student { id: "s", terms: terms + [next] })
      expect (seed, later.standing) == (seed, :good)
      tried += 1
    }
  }

  expect tried > 500
}

test "a retake is allowed just when the model allows it, and changes no review" {
  set_time_limit(120s)
  var allowed = 0
  for seed in 0..500 {
    var rng = random.new(seed)
    policy = draw_policy(edit rng)
    (terms, model) = draw_record(edit rng, 8)
    for number in 0..9 {
      retake = Retake { course: draw_spelling(edit rng, number), credits: 3 }
      student = Student { id: "s", terms, next_load: 3, next_retakes: [retake] }
      assessment = assess(policy, student) catch _ {
        expect (seed, model.can_retake(number)) == (seed, false)
        continue
      }

      expect (seed, model.can_retake(number)) == (seed, true)
      expect (seed, assessment.terms) == (seed, assess(policy, Student { id: "s", terms }).terms)
      allowed += 1
    }
  }

  expect allowed > 200
}

test "with retakes, a term of one grade meets the GPA standard just when the needs say so" {
  set_time_limit(120s)
  var tried = 0
  for seed in 0..2000 {
    var rng = random.new(seed)
    policy = draw_policy(edit rng)
    (student, _) = draw_student(edit rng, seed % 8)
    if student.next_retakes.is_empty() { continue }

    asked = assess(policy, student).next_term
    for at, grade in letters {
      terms = student.terms + future_terms(student, 1, asked.load, grade)
      missed = assess(policy, Student { id: "s", terms }).terms[terms.size - 1].shortfalls
      expect (seed, not missed.has(:gpa))
        == (seed, asked.term_gpa is some(gpa) and letter_values[at] >= gpa.units)
    }

    tried += 1
  }

  expect tried > 300
}

test "the proposals for 3,000 random students agree with the model" {
  set_time_limit(120s)
  var several_terms = 0, with_retakes = 0, unfit = 0
  for seed in 0..3000 {
    var rng = random.new(seed), policy = draw_policy(edit rng)
    (student, model) = draw_student(edit rng, seed % 8)
    without = assess(policy, student)
    limits = draw_limits(edit rng, policy.min_gpa)
    policy.recovery = limits
    if without.standing is :good and missed_standards(policy, model.sums(policy)).is_empty() {
      expect (seed, assess(policy, student)) == (seed, Assessment { ..without, recovery: none })
      continue
    }

    expected = model.recovery(policy, limits, student, without.standing)
    expect (seed, assess(policy, student)) == (seed, Assessment { ..without, recovery: expected })

    if expected is :proposed(proposal) and proposal.plan.terms != 1 { several_terms += 1 }
    if expected is :proposed(_) and not student.next_retakes.is_empty() { with_retakes += 1 }
    if expected is :no_plan_fits { unfit += 1 }
  }

  expect several_terms > 100 and with_retakes > 100 and unfit > 100
}

test "a proposal's targets are enough, whatever else happens that its own lines don't rule out" {
  set_time_limit(120s)
  var tried = 0
  for seed in 0..2000 {
    var rng = random.new(seed), policy = draw_policy(edit rng)
    (student, model) = draw_student(edit rng, seed % 8)
    policy.recovery = draw_limits(edit rng, policy.min_gpa)
    now = assess(policy, student)
    some(:proposed(proposal)) = now.recovery else continue

    count = proposal.plan.terms else panic("a proposed plan has a number of terms")
    enough =
      letter_values.partition_point(value => value == 0 or value < proposal.plan.min_gpa.units)
    var future = future_terms(student, count, proposal.load, letters[enough])
    lines = render(policy, now).cut_text("Shortest recovery plan").1 else panic("it's reported")
    other = draw_term(edit rng, student.terms.size, model.rows)
    if not lines.contains("no late grades") { future[0].resolved = other.resolved }
    if not lines.contains("no transfers") { future[0].transfers = other.transfers }

    later = assess(policy, Student { id: "s", terms: student.terms + future })
    expect (seed, later.standing) == (seed, :good)
    tried += 1
  }

  expect tried > 200
}

test "a report says that just meeting its proposal loses aid exactly when the model loses it" {
  set_time_limit(120s)
  var outcomes = Map<(Standing, Int?), Int>()
  for seed in 0..6000 {
    var rng = random.new(seed), policy = draw_policy(edit rng)
    if seed % 2 == 0 { policy.credit_limit = 180 }
    policy.recovery = draw_limits(edit rng, policy.min_gpa)

    // Only a term off leaves a student short in good standing, or on probation with no plan.
    var (terms, model) = draw_record(edit rng, 1 + seed % 5)
    var off = Term { ..draw_term(edit rng, terms.size, model.rows), courses: [] }
    for edit late in off.resolved { late.grade = pick(edit rng, [late.grade, :f]) }
    model.begin(off)
    var student = Student { id: "s", terms: terms + [off] }
    if seed % 3 > 0 { student.next_load = Load(Credits.units(1 + rng.below(200))) }

    now = assess(policy, student)
    some(:proposed(proposal)) = now.recovery else continue
    expected: Int? = model.loses_aid_after(policy, student, now.standing, proposal)
    notice = render(policy, now).cut_text("Just meeting it loses aid after ").1
    expect (seed, notice?.cut(' ').0.to_int()) == (seed, expected)
    outcomes.increment((now.standing, expected))
  }

  for (standing, terms) in [(Standing.good, 2), (:warning, 1), (:probation(none), 1)] {
    expect outcomes[(standing, terms)] > 10 and outcomes[(standing, none)] > 10
  }
}

// Compares the student's forecast and its line in the report with the model's, which it returns.
// Few drawn records end on a plan, so each gets a term off with one more appeal.
fn check_forecast(
  seed: Int,
  policy: Policy,
  drawn: Student,
  model: Model,
  appeal: Appeal?,
) -> Forecast? {
  student = Student { ..drawn, terms: drawn.terms + [Term { name: "off", appeal }] }
  expected = model.forecast(policy, student, assess(policy, student).standing)
  ends_short = expected is some(ending) and not ending.shortfalls.is_empty()

  // A proposal has a line of its own about just meeting it, and mustn't change this one.
  proposing = Policy { ..policy, recovery: RecoveryLimits { max_gpa: 3, max_terms: 20 } }
  for tried in [policy, proposing] {
    found = assess(tried, student)
    expect (seed, found.plan_forecast) == (seed, expected)

    report = render(tried, found)
    expect (seed, report.contains("Just meeting the plan")) == (seed, ends_short)
    if tried.recovery is none {
      expect (seed, report.contains("Just meeting it")) == (seed, false)
    }
  }

  expected
}

test "the checks of 3,000 random students' approved plans agree with the model" {
  set_time_limit(120s)
  var short = 0, enough = 0
  for seed in 0..3000 {
    var rng = random.new(seed), policy = draw_policy(edit rng)
    if seed % 2 == 0 { policy.credit_limit = 180 }

    (drawn, model) = draw_student(edit rng, 3 + seed % 5)
    ending = check_forecast(seed, policy, drawn, model, draw_appeal(edit rng)) else continue
    if ending.shortfalls.is_empty() { enough += 1 } else { short += 1 }
  }

  expect short > 100 and enough > 10
}

test "the checks of long plans stop where the model does, which tries every term" {
  set_time_limit(120s)
  var midway = 0, short = 0
  for seed in 0..3000 {
    var rng = random.new(seed), policy = draw_policy(edit rng)
    policy.credit_limit = Credits(30 + rng.below(150))
    plan = Plan {
      min_gpa: Gpa.units(100 + rng.below(301)),
      min_completion: Percent.units(4000 + rng.below(6001)),
      min_credits: draw_credits(edit rng),
      terms: 1 + rng.below(20),
    }

    (drawn, model) = draw_student(edit rng, 3 + seed % 5)
    ending = check_forecast(seed, policy, drawn, model, :approved(plan)) else continue
    if not ending.shortfalls.is_empty() { short += 1 }
    if ending.terms > 1 and plan.terms != ending.terms { midway += 1 }
  }

  expect midway > 100 and short > 100
}
