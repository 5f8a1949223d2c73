// Compares the library with a slow model in whole numbers, which calls none of its code.
import random { Rng }
import ./forecast { Forecast }
import ./grades { Grade }
import ./history { TermReview }
import ./needs { Needs }
import ./policy { Policy, RecoveryLimits, Standard }
import ./progress { Assessment, assess }
import ./records { CourseResult, Resolution, Retake, Student, Term, Transfer }
import ./recovery { Proposal, Recovery }
import ./repeats { RepeatRule }
import ./report { render }
import ./samples { draw_padding }
import ./standing { Appeal, Plan, Reason, Standing, TermCount }
import ./totals { Totals }
import ./units { Credits, Gpa, GradePoints, Load, Percent }

data Row { course: Int, credits: Int, grade: Grade }

// Credits are in hundredths, and points in ten-thousandths.
data Tally { attempted: Int, earned: Int, earnable: Int, graded: Int, points: Int }

// The letter grades from worst to best, and what each is worth in hundredths.
const letters: List<Grade> = [
  :f,
  :d_minus,
  :d,
  :d_plus,
  :c_minus,
  :c,
  :c_plus,
  :b_minus,
  :b,
  :b_plus,
  :a_minus,
  :a,
  :a_plus,
]

const letter_values = [0, 70, 100, 130, 170, 200, 230, 270, 300, 330, 370, 400, 400]
const passes: List<Grade> = letters[1..] + [Grade.pass]
const final_grades: List<Grade> = letters + [:pass, :no_pass, :withdrawn]

fn value_of(grade: Grade) -> Int? { letter_values[try letters.find(grade)] }

// However a drawn course is spelled, its name ends with its one-digit number.
fn number_of(course: Str) -> Int {
  course.last_bytes(1).to_int() else panic("every drawn course has a number")
}

// The credits for rows with these grades, where each row adds only what its course still lacks.
fn once(rows: [Row], grades: [Grade]) -> Int {
  var held = Map<Int, Int>()
  for row in rows {
    if grades.has(row.grade) {
      held[row.course] = max(held.get(row.course) else 0, row.credits)
    }
  }

  held.values().sum()
}

// The credits of the row that no other row has replaced.
fn credits_left(rows: [Row], at: Int, value: Int, rule: RepeatRule) -> Int {
  var left = rows[at].credits
  for other, row in rows {
    if row.course != rows[at].course { continue }
    rival = value_of(row.grade) else continue
    if (rule is :latest and other > at) or (rule is :highest and (rival, other) > (value, at)) {
      left = min(left, rows[at].credits - row.credits)
    }
  }

  max(left, 0)
}

fn tally(rows: [Row], rule: RepeatRule) -> Tally {
  var graded = 0, points = 0
  for at, row in rows {
    value = value_of(row.grade) else continue
    credits = credits_left(rows, at, value, rule)
    graded += credits
    points += credits * value
  }

  Tally {
    attempted: rows.sum(row => row.credits),
    earned: once(rows, passes),
    earnable: once(rows, passes + [:incomplete]),
    graded,
    points,
  }
}

fn reaches(sums: Tally, gpa: Gpa, completion: Percent) -> Bool {
  (sums.graded == 0 or sums.points / sums.graded >= gpa.units)
    and (sums.attempted == 0 or sums.earned * 10_000 / sums.attempted >= completion.units)
}

fn lists_a_course_twice(courses: [CourseResult]) -> Bool {
  numbers = courses.filter(taken => taken.credits > 0).map(taken => number_of(taken.course))
  numbers.any(number => numbers.count(other => other == number) > 1)
}

type Model { rows: List<Row> = [], standing: Standing = :good }

fn Model.can_use_approval(self, plan: Plan?) -> Bool {
  @standing is :suspended or (@standing is :probation(_) and plan is not none)
}

fn Model.begin(edit self, term: Term) {
  if term.appeal is some(:approved(plan)) and @can_use_approval(plan) {
    @standing = :probation(plan)
  }

  for late in term.resolved {
    var open = List<Int>()
    for at, row in @rows {
      if row.course == number_of(late.course) and row.grade is :incomplete { open.push(at) }
    }

    at = open.min_by(each => (@rows[each].credits == 0, each))
      else panic("only open incompletes are drawn")
    @rows[at].grade = late.grade
  }

  for moved in term.transfers {
    @rows.push(Row { course: number_of(moved.course), credits: moved.credits.units, grade: :pass })
  }

  for taken in term.courses {
    @rows.push(Row {
      course: number_of(taken.course),
      credits: taken.credits.units,
      grade: taken.grade,
    })
  }
}

fn Model.sums(self, policy: Policy) -> Tally { tally(@rows, policy.repeats) }

// The fewest attempted credits that the student could finish with.
fn shortest_finish(policy: Policy, sums: Tally) -> Int {
  lost = sums.attempted - sums.earnable
  max(sums.attempted, lost + policy.program_credits.units)
}

fn missed_standards(policy: Policy, sums: Tally) -> List<Standard> {
  var missed = List<Standard>()
  if not reaches(sums, policy.min_gpa, 0) { missed.push(:gpa) }
  if not reaches(sums, 0, policy.min_completion) { missed.push(:completion) }
  if shortest_finish(policy, sums) > policy.credit_limit.units { missed.push(:credit_limit) }
  missed
}

fn decide(
  during: Standing,
  own: Tally,
  missed: [Standard],
  late_grades: Int,
) -> (Standing, Reason) {
  if missed.has(:credit_limit) and during is :good | :warning {
    return (:suspended, :cannot_finish)
  }

  if own.attempted == 0 {
    carries_over = late_grades == 0 or missed.size > 0 or during is :good | :suspended
    return if carries_over { (during, :sat_out) } else { (:good, :meets_after_late_grades) }
  }

  if missed.is_empty() { return (:good, :meets_standards) }
  if during is :good { return (:warning, :fell_short) }
  if during is :warning { return (:suspended, :short_after_warning) }
  if during is :suspended { return (:suspended, :still_short) }

  :probation(some(plan)) = during else return (:suspended, :short_after_probation)
  if not reaches(own, plan.min_gpa, plan.min_completion) or own.earned < plan.min_credits.units {
    return (:suspended, :missed_plan)
  }

  terms = plan.terms else return (during, :meets_plan)
  if terms == 1 { return (:suspended, :plan_ended) }
  (:probation(Plan { ..plan, terms: terms - 1 }), :meets_plan)
}

// A plan looks at the term alone, and takes each of its courses as a different one.
fn own_tally(term: Term) -> Tally {
  var rows = List<Row>()
  for at, taken in term.courses {
    rows.push(Row { course: at, credits: taken.credits.units, grade: taken.grade })
  }

  tally(rows, :every_attempt)
}

fn Tally.totals(self) -> Totals {
  Totals {
    attempted: Credits.units(@attempted),
    earned: Credits.units(@earned),
    pending: Credits.units(@earnable - @earned),
    graded: Credits.units(@graded),
    points: GradePoints.units(@points),
  }
}

fn Model.review(edit self, policy: Policy, term: Term) -> TermReview {
  approval_changed_nothing = term.appeal is some(:approved(plan)) and not @can_use_approval(plan)
  @begin(term)
  during = @standing
  own = own_tally(term)
  shortfalls = missed_standards(policy, @sums(policy))
  (after, reason) = decide(during, own, shortfalls, term.resolved.size)
  @standing = after
  TermReview {
    name: term.name,
    appeal: term.appeal,
    has_late_grades: term.resolved.size > 0,
    during,
    term: own.totals(),
    overall: @sums(policy).totals(),
    shortfalls,
    after,
    reason,
    approval_changed_nothing,
  }
}

fn pick<T: Copy + Owned>(edit rng: Rng, choices: [T]) -> T { choices[rng.below(choices.size)] }

fn draw_spelling(edit rng: Rng, number: Int) -> Text {
  if rng.below(2) == 0 { "c{number}" } else { "C {number}" }
}

// Most grades pass, so setbacks are drawn more often, to keep suspensions and late grades common.
fn draw_final_grade(edit rng: Rng) -> Grade {
  if rng.below(4) == 0 {
    pick(edit rng, [Grade.f, :withdrawn])
  } else {
    pick(edit rng, final_grades)
  }
}

fn draw_grade(edit rng: Rng) -> Grade {
  if rng.below(9) == 0 { :incomplete } else { draw_final_grade(edit rng) }
}

// With so few courses, repeats are common.
fn draw_course(edit rng: Rng) -> Text {
  number = rng.below(9)
  draw_spelling(edit rng, number)
}

fn draw_credits(edit rng: Rng) -> Credits { Credits.units(pick(edit rng, [0, 150, 300, 300, 400])) }
fn draw_gpa(edit rng: Rng) -> Gpa { Gpa.units(pick(edit rng, [0, 150, 200, 275])) }
fn draw_rate(edit rng: Rng) -> Percent { Percent.units(pick(edit rng, [0, 5000, 6667, 10_000])) }

fn draw_policy(edit rng: Rng) -> Policy {
  Policy {
    min_gpa: draw_gpa(edit rng),
    min_completion: draw_rate(edit rng),
    program_credits: 18,
    credit_limit: Credits(18 + rng.below(40)),
    repeats: pick(edit rng, RepeatRule.all),
  }
}

fn draw_appeal(edit rng: Rng) -> Appeal? {
  match rng.below(6) {
    0 => :denied
    1 => :approved(none)
    2 | 3 => :approved(Plan {
      min_gpa: draw_gpa(edit rng),
      min_completion: draw_rate(edit rng),
      min_credits: draw_credits(edit rng),
      terms: if rng.below(3) == 0 { none } else { 1 + rng.below(3) },
    })
    else => none
  }
}

fn draw_term(edit rng: Rng, number: Int, earlier: [Row]) -> Term {
  var term = Term { name: "t{number}", appeal: draw_appeal(edit rng) }
  for row in earlier {
    if row.grade is :incomplete and rng.below(2) == 0 {
      term.resolved.push(Resolution {
        course: draw_spelling(edit rng, row.course),
        grade: draw_final_grade(edit rng),
      })
    }
  }

  if rng.below(4) == 0 {
    term.transfers.push(Transfer { course: draw_course(edit rng), credits: draw_credits(edit rng) })
  }

  count = rng.below(4)
  while term.courses.size < count {
    grade = draw_grade(edit rng)
    taken = CourseResult { course: draw_course(edit rng), credits: draw_credits(edit rng), grade }
    if not lists_a_course_twice(term.courses + [taken]) { term.courses.push(taken) }
  }

  term
}

// Some terms, and a model that has their rows.
fn draw_record(edit rng: Rng, count: Int) -> (List<Term>, Model) {
  var terms = List<Term>(), model = Model {}
  for number in 0..count {
    term = draw_term(edit rng, number, model.rows)
    model.begin(term)
    terms.push(term)
  }

  (terms, model)
}

test "every term of 3,000 random students agrees with the model" {
  set_time_limit(120s)
  var reasons_seen = List<Reason>(), grades_seen = List<Grade>()
  for seed in 0..3000 {
    var rng = random.new(seed), model = Model {}, terms = List<Term>()
    policy = draw_policy(edit rng)
    for number in 0..10 {
      term = draw_term(edit rng, number, model.rows)
      terms.push(term)
      assessment = assess(policy, Student { id: "s", terms })
      expected = model.review(policy, term)
      expect (seed, assessment.terms[number]) == (seed, expected)
      expect (seed, assessment.standing) == (seed, expected.after)

      sums = model.sums(policy)
      finish = shortest_finish(policy, sums)
      expect (seed, assessment.credits_to_go.units) == (seed, finish - sums.attempted)
      expect (seed, assessment.spare_credits.units) == (seed, policy.credit_limit.units - finish)

      _ = reasons_seen.push_unique(expected.reason)
      for taken in term.courses { _ = grades_seen.push_unique(taken.grade) }
    }
  }

  expect reasons_seen.size == Reason.all.size
  expect grades_seen.size == Grade.all.size
}

// A term of new courses, with an A for `top` hundredths of a credit and `other` for the rest.
fn split_term(load: Credits, top: Int, other: Grade) -> Term {
  Term {
    name: "next",
    courses: [
      CourseResult { course: "new a", credits: Credits.units(top), grade: :a },
      CourseResult { course: "new b", credits: load - Credits.units(top), grade: other },
    ],
  }
}

// The best and worst terms, and those just either side of each figure that was asked for.
fn terms_around(needs: Needs) -> List<Term> {
  load = needs.load.units
  var splits: List<(Int, Grade)> = [(0, :f), (load, :f)]
  if needs.credits_to_pass is some(credits) {
    for top in credits.units - 1..=credits.units { splits.push((top, :f)) }
  }

  // A D- is worth 0.70, and an A 3.30 more.
  if needs.term_gpa is some(gpa) {
    splits.push((((gpa.units - 70) * load).ceil_div(330), :d_minus))
    splits.push((((gpa.units - 71) * load).floor_div(330), :d_minus))
  }

  splits
    .filter(((top, _)) => 0 <= top <= load)
    .map(((top, other)) => split_term(needs.load, top, other))
}

// The GPA asked for is rounded up, so within a hundredth below it, the exact sums decide.
fn is_enough(policy: Policy, before: Tally, own: Tally, asked: Gpa) -> Bool {
  if own.points >= asked.units * own.graded { return true }
  if own.points <= (asked.units - 1) * own.graded { return false }
  before.points + own.points >= policy.min_gpa.units * (before.graded + own.graded)
}

test "a next term with the results asked for ends in good standing, and one just short doesn't" {
  set_time_limit(120s)
  var recovered = 0, fell_short = 0
  for seed in 0..3000 {
    var rng = random.new(seed)
    policy = draw_policy(edit rng)
    (terms, model) = draw_record(edit rng, seed % 8)
    next_load: Load? = if rng.below(2) == 0 {
      none
    } else {
      Load(Credits.units(1 + rng.below(1800)))
    }

    now = assess(policy, Student { id: "s", terms, next_load })
    for next in terms_around(now.next_term) {
      later = assess(policy, Student { id: "s", terms: terms + [next] })
      missed = later.terms[terms.size].shortfalls
      own = own_tally(next)
      has_gpa =
        now.next_term.term_gpa is some(gpa) and is_enough(policy, model.sums(policy), own, gpa)
      has_credits = now.next_term.credits_to_pass is some(credits) and own.earned >= credits.units
      expect (seed, not missed.has(:gpa)) == (seed, has_gpa)
      expect (seed, missed.all(standard => standard is :gpa)) == (seed, has_credits)
      expect (seed, later.standing is :good) == (seed, has_gpa and has_credits)

      if now.standing is not :good and later.standing is :good { recovered += 1 }
      if now.standing is :good and later.standing is not :good { fell_short += 1 }
    }
  }

  expect recovered > 500 and fell_short > 500
}

test "a report gives every credit that's still to earn, and says when they can't all fit" {
  set_time_limit(120s)
  for seed in 0..1000 {
    var rng = random.new(seed)
    policy = draw_policy(edit rng)
    (terms, model) = draw_record(edit rng, seed % 12)
    report = render(policy, assess(policy, Student { id: "s", terms }))

    sums = model.sums(policy)
    unearned = max(policy.program_credits.units - sums.earned, 0)
    outlook = report.cut_text("Credits to go:").1 else panic("every report has this line")
    to_go = outlook.cut(',').0.words().filter_map(word => word.to_float()).sum()
    expect (seed, to_go * 100.0) == (seed, F64(unearned))

    is_impossible = unearned > 0 and shortest_finish(policy, sums) > policy.credit_limit.units
    expect (seed, report.contains("impossible")) == (seed, is_impossible)
  }
}

test "the results asked for are enough, whatever else happens that the report doesn't rule out" {
  set_time_limit(120s)
  var tried = 0
  for seed in 0..1000 {
    var rng = random.new(seed)
    policy = draw_policy(edit rng)
    (terms, model) = draw_record(edit rng, seed % 8)
    now = assess(policy, Student { id: "s", terms })
    gpa = now.next_term.term_gpa else continue
    credits = now.next_term.credits_to_pass else continue

    report = render(policy, now)
    var next = draw_term(edit rng, terms.size, model.rows)
    if report.contains("no late grades") { next.resolved = [] }
    if report.contains("no transfers") { next.transfers = [] }

    for results in terms_around(now.next_term) {
      next.courses = results.courses
      own = own_tally(next)
      if not reaches(own, gpa, 0) or own.earned < credits.units { continue }
      later = assess(policy, Student { id: "s", terms: terms + [next] })
      expect (seed, later.standing) == (seed, :good)
      tried += 1
    }
  }

  expect tried > 500
}

// The term as it would be without one of its Fs, for each of them. A late F becomes a withdrawal.
fn with_one_less_failure(term: Term) -> List<Term> {
  var versions = List<Term>()
  for at, taken in term.courses {
    if taken.grade is not :f { continue }
    versions.push(Term { ..term, courses: term.courses[..at] + term.courses[at + 1..] })
  }

  for at, late in term.resolved {
    if late.grade is not :f { continue }
    var version = term
    version.resolved[at].grade = :withdrawn
    versions.push(version)
  }

  versions
}

test "no F, on time or late, leaves a GPA higher in any term than it would be without it" {
  set_time_limit(120s)
  var tried = 0
  for seed in 0..1000 {
    var rng = random.new(seed)
    policy = draw_policy(edit rng)
    (terms, _) = draw_record(edit rng, 8)
    failed = assess(policy, Student { id: "s", terms })

    for at, term in terms {
      for version in with_one_less_failure(term) {
        var spared = Student { id: "s", terms }
        spared.terms[at] = version
        for number, review in assess(policy, spared).terms {
          expect (failed.terms[number].overall.gpa() else 0) <= (review.overall.gpa() else 0)
        }

        tried += 1
      }
    }
  }

  expect tried > 1000
}

// A record in which one term has extra rows, which may be for courses that it already lists.
fn draw_crowded_record(edit rng: Rng) -> List<Term> {
  var terms = draw_record(edit rng, 6).0
  edit crowded = terms[rng.below(terms.size)]
  for _ in 0..3 {
    grade = if rng.below(2) == 0 { Grade.incomplete } else { draw_final_grade(edit rng) }
    crowded.courses.push(CourseResult {
      course: draw_course(edit rng),
      credits: draw_credits(edit rng),
      grade,
    })
  }

  terms
}

fn assessment_of(policy: Policy, terms: [Term]) -> Assessment? {
  assess(policy, Student { id: "s", terms }) catch _ { return none }
}

test "shuffling each term's courses changes no assessment, nor whether there is one" {
  set_time_limit(120s)
  var assessed = 0
  for seed in 0..3000 {
    var rng = random.new(seed)
    policy = draw_policy(edit rng)
    var terms = draw_crowded_record(edit rng)
    as_listed = assessment_of(policy, terms)
    for edit term in terms { rng.shuffle(edit term.courses) }
    expect (seed, assessment_of(policy, terms)) == (seed, as_listed)
    if as_listed is not none { assessed += 1 }
  }

  expect assessed > 1000
}

test "a record is refused just when a term lists a course twice with credits" {
  set_time_limit(120s)
  var refused = 0
  for seed in 0..1000 {
    var rng = random.new(seed)
    policy = draw_policy(edit rng)
    terms = draw_crowded_record(edit rng)
    is_refused = assessment_of(policy, terms) is none
    expect (seed, is_refused) == (seed, terms.any(term => lists_a_course_twice(term.courses)))
    if is_refused { refused += 1 }
  }

  expect refused > 200
}

test "a first term earns every credit that it transfers, or is refused since two share a course" {
  var refused = 0, several = 0
  for seed in 0..1000 {
    var rng = random.new(seed), term = Term { name: "t" }
    for _ in 0..seed % 7 {
      term.transfers.push(Transfer {
        course: draw_course(edit rng),
        credits: draw_credits(edit rng),
      })
    }

    numbers =
      term.transfers.filter(moved => moved.credits > 0).map(moved => number_of(moved.course))
    earned =
      assessment_of(draw_policy(edit rng), [term]).map(found => found.terms[0].overall.earned)
    if Set.of(numbers).size < numbers.size {
      expect (seed, earned) == (seed, none)
      refused += 1
    } else {
      expect (seed, earned) == (seed, term.transfers.sum(moved => moved.credits))
      if numbers.size > 1 { several += 1 }
    }
  }

  expect refused > 100 and several > 100
}

test "a term's reasons end by saying that its approved appeal changed nothing, just when it did" {
  set_time_limit(120s)
  line = "\n    the approved appeal changed nothing, since this term didn't begin in suspension"
  var used = 0, unused = 0
  for seed in 0..500 {
    var rng = random.new(seed), model = Model {}
    policy = draw_policy(edit rng)
    (terms, _) = draw_record(edit rng, 8)
    report = render(policy, assess(policy, Student { id: "s", terms }))

    // The report's second section has the reasons, and each drawn term's name starts with a t.
    reasons = report.split_text("\n\n").list()[1].split_text("\n  t").list()
    for at, term in terms {
      before = model.standing
      during = model.review(policy, term).during
      lifts_suspension = before is :suspended and during is not :suspended
      gives_plan = term.appeal is some(:approved(some(plan))) and during == :probation(plan)
      is_unused = term.appeal is some(:approved(_)) and not lifts_suspension and not gives_plan
      expect (seed, reasons[at].ends_with(line)) == (seed, is_unused)
      expect (seed, reasons[at].count(line)) == (seed, Int(is_unused))

      if lifts_suspension or gives_plan { used += 1 }
      if is_unused { unused += 1 }
    }
  }

  expect used > 200 and unused > 200
}

fn Model.can_retake(self, course: Int) -> Bool {
  grades = @rows.filter(row => row.course == course and row.credits > 0).map(row => row.grade)
  grades.has(:f) and not grades.has(:incomplete) and not grades.any(grade => passes.has(grade))
}

// A student who, if they've planned a load, retakes most of the courses that they may.
fn draw_student(edit rng: Rng, count: Int) -> (Student, Model) {
  (terms, model) = draw_record(edit rng, count)
  var student = Student { id: "s", terms }
  if rng.below(3) == 0 { return (student, model) }

  var load = Credits.units(1 + rng.below(900))
  for number in 0..9 {
    if not model.can_retake(number) or rng.below(4) == 0 { continue }
    credits = Credits.units(1 + rng.below(500))
    student.next_retakes.push(Retake { course: draw_spelling(edit rng, number), credits })
    load += credits
  }

  student.next_load = Load(load)
  (student, model)
}

test "spaces and invisible characters in any of a record's course names change no assessment" {
  set_time_limit(120s)
  for seed in 0..1000 {
    var rng = random.new(seed)
    policy = draw_policy(edit rng)
    var student = draw_student(edit rng, 8).0
    plain = assess(policy, student)
    for edit term in student.terms {
      for edit row in term.courses { row.course = draw_padding(edit rng, row.course) }
      for edit row in term.transfers { row.course = draw_padding(edit rng, row.course) }
      for edit row in term.resolved { row.course = draw_padding(edit rng, row.course) }
    }

    for edit row in student.next_retakes { row.course = draw_padding(edit rng, row.course) }
    expect (seed, assess(policy, student)) == (seed, plain)
  }
}

// Terms with one grade throughout. The first has the retakes, and the other courses are new.
fn future_terms(student: Student, count: Int, load: Credits, grade: Grade) -> List<Term> {
  List.filled_by(count, at => {
    retakes = student.next_retakes.filter(_ => at == 0)
    rest = load - retakes.sum(retake => retake.credits)
    Term {
      name: "future {at}",
      courses: retakes.map(retake => CourseResult {
        course: retake.course,
        credits: retake.credits,
        grade,
      }) + [CourseResult { course: "new {at}", credits: rest, grade }],
    }
  })
}

test "a retake is allowed just when the model allows it, and changes no review" {
  set_time_limit(120s)
  var allowed = 0
  for seed in 0..500 {
    var rng = random.new(seed)
    policy = draw_policy(edit rng)
    (terms, model) = draw_record(edit rng, 8)
    for number in 0..9 {
      retake = Retake { course: draw_spelling(edit rng, number), credits: 3 }
      student = Student { id: "s", terms, next_load: 3, next_retakes: [retake] }
      assessment = assess(policy, student) catch _ {
        expect (seed, model.can_retake(number)) == (seed, false)
        continue
      }

      expect (seed, model.can_retake(number)) == (seed, true)
      expect (seed, assessment.terms) == (seed, assess(policy, Student { id: "s", terms }).terms)
      allowed += 1
    }
  }

  expect allowed > 200
}

test "with retakes, a term of one grade meets the GPA standard just when the needs say so" {
  set_time_limit(120s)
  var tried = 0
  for seed in 0..2000 {
    var rng = random.new(seed)
    policy = draw_policy(edit rng)
    (student, _) = draw_student(edit rng, seed % 8)
    if student.next_retakes.is_empty() { continue }

    asked = assess(policy, student).next_term
    for at, grade in letters {
      terms = student.terms + future_terms(student, 1, asked.load, grade)
      missed = assess(policy, Student { id: "s", terms }).terms[terms.size - 1].shortfalls
      expect (seed, not missed.has(:gpa))
        == (seed, asked.term_gpa is some(gpa) and letter_values[at] >= gpa.units)
    }

    tried += 1
  }

  expect tried > 300
}

// The record after `count` more terms, each at exactly `gpa` and with `passed` credits passed.
// Their rows are tallied as Fs, so that the rule for repeats decides what they replace.
fn Model.after_plan(
  self,
  policy: Policy,
  student: Student,
  count: Int,
  load: Int,
  gpa: Int,
  passed: Int,
) -> Tally {
  retaken = student.next_retakes.map(retake => Row {
    course: number_of(retake.course),
    credits: retake.credits.units,
    grade: :f,
  })

  new = Row { course: -1, credits: count * load - retaken.sum(row => row.credits), grade: :f }
  var sums = tally(@rows + retaken + [new], policy.repeats)
  sums.points += count * load * gpa
  sums.earned += count * passed
  sums.earnable += count * passed
  sums
}

fn Model.load(self, policy: Policy, student: Student, count: Int) -> Int {
  share = (policy.credit_limit.units - @sums(policy).attempted).floor_div(count)
  student.next_load?.units
    else if 0 < share < policy.usual_load.units { share } else { policy.usual_load.units }
}

// Follows a student with aid and no plan through the proposal, to the term that suspends them.
fn Model.loses_aid_after(
  self,
  policy: Policy,
  student: Student,
  start: Standing,
  proposal: Proposal,
) -> TermCount? {
  if start is :suspended | :probation(some(_)) { return none }

  count = proposal.plan.terms else panic("a proposed plan has a number of terms")
  load = proposal.load.units
  gpa = proposal.plan.min_gpa.units
  passed = proposal.plan.min_credits.units
  own = Tally {
    attempted: load,
    earned: passed,
    earnable: passed,
    graded: load,
    points: gpa * load,
  }

  var standing = start
  for done in 1..=count {
    missed = missed_standards(policy, @after_plan(policy, student, done, load, gpa, passed))
    standing = decide(standing, own, missed, 0).0
    if standing is :suspended { return done }
  }

  none
}

// Searches for each target, where the library works it out.
fn Model.recovery(
  self,
  policy: Policy,
  limits: RecoveryLimits,
  student: Student,
  standing: Standing,
) -> Recovery {
  for count in 1..=limits.max_terms {
    load = @load(policy, student, count)
    gpa = List
      .filled_by(401, units => units)
      .partition_point(
        units => units < policy.min_gpa.units
          or missed_standards(policy, @after_plan(policy, student, count, load, units, load))
            .has(:gpa)
      )
    passed = List
      .filled_by(load + 1, units => units)
      .partition_point(
        units => units * 10_000 / load < policy.min_completion.units
          or not missed_standards(policy, @after_plan(policy, student, count, load, gpa, units))
            .is_empty()
      )
    if gpa > limits.max_gpa.units or passed > load { continue }

    plan = Plan {
      min_gpa: Gpa.units(gpa),
      min_completion: Percent.units(passed * 10_000 / load),
      min_credits: Credits.units(passed),
      terms: count,
    }

    var proposal = Proposal { plan, load: Credits.units(load) }
    proposal.loses_aid_after = @loses_aid_after(policy, student, standing, proposal)
    return :proposed(proposal)
  }

  :no_plan_fits
}

fn draw_limits(edit rng: Rng, min_gpa: Gpa) -> RecoveryLimits {
  RecoveryLimits {
    max_gpa: Gpa.units(min_gpa.units + rng.below(401 - min_gpa.units)),
    max_terms: 1 + rng.below(20),
  }
}

test "the proposals for 3,000 random students agree with the model" {
  set_time_limit(120s)
  var several_terms = 0, with_retakes = 0, unfit = 0
  for seed in 0..3000 {
    var rng = random.new(seed), policy = draw_policy(edit rng)
    (student, model) = draw_student(edit rng, seed % 8)
    without = assess(policy, student)
    limits = draw_limits(edit rng, policy.min_gpa)
    policy.recovery = limits
    if without.standing is :good and missed_standards(policy, model.sums(policy)).is_empty() {
      expect (seed, assess(policy, student)) == (seed, Assessment { ..without, recovery: none })
      continue
    }

    expected = model.recovery(policy, limits, student, without.standing)
    expect (seed, assess(policy, student)) == (seed, Assessment { ..without, recovery: expected })

    if expected is :proposed(proposal) and proposal.plan.terms != 1 { several_terms += 1 }
    if expected is :proposed(_) and not student.next_retakes.is_empty() { with_retakes += 1 }
    if expected is :no_plan_fits { unfit += 1 }
  }

  expect several_terms > 100 and with_retakes > 100 and unfit > 100
}

test "a proposal's targets are enough, whatever else happens that its own lines don't rule out" {
  set_time_limit(120s)
  var tried = 0
  for seed in 0..2000 {
    var rng = random.new(seed), policy = draw_policy(edit rng)
    (student, model) = draw_student(edit rng, seed % 8)
    policy.recovery = draw_limits(edit rng, policy.min_gpa)
    now = assess(policy, student)
    some(:proposed(proposal)) = now.recovery else continue

    count = proposal.plan.terms else panic("a proposed plan has a number of terms")
    enough =
      letter_values.partition_point(value => value == 0 or value < proposal.plan.min_gpa.units)
    var future = future_terms(student, count, proposal.load, letters[enough])
    lines = render(policy, now).cut_text("Shortest recovery plan").1 else panic("it's reported")
    other = draw_term(edit rng, student.terms.size, model.rows)
    if not lines.contains("no late grades") { future[0].resolved = other.resolved }
    if not lines.contains("no transfers") { future[0].transfers = other.transfers }

    later = assess(policy, Student { id: "s", terms: student.terms + future })
    expect (seed, later.standing) == (seed, :good)
    tried += 1
  }

  expect tried > 200
}

test "a report says that just meeting its proposal loses aid exactly when the model loses it" {
  set_time_limit(120s)
  var outcomes = Map<(Standing, Int?), Int>()
  for seed in 0..6000 {
    var rng = random.new(seed), policy = draw_policy(edit rng)
    if seed % 2 == 0 { policy.credit_limit = 180 }
    policy.recovery = draw_limits(edit rng, policy.min_gpa)

    // Only a term off leaves a student short in good standing, or on probation with no plan.
    var (terms, model) = draw_record(edit rng, 1 + seed % 5)
    var off = Term { ..draw_term(edit rng, terms.size, model.rows), courses: [] }
    for edit late in off.resolved { late.grade = pick(edit rng, [late.grade, :f]) }
    model.begin(off)
    var student = Student { id: "s", terms: terms + [off] }
    if seed % 3 > 0 { student.next_load = Load(Credits.units(1 + rng.below(200))) }

    now = assess(policy, student)
    some(:proposed(proposal)) = now.recovery else continue
    expected: Int? = model.loses_aid_after(policy, student, now.standing, proposal)
    notice = render(policy, now).cut_text("Just meeting it loses aid after ").1
    expect (seed, notice?.cut(' ').0.to_int()) == (seed, expected)
    outcomes.increment((now.standing, expected))
  }

  for (standing, terms) in [(Standing.good, 2), (:warning, 1), (:probation(none), 1)] {
    expect outcomes[(standing, terms)] > 10 and outcomes[(standing, none)] > 10
  }
}

fn Model.forecast(self, policy: Policy, student: Student, standing: Standing) -> Forecast? {
  :probation(some(plan)) = standing else return none
  count = try plan.terms
  load = max(@load(policy, student, count), plan.min_credits.units)
  var passed = plan.min_credits.units
  while passed * 10_000 / load < plan.min_completion.units { passed += 1 }

  endings = List.filled_by(
    count,
    at => @after_plan(policy, student, at + 1, load, plan.min_gpa.units, passed),
  )
  last = endings.find_where(each => missed_standards(policy, each).is_empty()) else (count - 1)
  sums = endings[last]
  Forecast {
    load: Credits.units(load),
    terms: last + 1,
    gpa: Gpa.units(sums.points / sums.graded),
    completion: Percent.units(sums.earned * 10_000 / sums.attempted),
    attempted_hundredths: sums.attempted,
    credits_to_go: Credits.units(shortest_finish(policy, sums) - sums.attempted),
    shortfalls: missed_standards(policy, sums),
  }
}

test "the checks of 3,000 random students' approved plans agree with the model" {
  set_time_limit(120s)
  var short = 0, enough = 0
  for seed in 0..3000 {
    var rng = random.new(seed), policy = draw_policy(edit rng)
    if seed % 2 == 0 { policy.credit_limit = 180 }

    // Few drawn records end on a plan, so each gets a term off with one more appeal.
    (drawn, model) = draw_student(edit rng, 3 + seed % 5)
    student = Student {
      ..drawn,
      terms: drawn.terms + [Term { name: "off", appeal: draw_appeal(edit rng) }],
    }

    assessment = assess(policy, student)
    expected = model.forecast(policy, student, assessment.standing)
    expect (seed, assessment.plan_forecast) == (seed, expected)

    ends_short = expected is some(ending) and not ending.shortfalls.is_empty()
    expect (seed, render(policy, assessment).contains("Just meeting")) == (seed, ends_short)
    if ends_short { short += 1 } else if expected is not none { enough += 1 }
  }

  expect short > 100 and enough > 10
}

test "the checks of long plans stop where the model does, which tries every term" {
  set_time_limit(120s)
  var midway = 0, short = 0
  for seed in 0..3000 {
    var rng = random.new(seed), policy = draw_policy(edit rng)
    policy.credit_limit = Credits(30 + rng.below(150))
    plan = Plan {
      min_gpa: Gpa.units(100 + rng.below(301)),
      min_completion: Percent.units(4000 + rng.below(6001)),
      min_credits: draw_credits(edit rng),
      terms: 1 + rng.below(20),
    }

    (drawn, model) = draw_student(edit rng, 3 + seed % 5)
    student = Student {
      ..drawn,
      terms: drawn.terms + [Term { name: "off", appeal: :approved(plan) }],
    }

    assessment = assess(policy, student)
    expected = model.forecast(policy, student, assessment.standing)
    expect (seed, assessment.plan_forecast) == (seed, expected)

    ending = expected else continue
    ends_short = not ending.shortfalls.is_empty()
    expect (seed, render(policy, assessment).contains("Just meeting")) == (seed, ends_short)
    if ends_short { short += 1 }
    if ending.terms > 1 and plan.terms != ending.terms { midway += 1 }
  }

  expect midway > 100 and short > 100
}
