// Compares the library with a slow model in whole numbers, which calls none of its code.
import random { Rng }
import ./grades { Grade }
import ./policy { Policy }
import ./progress { assess }
import ./records { CourseResult, Resolution, Student, Term, Transfer }
import ./repeats { RepeatRule }
import ./standing { Appeal, Plan, Reason, Standing }
import ./totals { Totals }
import ./units { Credits, Gpa, GradePoints, Percent }

data Row { course: Text, credits: Int, grade: Grade }

// Credits are in hundredths, and points in ten-thousandths.
data Tally { attempted: Int, earned: Int, earnable: Int, graded: Int, points: Int }

const letters: List<Grade> = [:f, :d, :c, :b, :a]  // Each is worth its position.
const passes: List<Grade> = [:d, :c, :b, :a, :pass]
const final_grades: List<Grade> = [:f, :d, :c, :b, :a, :pass, :no_pass, :withdrawn]

// The credits for rows with these grades, where each row adds only what its course still lacks.
fn once(rows: [Row], grades: [Grade]) -> Int {
  var held = Map<Text, Int>()
  for row in rows {
    if grades.has(row.grade) {
      held[row.course] = max(held.get(row.course) else 0, row.credits)
    }
  }

  held.values().sum()
}

fn is_replaced(rows: [Row], at: Int, value: Int, rule: RepeatRule) -> Bool {
  for other, row in rows {
    if row.course != rows[at].course { continue }
    rival = letters.find(row.grade) else continue
    if rule is :latest and other > at { return true }
    if rule is :highest and (rival, other) > (value, at) { return true }
  }

  false
}

fn tally(rows: [Row], rule: RepeatRule) -> Tally {
  var graded = 0, points = 0
  for at, row in rows {
    value = letters.find(row.grade) else continue
    if is_replaced(rows, at, value, rule) { continue }
    graded += row.credits
    points += row.credits * value * 100
  }

  Tally {
    attempted: rows.sum(row => row.credits),
    earned: once(rows, passes),
    earnable: once(rows, passes + [:incomplete]),
    graded,
    points,
  }
}

fn reaches(sums: Tally, gpa: Gpa, completion: Percent) -> Bool {
  (sums.graded == 0 or sums.points / sums.graded >= gpa.units)
    and (sums.attempted == 0 or sums.earned * 10_000 / sums.attempted >= completion.units)
}

type Model { rows: List<Row> = [], standing: Standing = :good }

fn Model.begin(edit self, term: Term) {
  if term.appeal is some(:approved(plan)) {
    if @standing is :suspended or (@standing is :probation(_) and plan is not none) {
      @standing = :probation(plan)
    }
  }

  for late in term.resolved {
    at = @rows.find_where(row => row.course == late.course and row.grade is :incomplete)
      else panic("only open incompletes are drawn")
    @rows[at].grade = late.grade
  }

  for moved in term.transfers {
    @rows.push(Row { course: moved.course, credits: moved.credits.units, grade: :pass })
  }

  for taken in term.courses {
    @rows.push(Row { course: taken.course, credits: taken.credits.units, grade: taken.grade })
  }
}

fn Model.standing_at_end(self, policy: Policy, term: Term) -> Standing {
  sums = tally(@rows, policy.repeats)
  lost = sums.attempted - sums.earnable
  can_finish = max(sums.attempted, lost + policy.program_credits.units) <= policy.credit_limit.units
  if term.courses.all(taken => taken.credits == 0) {
    return if can_finish or @standing is :probation(_) { @standing } else { :suspended }
  }

  if can_finish and reaches(sums, policy.min_gpa, policy.min_completion) { return :good }
  if can_finish and @standing is :good { return :warning }

  :probation(some(plan)) = @standing else return :suspended
  if not keeps_to(plan, term) { return :suspended }
  terms = plan.terms else return @standing
  if terms > 1 { :probation(Plan { ..plan, terms: terms - 1 }) } else { :suspended }
}

// A plan looks at the term alone, and takes each of its courses as a different one.
fn keeps_to(plan: Plan, term: Term) -> Bool {
  var rows = List<Row>()
  for at, taken in term.courses {
    rows.push(Row { course: "{at}", credits: taken.credits.units, grade: taken.grade })
  }

  sums = tally(rows, :every_attempt)
  reaches(sums, plan.min_gpa, plan.min_completion) and sums.earned >= plan.min_credits.units
}

fn pick<T: Copy + Owned>(edit rng: Rng, choices: [T]) -> T { choices[rng.below(choices.size)] }

// With so few courses, repeats are common.
fn draw_course(edit rng: Rng) -> Text { "c{rng.below(9)}" }
fn draw_credits(edit rng: Rng) -> Credits { Credits.units(pick(edit rng, [0, 150, 300, 300, 400])) }
fn draw_gpa(edit rng: Rng) -> Gpa { Gpa.units(pick(edit rng, [0, 150, 200, 275])) }
fn draw_rate(edit rng: Rng) -> Percent { Percent.units(pick(edit rng, [0, 5000, 6667, 10_000])) }

fn draw_policy(edit rng: Rng) -> Policy {
  Policy {
    min_gpa: draw_gpa(edit rng),
    min_completion: draw_rate(edit rng),
    program_credits: 18,
    credit_limit: Credits(18 + rng.below(40)),
    repeats: pick(edit rng, RepeatRule.all),
  }
}

fn draw_appeal(edit rng: Rng) -> Appeal? {
  match rng.below(6) {
    0 => :denied
    1 => :approved(none)
    2 | 3 => :approved(Plan {
      min_gpa: draw_gpa(edit rng),
      min_completion: draw_rate(edit rng),
      min_credits: draw_credits(edit rng),
      terms: if rng.below(3) == 0 { none } else { 1 + rng.below(3) },
    })
    else => none
  }
}

fn draw_term(edit rng: Rng, number: Int, earlier: [Row]) -> Term {
  var term = Term { name: "t{number}", appeal: draw_appeal(edit rng) }
  for row in earlier {
    if row.grade is :incomplete and rng.below(2) == 0 {
      term.resolved.push(Resolution { course: row.course, grade: pick(edit rng, final_grades) })
    }
  }

  if rng.below(4) == 0 {
    term.transfers.push(Transfer { course: draw_course(edit rng), credits: draw_credits(edit rng) })
  }

  for _ in 0..rng.below(4) {
    grade = pick(edit rng, final_grades + [:incomplete])
    term.courses.push(CourseResult {
      course: draw_course(edit rng),
      credits: draw_credits(edit rng),
      grade,
    })
  }

  term
}

test "every term of 3,000 random students agrees with the model" {
  var reasons_seen = List<Reason>()
  for seed in 0..3000 {
    var rng = random.new(seed), model = Model {}, terms = List<Term>()
    policy = draw_policy(edit rng)
    for number in 0..10 {
      term = draw_term(edit rng, number, model.rows)
      terms.push(term)
      review = assess(policy, Student { id: "s", terms }).terms[number]
      _ = reasons_seen.push_unique(review.reason)

      model.begin(term)
      expect (seed, review.during) == (seed, model.standing)

      sums = tally(model.rows, policy.repeats)
      expected = Totals {
        attempted: Credits.units(sums.attempted),
        earned: Credits.units(sums.earned),
        pending: Credits.units(sums.earnable - sums.earned),
        graded: Credits.units(sums.graded),
        points: GradePoints.units(sums.points),
      }

      expect (seed, review.overall) == (seed, expected)

      model.standing = model.standing_at_end(policy, term)
      expect (seed, review.after) == (seed, model.standing)
    }
  }

  expect reasons_seen.size == Reason.all.size
}
