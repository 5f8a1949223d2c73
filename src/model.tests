// A slow model of the library, in whole numbers. It imports only the library's types and calls none
// of its code, so that one slip can't change both.
import ./forecast { Forecast }
import ./grades { Grade }
import ./policy { Policy, RecoveryLimits, Standard }
import ./records { CourseResult, Student, Term }
import ./recovery { Proposal, Recovery }
import ./repeats { RepeatRule }
import ./review { TermReview }
import ./standing { Plan, Reason, Standing, TermCount }
import ./totals { Totals }
import ./units { Credits, Gpa, GradePoints, Percent }

pub data Row { course: Int, credits: Int, grade: Grade }

// Credits are in hundredths, and points in ten-thousandths.
pub data Tally { attempted: Int, earned: Int, earnable: Int, graded: Int, points: Int }

// The letter grades from worst to best, and what each is worth in hundredths.
pub const letters: List<Grade> = [
  :f,
  :d_minus,
  :d,
  :d_plus,
  :c_minus,
  :c,
  :c_plus,
  :b_minus,
  :b,
  :b_plus,
  :a_minus,
  :a,
  :a_plus,
]

pub const letter_values = [0, 70, 100, 130, 170, 200, 230, 270, 300, 330, 370, 400, 400]
const passes: List<Grade> = letters[1..] + [Grade.pass]

fn value_of(grade: Grade) -> Int? { letter_values[try letters.find(grade)] }

// However a drawn course is spelled, its name ends with its one-digit number.
pub fn number_of(course: Str) -> Int {
  course.last_bytes(1).to_int() else panic("every drawn course has a number")
}

// The credits for rows with these grades, where each row adds only what its course still lacks.
fn once(rows: [Row], grades: [Grade]) -> Int {
  var held = Map<Int, Int>()
  for row in rows {
    if grades.has(row.grade) {
      held[row.course] = max(held.get(row.course) else 0, row.credits)
    }
  }

  held.values().sum()
}

// The credits of the row that no other row has replaced.
fn credits_left(rows: [Row], at: Int, value: Int, rule: RepeatRule) -> Int {
  var left = rows[at].credits
  for other, row in rows {
    if row.course != rows[at].course { continue }
    rival = value_of(row.grade) else continue
    if (rule is :latest and other > at) or (rule is :highest and (rival, other) > (value, at)) {
      left = min(left, rows[at].credits - row.credits)
    }
  }

  max(left, 0)
}

fn tally(rows: [Row], rule: RepeatRule) -> Tally {
  var graded = 0, points = 0
  for at, row in rows {
    value = value_of(row.grade) else continue
    credits = credits_left(rows, at, value, rule)
    graded += credits
    points += credits * value
  }

  Tally {
    attempted: rows.sum(row => row.credits),
    earned: once(rows, passes),
    earnable: once(rows, passes + [:incomplete]),
    graded,
    points,
  }
}

pub fn reaches(sums: Tally, gpa: Gpa, completion: Percent) -> Bool {
  (sums.graded == 0 or sums.points / sums.graded >= gpa.units)
    and (sums.attempted == 0 or sums.earned * 10_000 / sums.attempted >= completion.units)
}

pub fn lists_a_course_twice(courses: [CourseResult]) -> Bool {
  numbers = courses.filter(taken => taken.credits > 0).map(taken => number_of(taken.course))
  numbers.any(number => numbers.count(other => other == number) > 1)
}

// The fewest attempted credits that the student could finish with.
pub fn shortest_finish(policy: Policy, sums: Tally) -> Int {
  lost = sums.attempted - sums.earnable
  max(sums.attempted, lost + policy.program_credits.units)
}

pub fn missed_standards(policy: Policy, sums: Tally) -> List<Standard> {
  var missed = List<Standard>()
  if not reaches(sums, policy.min_gpa, 0) { missed.push(:gpa) }
  if not reaches(sums, 0, policy.min_completion) { missed.push(:completion) }
  if shortest_finish(policy, sums) > policy.credit_limit.units { missed.push(:credit_limit) }
  missed
}

fn decide(
  during: Standing,
  own: Tally,
  missed: [Standard],
  late_grades: Int,
) -> (Standing, Reason) {
  if missed.has(:credit_limit) and during is :good | :warning {
    return (:suspended, :cannot_finish)
  }

  if own.attempted == 0 {
    carries_over = late_grades == 0 or missed.size > 0 or during is :good | :suspended
    return if carries_over { (during, :sat_out) } else { (:good, :meets_after_late_grades) }
  }

  if missed.is_empty() { return (:good, :meets_standards) }
  if during is :good { return (:warning, :fell_short) }
  if during is :warning { return (:suspended, :short_after_warning) }
  if during is :suspended { return (:suspended, :still_short) }

  :probation(some(plan)) = during else return (:suspended, :short_after_probation)
  if not reaches(own, plan.min_gpa, plan.min_completion) or own.earned < plan.min_credits.units {
    return (:suspended, :missed_plan)
  }

  terms = plan.terms else return (during, :meets_plan)
  if terms == 1 { return (:suspended, :plan_ended) }
  (:probation(Plan { ..plan, terms: terms - 1 }), :meets_plan)
}

// A plan looks at the term alone, and takes each of its courses as a different one.
pub fn own_tally(term: Term) -> Tally {
  var rows = List<Row>()
  for at, taken in term.courses {
    rows.push(Row { course: at, credits: taken.credits.units, grade: taken.grade })
  }

  tally(rows, :every_attempt)
}

fn Tally.totals(self) -> Totals {
  Totals {
    attempted: Credits.units(@attempted),
    earned: Credits.units(@earned),
    pending: Credits.units(@earnable - @earned),
    graded: Credits.units(@graded),
    points: GradePoints.units(@points),
  }
}

// A student's rows and standing so far.
pub data Model { rows: List<Row> = [], standing: Standing = :good }

fn Model.can_use_approval(self, plan: Plan?) -> Bool {
  @standing is :suspended or (@standing is :probation(_) and plan is not none)
}

pub fn Model.begin(edit self, term: Term) {
  if term.appeal is some(:approved(plan)) and @can_use_approval(plan) {
    @standing = :probation(plan)
  }

  for late in term.resolved {
    var open = List<Int>()
    for at, row in @rows {
      if row.course == number_of(late.course) and row.grade is :incomplete { open.push(at) }
    }

    at = open.min_by(each => (@rows[each].credits == 0, each))
      else panic("only open incompletes are drawn")
    @rows[at].grade = late.grade
  }

  for moved in term.transfers {
    @rows.push(Row { course: number_of(moved.course), credits: moved.credits.units, grade: :pass })
  }

  for taken in term.courses {
    @rows.push(Row {
      course: number_of(taken.course),
      credits: taken.credits.units,
      grade: taken.grade,
    })
  }
}

pub fn Model.sums(self, policy: Policy) -> Tally { tally(@rows, policy.repeats) }

pub fn Model.review(edit self, policy: Policy, term: Term) -> TermReview {
  approval_changed_nothing = term.appeal is some(:approved(plan)) and not @can_use_approval(plan)
  @begin(term)
  during = @standing
  own = own_tally(term)
  shortfalls = missed_standards(policy, @sums(policy))
  (after, reason) = decide(during, own, shortfalls, term.resolved.size)
  @standing = after
  TermReview {
    name: term.name,
    appeal: term.appeal,
    has_late_grades: term.resolved.size > 0,
    during,
    term: own.totals(),
    overall: @sums(policy).totals(),
    shortfalls,
    after,
    reason,
    approval_changed_nothing,
  }
}

pub fn Model.can_retake(self, course: Int) -> Bool {
  grades = @rows.filter(row => row.course == course and row.credits > 0).map(row => row.grade)
  grades.has(:f) and not grades.has(:incomplete) and not grades.any(grade => passes.has(grade))
}

// The record after `count` more terms, each at exactly `gpa` and with `passed` credits passed.
// Their rows are tallied as Fs, so that the rule for repeats decides what they replace.
fn Model.after_plan(
  self,
  policy: Policy,
  student: Student,
  count: Int,
  load: Int,
  gpa: Int,
  passed: Int,
) -> Tally {
  retaken = student.next_retakes.map(retake => Row {
    course: number_of(retake.course),
    credits: retake.credits.units,
    grade: :f,
  })

  new = Row { course: -1, credits: count * load - retaken.sum(row => row.credits), grade: :f }
  var sums = tally(@rows + retaken + [new], policy.repeats)
  sums.points += count * load * gpa
  sums.earned += count * passed
  sums.earnable += count * passed
  sums
}

fn Model.load(self, policy: Policy, student: Student, count: Int) -> Int {
  share = (policy.credit_limit.units - @sums(policy).attempted).floor_div(count)
  student.next_load?.units
    else if 0 < share < policy.usual_load.units { share } else { policy.usual_load.units }
}

// Follows a student with aid and no plan through the proposal, to the term that suspends them.
pub fn Model.loses_aid_after(
  self,
  policy: Policy,
  student: Student,
  start: Standing,
  proposal: Proposal,
) -> TermCount? {
  if start is :suspended | :probation(some(_)) { return none }

  count = proposal.plan.terms else panic("a proposed plan has a number of terms")
  load = proposal.load.units
  gpa = proposal.plan.min_gpa.units
  passed = proposal.plan.min_credits.units
  own = Tally {
    attempted: load,
    earned: passed,
    earnable: passed,
    graded: load,
    points: gpa * load,
  }

  var standing = start
  for done in 1..=count {
    missed = missed_standards(policy, @after_plan(policy, student, done, load, gpa, passed))
    standing = decide(standing, own, missed, 0).0
    if standing is :suspended { return done }
  }

  none
}

// Searches for each target, where the library works it out.
pub fn Model.recovery(
  self,
  policy: Policy,
  limits: RecoveryLimits,
  student: Student,
  standing: Standing,
) -> Recovery {
  for count in 1..=limits.max_terms {
    load = @load(policy, student, count)
    gpa = List
      .filled_by(401, units => units)
      .partition_point(
        units => units < policy.min_gpa.units
          or missed_standards(policy, @after_plan(policy, student, count, load, units, load))
            .has(:gpa)
      )
    passed = List
      .filled_by(load + 1, units => units)
      .partition_point(
        units => units * 10_000 / load < policy.min_completion.units
          or not missed_standards(policy, @after_plan(policy, student, count, load, gpa, units))
            .is_empty()
      )
    if gpa > limits.max_gpa.units or passed > load { continue }

    plan = Plan {
      min_gpa: Gpa.units(gpa),
      min_completion: Percent.units(passed * 10_000 / load),
      min_credits: Credits.units(passed),
      terms: count,
    }

    var proposal = Proposal { plan, load: Credits.units(load) }
    proposal.loses_aid_after = @loses_aid_after(policy, student, standing, proposal)
    return :proposed(proposal)
  }

  :no_plan_fits
}

pub fn Model.forecast(self, policy: Policy, student: Student, standing: Standing) -> Forecast? {
  :probation(some(plan)) = standing else return none
  count = try plan.terms
  load = max(@load(policy, student, count), plan.min_credits.units)
  var passed = plan.min_credits.units
  while passed * 10_000 / load < plan.min_completion.units { passed += 1 }

  endings = List.filled_by(
    count,
    at => @after_plan(policy, student, at + 1, load, plan.min_gpa.units, passed),
  )
  last = endings.find_where(each => missed_standards(policy, each).is_empty()) else (count - 1)
  sums = endings[last]
  Forecast {
    load: Credits.units(load),
    terms: last + 1,
    gpa: Gpa.units(sums.points / sums.graded),
    completion: Percent.units(sums.earned * 10_000 / sums.attempted),
    attempted_hundredths: sums.attempted,
    credits_to_go: Credits.units(shortest_finish(policy, sums) - sums.attempted),
    shortfalls: missed_standards(policy, sums),
  }
}
