import ./grades { Grade }
import ./names { Name }
import ./progress { assess }
import ./records { Student, Term }
import ./samples {
  back_on, modest_plan, on_long_plan, recovering, report_for, report_on, resolving, retaking,
  short_program, suspended, term_of, term_with, usual, warned,
}

const plan = Plan { min_gpa: 2.5, min_completion: 75, min_credits: 6, terms: 3 }

// Two failed terms, and then `third` under the plan.
fn on_plan(approved: Plan, third: Term) -> List<Term> {
  [
    term_of("1", [("A", :withdrawn)]),
    term_of("2", [("B", :f)]),
    Term { ..third, appeal: :approved(approved) },
  ]
}

test "the report gives the standing, the reasons and the results needed" {
  expect report_on(on_plan(plan, term_of("3", [("A", :b), ("B", :c)]))) == """
    ann: probation, eligible for aid next term
      Term  Appeal    Aid  Attempted  Earned   GPA  Completion  Ended in
      1     -         yes          3       0     -          0%  warning
      2     -         yes          6       0  0.00          0%  suspension
      3     approved  yes         12       6  2.50         50%  probation

      1: fell short of the standards
        completion 0% is below 67%
      2: still short after a term on warning
        GPA 0.00 is below 2.00
        completion 0% is below 67%
      3: met the plan, though still short of the standards
        completion 50% is below 67%

      Credits to go: 114, with 54 to spare under the limit of 180
      To meet the plan in each of the next 2 terms:
        Term GPA: at least 2.50
        Term completion: at least 75%
        Credits to pass: at least 6
        Just meeting the plan, on 12 credits a term, ends short of the standards:
          completion 66.66% is below 67%
      To meet the standards next term, on a load of 12 new credits, all with letter grades:
        Term GPA: at least 1.75
        Credits to pass: at least 10.08
        These assume no late grades and no transfers

    """
}

test "a missed plan's targets are given with the term's own figures" {
  lines = report_on(on_plan(plan, term_of("3", [("C", :c), ("D", :withdrawn)]))).lines()
  expect lines[0] == "ann: suspension, not eligible for aid next term"
  expect lines[11..15] == [
    "  3: missed the plan",
    "    term GPA 2.00 is below 2.50",
    "    term completion 50% is below 75%",
    "    passed 3 of the plan's 6 credits",
  ]
}

test "a student is told when the plan is about to end" {
  report = report_on(on_plan(Plan { ..plan, terms: 2 }, term_of("3", [("A", :b), ("B", :c)])))
  expect report.contains("in its last term, after which aid depends on the standards")
}

test "the report says when finishing is impossible" {
  report = report_on([term_of("1", [("A", :f)])], Policy { ..usual, credit_limit: 122 })
  expect report.contains("finishing takes at least 123 attempted credits, and the limit is 122")
  expect report.contains("finishing within the limit of 122 is impossible")
  expect report.contains("Credits to pass: out of reach on this load")
}

test "a student with no credits to spare isn't yet told that finishing is impossible" {
  terms = [term_of("1", [("A", :f)])]
  report = report_on(terms, Policy { ..usual, credit_limit: 123 })
  expect report.contains("Credits to go: 120, with 0 to spare under the limit of 123")
  expect not report.contains("finishing")
  expect report_on(terms, Policy { ..usual, credit_limit: 122.99 }).contains("is impossible")
}

test "each appeal, standing and reason on a long way back is named" {
  report = report_on([
    term_of("1", [("A", :f)]),
    term_of("2", [("B", :d)]),
    Term { ..term_of("3", [("C", :d)]), appeal: :denied },
    Term { ..term_of("4", [("D", :d)]), appeal: :approved(none) },
    Term { ..term_of("5", [("E", :b), ("F", :c)]), appeal: :approved(Plan { ..plan, terms: 1 }) },
    term_of("6", [("A", :a)]),
  ])

  // The lines that are indented further give the figures, which other tests cover.
  expect report.lines().filter(line => not line.starts_with("    "))[..15] == [
    "ann: good standing, eligible for aid next term",
    "  Term  Appeal    Aid  Attempted  Earned   GPA  Completion  Ended in",
    "  1     -         yes          3       0  0.00          0%  warning",
    "  2     -         yes          6       3  0.50         50%  suspension",
    "  3     denied    no           9       6  0.66      66.66%  suspension",
    "  4     approved  yes         12       9  0.75         75%  suspension",
    "  5     approved  yes         18      15  1.33      83.33%  suspension",
    "  6     -         no          21      18  2.00      85.71%  good standing",
    "",
    "  1: fell short of the standards",
    "  2: still short after a term on warning",
    "  3: still short while suspended",
    "  4: still short after a term on probation with no plan",
    "  5: met the plan, but it ended short of the standards",
    "  6: met the standards",
  ]
}

test "a plan with no end and no credits to pass mentions neither" {
  endless = Plan { min_gpa: 2.5, min_completion: 75 }
  expect report_on(on_plan(endless, Term { name: "3" })).contains(
    "  To meet the plan next term:\n"
      + "    Term GPA: at least 2.50\n"
      + "    Term completion: at least 75%\n"
      + "  To meet the standards"
  )
}

test "a student who earned every credit and went on past the limit isn't told they can't finish" {
  terms = [term_of("1", [("A", :a)]), term_of("2", [("B", :a)])]
  report = report_on(terms, Policy { ..usual, program_credits: 3, credit_limit: 5 })
  expect report.contains("6 credits were attempted, and the limit is 5")
  expect report.contains("Credits to go: 0, but the limit of 5 has been exceeded")
  expect not report.contains("finish")
}

test "a student whose last credits are incomplete isn't reported as having finished" {
  terms = [term_of("1", [("A", :a), ("B", :withdrawn), ("C", :incomplete)])]
  short = Policy { ..usual, program_credits: 6 }
  expect report_on(terms, Policy { ..short, credit_limit: 8 })
    .contains("finishing within the limit of 8 is impossible")
  expect report_on(terms, Policy { ..short, credit_limit: 9 })
    .contains("Credits to go: 0 new and 3 incomplete, with 0 to spare under the limit of 9")
}

test "a name can't forge a line of the report" {
  student = Student { id: "ann\nbo", terms: [Term { name: "1\nbo" }] }
  expect not report_for(student).lines().any(line => line.trim().starts_with("bo"))
}

test "the report asks for letter grades, since its figures aren't enough without them" {
  first = term_of("1", [("A", :d), ("B", :d), ("C", :d), ("D", :d)])
  expect report_on([first]).lines().last_items(4) == [
    "  To meet the standards next term, on a load of 12 new credits, all with letter grades:",
    "    Term GPA: at least 3.00",
    "    Credits to pass: at least 4.08",
    "    These assume no late grades and no transfers",
  ]

  fourth: Grade = each(:b, :withdrawn, :pass, :no_pass, :incomplete)
  second = term_of("2", [("E", :b), ("F", :b), ("G", :b), ("H", fourth)])
  standing = assess(usual, Student { id: "ann", terms: [first, second] }).standing
  expect standing == if fourth is :b { Standing.good } else { :suspended }
}

test "the report rules out a late grade, since its figures aren't enough after one" {
  first = term_of("1", [("A", :c), ("B", :incomplete)])
  second = term_of("2", [("C", :c), ("D", :c), ("E", :c), ("F", :c)])
  lapsed = Term { ..resolving("2", "B", :f), courses: second.courses }
  expect report_on([first, second]).starts_with("ann: good standing")
  expect report_on([first, lapsed]).starts_with("ann: suspension")

  expect report_on([first]).contains("Term GPA: at least 2.00")
  expect report_on([first]).contains("no late grades")
}

const changed_nothing =
  "    the approved appeal changed nothing, since this term didn't begin in suspension\n"

fn failed_year() -> List<Term> {
  [
    term_of("Fall", [("ART", :f)]),
    term_of("Spring", [("BIO", :f)]),
    term_of("Summer", [("CHEM", :a)]),
  ]
}

test "an appeal that's entered a term too early is reported as having changed nothing" {
  var terms = failed_year()
  terms[1].appeal = :approved(none)
  reviews = assess(usual, Student { id: "ann", terms }).terms
  expect reviews.map(review => review.after) == [:warning, :suspended, :suspended]
  expect not reviews[2].during.has_aid()

  report = report_on(terms)
  expect report.count(changed_nothing) == 1
  expect report.contains("    completion 0% is below 67%\n{changed_nothing}  Summer: ")
}

test "an appeal that lifts a suspension, or is denied, isn't said to have changed nothing" {
  var on_time = failed_year(), denied = failed_year()
  on_time[2].appeal = :approved(none)
  denied[1].appeal = :denied
  expect assess(usual, Student { id: "ann", terms: on_time }).terms[2].during.has_aid()
  expect not report_on(on_time).contains(changed_nothing)
  expect not report_on(denied).contains(changed_nothing)
}

test "on probation, an approved appeal changes nothing unless it has a plan, even the same one" {
  first = Plan { min_gpa: 2, min_completion: 100 }
  second: Plan? = each(none, first, Plan { ..first, min_gpa: 3 })
  var terms = failed_year() + [term_of("Winter", [("DANCE", :a)])]
  terms[2].appeal = :approved(first)
  terms[3].appeal = :approved(second)

  assessment = assess(usual, Student { id: "ann", terms })
  expect assessment.standing == :probation(second else first)
  expect assessment.terms.map(review => review.approval_changed_nothing)
    == [false, false, false, second is none]

  report = render(usual, assessment)
  expect report.count(changed_nothing) == Int(second is none)
  expect report.contains("{changed_nothing}\n  Credits to go") == (second is none)
}

test "the needs' heading says how much of the load is retaken" {
  expect report_for(retaking(warned, [("ART", 3), ("BIO", 3)])).lines().last_items(4) == [
    "  To meet the standards next term, on a load of 6 credits, 6 of them retaken, "
      + "all with letter grades:",
    "    Term GPA: at least 2.00",
    "    Credits to pass: at least 5.07",
    "    These assume no late grades and no transfers",
  ]
  expect report_for(retaking(warned, [("ART", 1.5)])).contains("6 credits, 1.5 of them retaken,")
}

test "a recovery plan, or the lack of one, ends a report that's otherwise the same" {
  plain = report_for(suspended)
  expect plain.ends_with("    These assume no late grades and no transfers\n")
  expect report_for(suspended, recovering())
    == plain
      + "  Shortest recovery plan: 3 terms of 12 credits, all with letter grades\n"
      + "    Term GPA: at least 3.00\n"
      + "    Term completion: at least 95%\n"
      + "    Credits to pass: at least 11.4\n"
      + "    These assume no late grades and no transfers\n"
  expect report_for(suspended, recovering(max_terms: 2))
    == plain + "  No recovery plan fits the policy on this load\n"
}

test "a proposal rules out a late grade, since beating it isn't enough after one" {
  terms = [
    term_with("Fall", [("ART", 9, :d), ("BIO", 3, :incomplete)]),
    term_with("Spring", [("CHEM", 12, :c)]),
  ]
  autumn = resolving("Autumn", "BIO", :f, taking: [("ENG", 12, :b)])
  later = assess(recovering(), Student { id: "ann", terms: terms + [autumn] })
  expect (later.standing, later.terms[2].overall.gpa()) == (:suspended, 1.91)

  expect report_on(terms, recovering()).lines().last_items(6) == [
    "    These assume no late grades and no transfers",
    "  Shortest recovery plan: 1 term of 12 credits, all with letter grades",
    "    Term GPA: at least 2.75",
    "    Term completion: at least 67%",
    "    Credits to pass: at least 8.04",
    "    These assume no late grades and no transfers",
  ]
}

test "nothing follows the line that says no plan fits" {
  terms = List.filled_by(5, at => term_with(Name("{at}"), [(Name("C{at}"), 12, :d)]))
  expect report_on(terms, recovering())
    .ends_with("  No recovery plan fits the policy on this load\n")
}

// The report from its proposal's number of terms on.
fn proposal_for(student: Student, policy: Policy = recovering()) -> Text {
  report_for(student, policy).cut_text("Shortest recovery plan: ").1 else panic("a plan fits")
}

const assumes = "    These assume no late grades and no transfers\n"

fn loses_aid(length: Str) -> Text {
  "{assumes}    Just meeting it loses aid after {length}, unless an appeal is then approved\n"
}

test "a student on warning is told if their proposal outlasts their aid" {
  policy = Policy { ..recovering(), min_completion: 60 }
  failed = Student { id: "ann", terms: [term_with("Fall", [("ART", 12, :f)])] }
  expect proposal_for(failed, policy) == """
    2 terms of 12 credits, all with letter grades
        Term GPA: at least 3.00
        Term completion: at least 90%
        Credits to pass: at least 10.8
        These assume no late grades and no transfers
        Just meeting it loses aid after 1 term, unless an appeal is then approved

    """

  halfway = failed.terms + [term_with("Spring", [("BIO", 12, :b)])]
  expect report_on(halfway, policy).starts_with("ann: suspension")

  short = proposal_for(Student { id: "ann", terms: [term_with("Fall", [("ART", 12, :d)])] }, policy)
  expect short.starts_with("1 term ") and short.contains("GPA: at least 3.00")
  expect short.ends_with(assumes)
}

test "a student in good standing is told if their proposal takes more than two terms" {
  terms = [
    term_with("Fall", [("ART", 12, :c), ("BIO", 4, :incomplete)]),
    resolving("Summer", "BIO", :f),
  ]
  now = assess(usual, Student { id: "ann", terms })
  expect (now.standing, now.terms[1].overall.gpa()) == (:good, 1.5)

  long = proposal_for(Student { id: "ann", terms, next_load: 3 })
  expect long.starts_with("3 terms ") and long.contains("GPA: at least 2.89")
  expect long.ends_with(loses_aid("2 terms"))

  short = proposal_for(Student { id: "ann", terms, next_load: 4 })
  expect short.starts_with("2 terms ") and short.contains("GPA: at least 3.00")
  expect short.ends_with(assumes)
}

test "after a suspension, a proposal says that it loses aid only on probation with no plan" {
  appeal: Appeal? = each(none, :approved(none), :approved(Plan { min_gpa: 3, min_completion: 100 }))
  var terms: List<Term> = [
    term_with("Fall", [("ART", 12, :f)]),
    term_with("Spring", [("BIO", 12, :c)]),
  ]
  if appeal is not none { terms.push(Term { name: "Summer", appeal }) }

  proposal = proposal_for(Student { id: "ann", terms })
  expect proposal.starts_with("2 terms ") and proposal.contains("GPA: at least 3.00")
  expect proposal.ends_with(if appeal == :approved(none) { loses_aid("1 term") } else { assumes })
}

test "a recovery plan of one term says so" {
  expect report_for(retaking(warned, [("ART", 3), ("BIO", 3)]), recovering())
    .contains("  Shortest recovery plan: 1 term of 6 credits, all with letter grades\n")
}

test "a student who meets the standards is told nothing of a recovery plan" {
  terms = [term_with("Fall", [("ART", 6, :a), ("BIO", 6, :a)])]
  expect report_on(terms, recovering()) == report_on(terms)
}

test "a plan that would end short says so after its targets" {
  expect report_for(back_on(modest_plan), recovering()).cut_text("limit of 180\n").1 == """
      To meet the plan in each of the next 2 terms:
        Term GPA: at least 2.50
        Term completion: at least 75%
        Just meeting the plan, on 12 credits a term, ends short of the standards:
          GPA 1.80 is below 2.00
          completion 60% is below 67%
      To meet the standards next term, on a load of 12 new credits, all with letter grades:
        Term GPA: at least 4.00
        Credits to pass: out of reach on this load
        These assume no late grades and no transfers
      Shortest recovery plan: 2 terms of 12 credits, all with letter grades
        Term GPA: at least 3.00
        Term completion: at least 92.5%
        Credits to pass: at least 11.1
        These assume no late grades and no transfers

    """
}

test "a plan that's enough, or has no end, isn't said to end short" {
  approved = each(
    Plan { min_gpa: 3, min_completion: 95, min_credits: 11.4, terms: 3 },
    Plan { ..modest_plan, terms: none },
  )
  report = report_for(back_on(approved), recovering())
  expect report.contains("To meet the plan") and not report.contains("Just meeting the plan")
}

test "a long plan is said to end short only if none of its terms would restore good standing" {
  restoring = report_for(on_long_plan(2.5), short_program)
  expect restoring.contains("To meet the plan") and not restoring.contains("Just meeting the plan")
  expect report_for(on_long_plan(2), short_program).contains(
    "    Just meeting the plan, on 12 credits a term, ends short of the standards:\n"
      + "      GPA 1.88 is below 2.00\n"
      + "      54 credits were attempted, and the limit is 45\n"
  )
}

test "a plan that would break the credit limit says so" {
  expect report_for(back_on(Plan { ..modest_plan, min_credits: 11.48 }), Policy {
    ..usual,
    credit_limit: 139,
  }).contains("\n      finishing takes at least 139.04 attempted credits, and the limit is 139\n")
}

test "the longest plan on the largest load is reported exactly" {
  student = Student { ..back_on(Plan { ..modest_plan, terms: Int.max_value() }), next_load: 10_000 }
  expect report_for(student).contains(
    "ends short of the standards:\n"
      + "      92233720368547758060036 credits were attempted, and the limit is 180\n"
  )
}

test "no credits to pass are left out of an approved plan's targets, but not of a proposal's" {
  terms = [
    term_with("Fall", [("ART", 12, :d)]),
    term_with("Spring", [("BIO", 12, :d)]),
    Term { name: "Summer", appeal: :approved(Plan { min_gpa: 3, min_completion: 0 }) },
  ]
  report = report_on(terms, Policy { ..recovering(), min_completion: 0 })
  targets = "    Term GPA: at least 3.00\n    Term completion: at least 0%\n"
  expect report.contains("  To meet the plan next term:\n{targets}  To meet the standards")
  expect report.contains(
    "  Shortest recovery plan: 2 terms of 12 credits, all with letter grades\n"
      + "{targets}    Credits to pass: at least 0\n"
  )
}
