// Follows late grades in a term off from the record to the report.
import ./grades { Grade }
import ./progress { Assessment, assess }
import ./records { Student, Term }
import ./samples { recovering, report_on, resolving, term_with, transfers_of }
import ./standing { Appeal, Plan, Reason, Standing }
import ./units { Gpa, Percent }

const spring = term_with("Spring", [("ART", 6, :b), ("BIO", 6, :incomplete)])

fn assessment_of(terms: [Term]) -> Assessment { assess(recovering(), Student { id: "ann", terms }) }

// The last term's standing, reason, GPA and completion.
fn ending(terms: [Term]) -> (Standing, Reason, Gpa?, Percent?) {
  last = assessment_of(terms).terms[terms.size - 1]
  (last.after, last.reason, last.overall.gpa(), last.overall.completion())
}

test "an incomplete that's finished over the summer ends a warning, from that term on" {
  terms = [spring, resolving("Summer", "BIO", :c)]
  expect ending(terms) == (:good, :meets_after_late_grades, 2.5, 100)
  expect report_on(terms, recovering()) == """
    ann: good standing, eligible for aid next term
      Term    Appeal  Aid  Attempted  Earned   GPA  Completion  Ended in
      Spring  -       yes         12       6  3.00         50%  warning
      Summer  -       yes         12      12  2.50        100%  good standing

      Spring: fell short of the standards
        completion 50% is below 67%
      Summer: met the standards after late grades

      Credits to go: 108, with 60 to spare under the limit of 180
      To meet the standards next term, on a load of 12 new credits, all with letter grades:
        Term GPA: at least 1.50
        Credits to pass: at least 4.08
        These assume no late grades and no transfers

    """
}

test "a poor autumn after that brings a warning, and not a suspension" {
  terms = [spring, resolving("Summer", "BIO", :c), term_with("Fall", [("CHEM", 12, :f)])]
  expect ending(terms) == (:warning, :fell_short, 1.25, 50)
  expect report_on(terms, recovering()).starts_with("ann: warning, eligible for aid next term\n")
}

test "a late grade that just reaches the minimum GPA is enough, and a lower one isn't" {
  first = term_with("Spring", [("ART", 6, :c), ("BIO", 6, :incomplete)])
  expect ending([first, resolving("Summer", "BIO", :c)])
    == (:good, :meets_after_late_grades, 2, 100)
  expect ending([first, resolving("Summer", "BIO", :c_minus)]) == (:warning, :sat_out, 1.85, 100)
}

test "a transfer in a term off restores good standing only with a late grade, even a W" {
  moved = Term { name: "Summer", transfers: transfers_of([("HIS", 9)]) }
  both = Term { ..resolving("Summer", "BIO", :withdrawn), transfers: moved.transfers }
  expect ending([spring, moved]) == (:warning, :sat_out, 3, 71.42)
  expect ending([spring, both]) == (:good, :meets_after_late_grades, 3, 71.42)
}

test "a late grade with no credits will do, but only in the term that posts it" {
  first = term_with("Spring", [("ART", 6, :b), ("BIO", 6, :withdrawn), ("LAB", 0, :incomplete)])
  moved = Term { name: "Away", transfers: transfers_of([("HIS", 9)]) }
  late = resolving("Late", "LAB", each(Grade.pass, Grade.f))
  expect ending([first, moved, late]) == (:good, :meets_after_late_grades, 3, 71.42)
  expect ending([first, late, moved]) == (:warning, :sat_out, 3, 71.42)
}

test "a late grade that restores good standing ends a plan" {
  plan = Plan { min_gpa: 2.5, min_completion: 50, terms: 3 }
  autumn = term_with("Autumn", [("CHEM", 6, :a), ("ENG", 6, :incomplete)])
  terms = [
    term_with("Fall", [("ART", 6, :f)]),
    term_with("Spring", [("BIO", 6, :c)]),
    Term { ..autumn, appeal: :approved(plan) },
    resolving("Winter", "ENG", :b),
  ]
  expect assessment_of(terms).terms[2].after == :probation(Plan { ..plan, terms: 2 })
  expect ending(terms) == (:good, :meets_after_late_grades, 2.25, 75)
  expect assessment_of(terms).plan_forecast is none
  expect not report_on(terms, recovering()).contains("To meet the plan")
}

test "a student who's already in good standing just sits out" {
  first = term_with("Spring", [("ART", 9, :a), ("BIO", 3, :incomplete)])
  expect ending([first, resolving("Summer", "BIO", :b)]) == (:good, :sat_out, 3.75, 100)
}

test "a term of study with a late grade just meets the standards" {
  summer = resolving("Summer", "BIO", :c, taking: [("CHEM", 3, :b)])
  expect ending([spring, summer]) == (:good, :meets_standards, 2.6, 100)
}

test "a late grade in a term off restores a suspended student only with an approved appeal" {
  summer = term_with("Summer", [("CHEM", 3, :b)])
  fall = resolving("Fall", "BIO", :c)
  appeal: Appeal? = each(none, :denied)
  expect ending([spring, summer, Term { ..fall, appeal }]) == (:suspended, :sat_out, 2.6, 100)
  expect ending([spring, summer, Term { ..fall, appeal: :approved(none) }])
    == (:good, :meets_after_late_grades, 2.6, 100)
}
