import ./grades { Grade }
import ./names { Name }
import ./records { Resolution }
import ./repeats { RepeatRule }
import ./samples { recovering, resolving, term_of, term_with, transfers_of, usual }
import ./standing { Plan, Reason, Standing }
import ./term_rows { ListedTwice, NothingToResolve, TransferredTwice }
import ./totals { Totals }
import ./units { Credits }

fn reasons(terms: [Term], policy: Policy = usual) -> List<Reason> {
  replay(policy, terms).reviews.map(reviewed => reviewed.reason)
}

fn into_suspension() -> List<Term> {
  [term_of("1", [("A", :incomplete)]), term_of("2", [("B", :d)])]
}

test "a student who recovers can be warned again" {
  terms = [term_of("1", [("A", :d)]), term_of("2", [("A", :c)]), term_of("3", [("B", :withdrawn)])]
  expect reasons(terms, Policy { ..usual, min_completion: 50 })
    == [:fell_short, :meets_standards, :fell_short]
}

test "a term off doesn't bring a second warning" {
  expect reasons([term_of("1", [("A", :f)]), Term { name: "2" }, term_of("3", [("B", :f)])])
    == [:fell_short, :sat_out, :short_after_warning]
}

test "late grades, transfers and a course with no credits don't clear a suspension" {
  away = Term {
    ..resolving("3", "A", :a, taking: [("LAB", 0, :pass)]),
    transfers: transfers_of([("T", 30)]),
  }

  reviews = replay(usual, into_suspension() + [away, term_of("4", [("C", :c)])]).reviews
  expect reviews[2].overall == Totals { attempted: 36, earned: 36, graded: 6, points: 15 }
  expect reviews[2].shortfalls == [] and reviews[2].after == :suspended

  // A term at the student's own expense does.
  expect not reviews[3].during.has_aid() and reviews[3].after == :good
}

test "a passed repeat counts for the plan, though it earns nothing more" {
  plan = Plan { min_gpa: 3, min_completion: 100, min_credits: 3 }
  retake = Term { ..term_of("3", [("B", :b)]), appeal: :approved(plan) }
  reviews = replay(usual, into_suspension() + [retake]).reviews
  expect reviews[2].during == :probation(plan) and reviews[2].after == :probation(plan)
  expect reviews[2].overall.earned == 3
}

test "an appeal that's approved in a term off waits for the student's return" {
  terms = [Term { name: "3", appeal: :approved(none) }, term_of("4", [("C", :f)])]
  expect reasons(into_suspension() + terms)[2..] == [:sat_out, :short_after_probation]
}

test "an incomplete that becomes an F can make finishing impossible" {
  tight = Policy { min_gpa: 0, min_completion: 0, program_credits: 6, credit_limit: 8 }
  lapsed = resolving("2", "A", :f)
  expect reasons([term_of("1", [("A", :incomplete)]), lapsed], tight)
    == [:meets_standards, :cannot_finish]
}

test "a late grade needs an incomplete from an earlier term" {
  term = resolving("1", "A", :b, taking: [("A", 3, :incomplete)])
  expect replay(usual, [term]) fails NothingToResolve { term: "1", course: "A" }
}

test "a graded lab with no credits doesn't take its course out of the GPA" {
  term = term_with("1", [("CHEM 101", 4, :d), ("CHEM 101", 0, :d)])
  reviews =
    replay(Policy { ..usual, repeats: each(:latest, :highest, :every_attempt) }, [term]).reviews
  expect (reviews[0].overall.gpa(), reviews[0].after) == (1, :warning)
}

test "failing a small repeat of a failed course doesn't restore good standing" {
  repeats = each(RepeatRule.all)
  reviews = replay(Policy { ..usual, repeats }, [
    term_with("Fall", [("ENG", 6, :c_plus), ("HIS", 6, :c_plus), ("MATH", 4, :f)]),
    term_with("Spring", [("MATH", 1, :f)]),
  ]).reviews
  expect (reviews[0].overall.gpa(), reviews[0].after) == (1.72, :warning)

  spring = reviews[1]
  expect (spring.after, spring.overall.attempted, spring.overall.earned) == (:suspended, 17, 12)
  expect spring.overall.gpa() == if repeats is :every_attempt { 1.62 } else { 1.72 }
}

test "a repeat replaces only as many credits as it has" {
  repeats: RepeatRule = each(:latest, :highest)
  reviews = replay(Policy { ..usual, repeats }, [
    term_with("1", [("MATH", 4, :d)]),
    term_with("2", [("MATH", 3, :a)]),
    term_with("3", [("MATH", 1, :c)]),
  ]).reviews
  expect reviews[0].overall.gpa() == 1 and reviews[1].overall.gpa() == 3.25
  expect reviews[2].overall.gpa() == if repeats is :latest { 2.75 } else { 3.25 }
  expect reviews[2].overall.attempted == 8 and reviews[2].overall.earned == 4
}

test "a larger repeat with a lower grade counts at least for its extra credits" {
  terms = [term_with("1", [("MATH", 3, :b)]), term_with("2", [("MATH", 4, :d)])]
  expect replay(usual, terms).reviews[1].overall.gpa() == 1
  expect replay(Policy { ..usual, repeats: :highest }, terms).reviews[1].overall.gpa() == 2.5
}

test "a late grade goes to the course and then to its lab, whichever is listed first" {
  var fall = term_with("Fall", [("CHEM", 0, :incomplete), ("CHEM", 4, :incomplete)])
  if each(false, true) { fall.courses.reverse() }
  reviews = replay(usual, [
    fall,
    resolving("Spring", "CHEM", :b, taking: [("ENG", 3, :c)]),
    resolving("Summer", "CHEM", :pass),
  ]).reviews

  spring = reviews[1]
  expect (spring.after, spring.overall.attempted, spring.overall.earned) == (:good, 7, 7)
  expect spring.overall.gpa() == 2.57
  expect (reviews[2].after, reviews[2].overall) == (:good, spring.overall)
}

test "two rows with credits for one course are refused, whatever their grades" {
  term =
    term_with("Fall", [("MATH 1", 3, :f), ("ENG", 6, :c), ("math\u{200b}1", 0.01, each(Grade.all))])
  expect replay(Policy { ..usual, repeats: each(RepeatRule.all) }, [term]) fails ListedTwice {
    term: "Fall",
    course: "math\u{200b}1",
  }
}

test "a transfer and a row with no credits may share a course's name" {
  fall = Term {
    ..term_with("Fall", [("MATH", 3, :b), ("MATH", 0, :pass)]),
    transfers: transfers_of([("MATH", 3)]),
  }

  reviews = replay(usual, [fall]).reviews
  overall = reviews[0].overall
  expect (reviews[0].after, overall.attempted, overall.earned, overall.gpa()) == (:warning, 6, 3, 3)
}

test "a term's transfers with credits need different names" {
  var fall = term_of("Fall", [("ART", :a)])
  fall.transfers = transfers_of([("ELECTIVE", 3), ("HIS", 3), ("elective ", 0.01)])
  expect replay(usual, [fall]) fails TransferredTwice { term: "Fall", course: "elective " }

  fall.transfers = transfers_of([("ELECTIVE 1", 3), ("ELECTIVE 2", 3), ("ELECTIVE 3", 3)])
  reviews = replay(usual, [fall]).reviews
  overall = reviews[0].overall
  expect (reviews[0].after, overall.earned, overall.attempted) == (:good, 12, 12)
}

test "a transfer may share its name with one that has no credits, or is in another term" {
  fall = Term {
    ..term_of("Fall", [("ART", :a)]),
    transfers: transfers_of([("ART", 3), ("HIS", 6), ("HIS", 0)]),
  }

  spring = Term { name: "Spring", transfers: transfers_of([("HIS", 6)]) }
  reviews = replay(usual, [fall, spring]).reviews
  expect (reviews[0].overall.earned, reviews[0].overall.attempted) == (9, 12)
  expect (reviews[1].overall.earned, reviews[1].overall.attempted) == (9, 18)
}

test "a term of withdrawals restores a suspended student who then meets every standard" {
  back = resolving("3", "A", :a, taking: [("C", 1, :withdrawn)])
  reviews = replay(usual, into_suspension() + [back]).reviews
  expect (reviews[2].during, reviews[2].after) == (:suspended, :good)
}

test "a return to good standing ends a plan" {
  plan = Plan { min_gpa: 0, min_completion: 0 }
  terms = [
    Term { ..term_with("3", [("C", 6, :b)]), appeal: :approved(plan) },
    term_of("4", [("D", :f)]),
    term_of("5", [("E", :f)]),
  ]
  expect reasons(into_suspension() + terms)[2..]
    == [:meets_standards, :fell_short, :short_after_warning]
}

test "late grades are posted in the order listed" {
  (first, second) = each((Grade.a, Grade.f), (Grade.f, Grade.a))
  fall = term_with("Fall", [("BIO", 0, :incomplete), ("BIO", 3, :incomplete)])
  spring = Term {
    name: "Spring",
    resolved: [first, second].map(grade => Resolution { course: "BIO", grade }),
  }

  expect replay(usual, [fall, spring]).reviews[1].overall.gpa() == first.value
}

test "a control character in its name doesn't let a repeat earn its credits again" {
  spelling = Name(each("ART\u{0}", "A\u{1f}RT", "ART\u{7f}", "ART\u{9f}"))
  reviews = replay(usual, [
    term_with("Fall", [("ART", 6, :b), ("BIO", 3, :withdrawn)]),
    term_with("Spring", [(spelling, 6, :b)]),
  ]).reviews

  spring = reviews[1]
  expect (spring.after, spring.overall.earned, spring.overall.attempted) == (:suspended, 6, 15)
}

test "a control character doesn't keep a late grade from its incomplete" {
  summer = resolving("Summer", "ART\u{0}", :b)
  reviews = replay(usual, [term_with("Fall", [("ART", 6, :incomplete)]), summer]).reviews
  overall = reviews[1].overall
  expect (reviews[1].after, overall.gpa(), overall.completion()) == (:good, 3, 100)
}

test "a control character doesn't hide a course that's listed twice" {
  fall = term_with("Fall", [("ART", 6, :b), ("ART\u{0}", 6, :b)])
  expect replay(usual, [fall]) fails ListedTwice { term: "Fall", course: "ART\u{0}" }
}

test "full-width letters make a different course, though case and spacing don't" {
  (spelling, standing, earned) =
    each(("ＭＡＴＨ 101", Standing.good, 12), ("math101", Standing.warning, 6))
  terms = [term_with("Fall", [("MATH 101", 6, :b)]), term_with("Spring", [(Name(spelling), 6, :b)])]
  reviews = replay(recovering(), terms).reviews
  overall = reviews[1].overall
  expect (reviews[1].after, overall.earned, overall.attempted) == (standing, Credits(earned), 12)
}

test "P grades keep meeting a plan with no end, though the GPA never moves" {
  plan = Plan { min_gpa: 3.5, min_completion: 100 }
  reviews = replay(recovering(), [
    term_with("Fall", [("ART", 12, :d)]),
    term_with("Spring", [("BIO", 12, :d)]),
    Term { ..term_with("3", [("CHEM", 12, :pass)]), appeal: :approved(plan) },
    term_with("4", [("ENG", 12, :pass)]),
    term_with("5", [("HIS", 12, :pass)]),
  ]).reviews

  passed = reviews[each(2..5)]
  expect passed.during.has_aid()
  expect (passed.after, passed.reason, passed.overall.gpa()) == (:probation(plan), :meets_plan, 1)
}
