import ./grades { Grade }
import ./progress { assess }
import ./records { Student, Term }
import ./samples {
  back_on, modest_plan, on_long_plan, recovering, retaking, short_program, suspended, term_with,
  usual,
}

fn forecast_for(student: Student, policy: Policy = usual) -> Forecast {
  assess(policy, student).plan_forecast else panic("the student's plan has a number of terms")
}

test "an approved plan is followed to its last term, with or without recovery" {
  expect forecast_for(back_on(modest_plan), each(usual, recovering(max_terms: 1))) == Forecast {
    load: 12,
    terms: 2,
    gpa: 1.8,
    completion: 60,
    attempted_hundredths: 6000,
    credits_to_go: 84,
    shortfalls: [:gpa, :completion],
  }
}

test "the load is raised to the plan's credits to pass" {
  ending = forecast_for(Student { ..back_on(Plan { ..modest_plan, min_credits: 9 }), next_load: 6 })
  expect ending.load == 9 and ending.gpa == 1.72 and ending.completion == 66.66
}

test "the plan's remaining terms share the room under the limit" {
  policy = Policy { ..usual, program_credits: 30, credit_limit: 57.01 }
  expect forecast_for(back_on(modest_plan), policy).load == 10.5
}

test "retakes count toward the plan's end" {
  student = retaking(Student { ..back_on(modest_plan), next_load: 12 }, [("ART", 6)])
  expect forecast_for(student).gpa == 2
  expect forecast_for(student).shortfalls == [:completion]
}

test "there's no forecast without probation on a plan that has a number of terms" {
  student = each(
    suspended,
    back_on(Plan { ..modest_plan, terms: none }),
    back_on(Plan { ..modest_plan, terms: 1 }),
    back_on(Plan { ..modest_plan, min_gpa: 4 }),
  )
  expect assess(usual, student).plan_forecast is none
}

test "the check stops at the first term that would end in good standing" {
  expect forecast_for(on_long_plan(2.5), short_program) == Forecast {
    load: 12,
    terms: 1,
    gpa: 2,
    completion: 80,
    attempted_hundredths: 3000,
    credits_to_go: 6,
    shortfalls: [],
  }
}

test "the check doesn't stop for having earned the program's credits" {
  ending = forecast_for(on_long_plan(2), short_program)
  expect ending.terms == 3 and ending.shortfalls == [:gpa, :credit_limit]
}

test "a check that stops early keeps the load for all of the remaining terms" {
  ending = forecast_for(Student { ..on_long_plan(2.5), next_load: none }, short_program)
  expect (ending.load, ending.terms, ending.gpa) == (9, 2, 2.08)
}

test "a plan below the minimum GPA is enough if completion recovers before the GPA falls" {
  grade = each(Grade.b, Grade.b_minus)
  terms = [
    term_with("Fall", [("ART", 12, grade), ("BIO", 6, :withdrawn)]),
    term_with("Spring", [("CHEM", 9, :withdrawn)]),
    Term {
      name: "Summer",
      appeal: :approved(Plan { min_gpa: 1.5, min_completion: 100, terms: 5 }),
    },
  ]
  ending = forecast_for(Student { id: "ann", terms })
  if grade is :b {
    expect ending.terms == 2 and ending.gpa == 2 and ending.shortfalls == []
  } else {
    expect ending.terms == 5 and ending.shortfalls == [:gpa]
  }
}

test "the longest plan on the smallest load stops at exactly the right term" {
  plan = Plan { min_gpa: 2.01, min_completion: 100, terms: Int.max_value() }
  ending = forecast_for(
    Student { ..back_on(plan), next_load: 0.01 },
    Policy { ..usual, credit_limit: 10_000 },
  )
  expect ending.terms == 240_000 and ending.gpa == 2 and ending.shortfalls == []
}
