import ./progress { assess }
import ./records { Student }
import ./samples { back_on, modest_plan, recovering, retaking, suspended, usual }

fn forecast_for(student: Student, policy: Policy = usual) -> Forecast {
  assess(policy, student).plan_forecast else panic("the student's plan has a number of terms")
}

test "an approved plan is followed to its last term, with or without recovery" {
  expect forecast_for(back_on(modest_plan), each(usual, recovering(max_terms: 1))) == Forecast {
    load: 12,
    gpa: 1.8,
    completion: 60,
    attempted_hundredths: 6000,
    credits_to_go: 84,
    shortfalls: [:gpa, :completion],
  }
}

test "the load is raised to the plan's credits to pass" {
  ending = forecast_for(Student { ..back_on(Plan { ..modest_plan, min_credits: 9 }), next_load: 6 })
  expect ending.load == 9 and ending.gpa == 1.72 and ending.completion == 66.66
}

test "the plan's remaining terms share the room under the limit" {
  policy = Policy { ..usual, program_credits: 30, credit_limit: 57.01 }
  expect forecast_for(back_on(modest_plan), policy).load == 10.5
}

test "retakes count toward the plan's end" {
  student = retaking(Student { ..back_on(modest_plan), next_load: 12 }, [("ART", 6)])
  expect forecast_for(student).gpa == 2
  expect forecast_for(student).shortfalls == [:completion]
}

test "there's no forecast without probation on a plan that has a number of terms" {
  student = each(
    suspended,
    back_on(Plan { ..modest_plan, terms: none }),
    back_on(Plan { ..modest_plan, terms: 1 }),
    back_on(Plan { ..modest_plan, min_gpa: 4 }),
  )
  expect assess(usual, student).plan_forecast is none
}
