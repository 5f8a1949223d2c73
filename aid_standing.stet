// Replays a student's terms into a financial aid standing. This is the module that callers import.
pub module

import json
import ./src/cohort
import ./src/forecast
import ./src/grades
import ./src/names
import ./src/needs
import ./src/policy as policies
import ./src/posting
import ./src/progress
import ./src/records
import ./src/recovery
import ./src/repeats
import ./src/report
import ./src/retakes
import ./src/review
import ./src/standing
import ./src/term_rows
import ./src/totals
import ./src/units

// Returns the standing, a review of each term, next term's needs, and any proposal or forecast.
pub fn assess(policy: Policy, student: Student) -> Assessment
    fails NothingToResolve | ListedTwice | TransferredTwice | InvalidRetakes {
  // A record is refused only for a late grade that has no incomplete to go to, for a course that's
  // listed twice with credits in a term's courses or in its transfers, or for retakes that aren't
  // allowed.
  claim succeeds
    == (posting.can_post(student.terms)
      and retakes.are_allowed(student, posting.record_of(student.terms)))

  // The rules in src/rules.stet follow from this.
  claim if succeeds { result.is_of(policy, student) }

  progress.assess(policy, student)
}

// Reads a policy and its students from JSON, as README.md describes it.
pub fn parse(source: [u8]) -> Cohort fails json.Error { cohort.parse(source) }

// Writes an assessment for a person to read. The policy is the one that it was made under.
pub fn render(policy: Policy, assessment: Assessment) -> Text { report.render(policy, assessment) }

// What the office gives.
pub type Cohort = cohort.Cohort
pub type Students = cohort.Students
pub type Policy = policies.Policy
pub type RecoveryLimits = policies.RecoveryLimits
pub type RepeatRule = repeats.RepeatRule
pub type Student = records.Student
pub type Term = records.Term
pub type CourseResult = records.CourseResult
pub type Attempt = totals.Attempt
pub type Transfer = records.Transfer
pub type Resolution = records.Resolution
pub type Retake = records.Retake
pub type Name = names.Name
pub type Grade = grades.Grade
pub type FinalGrade = records.FinalGrade
pub type Appeal = standing.Appeal
pub type Plan = standing.Plan

// What it gets back.
pub type Assessment = progress.Assessment
pub type TermReview = review.TermReview
pub type Standing = standing.Standing
pub type Reason = standing.Reason
pub type Standard = policies.Standard
pub type PlanTarget = standing.PlanTarget
pub type Totals = totals.Totals
pub type Needs = needs.Needs
pub type Recovery = recovery.Recovery
pub type Proposal = recovery.Proposal
pub type Forecast = forecast.Forecast
pub type NothingToResolve = term_rows.NothingToResolve
pub type ListedTwice = term_rows.ListedTwice
pub type TransferredTwice = term_rows.TransferredTwice
pub type InvalidRetakes = retakes.InvalidRetakes
pub type RetakeFault = retakes.RetakeFault

// The numbers in both.
pub type Credits = units.Credits
pub type GivenCredits = units.GivenCredits
pub type Load = units.Load
pub type GradePoints = units.GradePoints
pub type Gpa = units.Gpa
pub type Percent = units.Percent
pub type TermCount = standing.TermCount
