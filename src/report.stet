// Writes an assessment for a person to read.
import printf { replace_control_chars }
import unicode
import ./forecast { Forecast }
import ./needs { Needs }
import ./policy { Policy, Standard }
import ./progress { Assessment }
import ./recovery { Recovery }
import ./review { TermReview }
import ./standing { Appeal, Plan, PlanTarget, Reason, Standing }
import ./totals { Totals }
import ./units { Credits, Gpa, Percent }

pub fn render(policy: Policy, assessment: Assessment) -> Text {
  standing = assessment.standing
  eligibility = if standing.has_aid() { "eligible" } else { "not eligible" }
  id = replace_control_chars(assessment.id)
  heading = "{id}: {standing_name(standing)}, {eligibility} for aid next term"

  var sections = List<Text>()
  if not assessment.terms.is_empty() {
    sections.push(term_table(assessment.terms))
    sections.push(assessment.terms.map(review => explanation(policy, review)).join("\n"))
  }

  sections.push(outlook(policy, assessment))
  "{heading}\n"
    + sections.map(section => indented(section.lines().map(line => Text(line)))).join("\n")
}

fn term_table(reviews: [TermReview]) -> Text {
  var rows: List<List<Text>> = [
    ["Term", "Appeal", "Aid", "Attempted", "Earned", "GPA", "Completion", "Ended in"],
  ]
  for review in reviews {
    overall = review.overall
    rows.push([
      review.name,
      appeal_name(review.appeal),
      if review.during.has_aid() { "yes" } else { "no" },
      credits(overall.attempted),
      credits(overall.earned),
      overall.gpa()?.text() else "-",
      overall.completion().map(rate => percent(rate)) else "-",
      standing_name(review.after),
    ])
  }

  unicode.format_table(rows, [:left, :left, :left, :right, :right, :right, :right])
}

// The reason for the term's standing, and then a line for each figure that fell short, and for an
// approved appeal that changed nothing.
fn explanation(policy: Policy, review: TermReview) -> Text {
  var lines: List<Text> = ["{replace_control_chars(review.name)}: {reason_text(review.reason)}"]
  if review.reason is :missed_plan and review.during is :probation(some(plan)) {
    for target in plan.missed_targets(review.term) {
      lines.push(missed_target(plan, target, review.term))
    }
  }

  for standard in review.shortfalls { lines.push(shortfall(policy, standard, review.overall)) }
  if review.approval_changed_nothing {
    lines.push("the approved appeal changed nothing, since this term didn't begin in suspension")
  }

  lines.join("\n  ")
}

fn shortfall(policy: Policy, standard: Standard, overall: Totals) -> Text {
  match standard {
    :gpa => low_gpa(overall.gpa(), policy.min_gpa)
    :completion => low_completion(overall.completion(), policy.min_completion)
    :credit_limit => over_limit(policy, overall.attempted.units, policy.credits_to_go(overall))
  }
}

fn over_limit(policy: Policy, attempted_hundredths: i128, to_go: Credits) -> Text {
  hundredths = attempted_hundredths + to_go.units
  total = "{hundredths / 100}.{Int(hundredths % 100).zero_pad(2)}".without_trailing_zeros()
  limit = "the limit is {credits(policy.credit_limit)}"
  if to_go == 0 { return "{total} credits were attempted, and {limit}" }
  "finishing takes at least {total} attempted credits, and {limit}"
}

fn missed_target(plan: Plan, target: PlanTarget, term: Totals) -> Text {
  match target {
    :gpa => "term {low_gpa(term.gpa(), plan.min_gpa)}"
    :completion => "term {low_completion(term.completion(), plan.min_completion)}"
    :credits => "passed {credits(term.earned)} of the plan's {credits(plan.min_credits)} credits"
  }
}

fn low_gpa(figure: Gpa?, minimum: Gpa) -> Text {
  gpa = figure else panic("only a GPA that exists can fall short")
  "GPA {gpa} is below {minimum}"
}

fn low_completion(figure: Percent?, minimum: Percent) -> Text {
  rate = figure else panic("only a rate that exists can fall short")
  "completion {percent(rate)} is below {percent(minimum)}"
}

fn outlook(policy: Policy, assessment: Assessment) -> Text {
  limit = credits(policy.credit_limit)
  margin = if assessment.spare_credits >= 0 {
    "with {credits(assessment.spare_credits)} to spare under the limit of {limit}"
  } else if assessment.credits_to_earn == 0 {
    "but the limit of {limit} has been exceeded"
  } else {
    "and finishing within the limit of {limit} is impossible"
  }

  var text = "Credits to go: {remaining_credits(assessment)}, {margin}\n"
  if assessment.standing is :probation(some(plan)) { text.add(plan_targets(plan)) }
  if assessment.plan_forecast is some(forecast) { text.add(plan_shortfalls(policy, forecast)) }
  text.add(needed_results(assessment.next_term))
  if assessment.recovery is some(recovery) { text.add(recovery_plan(recovery)) }
  text
}

fn remaining_credits(assessment: Assessment) -> Text {
  to_go = credits(assessment.credits_to_go)
  incomplete = assessment.credits_to_earn - assessment.credits_to_go
  if incomplete > 0 { "{to_go} new and {credits(incomplete)} incomplete" } else { to_go }
}

fn plan_targets(plan: Plan) -> Text {
  heading = match plan.terms {
    none => "To meet the plan next term"
    some(1) => "To meet the plan in its last term, after which aid depends on the standards"
    some(terms) => "To meet the plan in each of the next {terms} terms"
  }

  "{heading}:\n" + target_lines(plan, with_credits: plan.min_credits > 0)
}

fn target_lines(plan: Plan, with_credits: Bool) -> Text {
  var text = "  Term GPA: at least {plan.min_gpa}\n"
  text.add("  Term completion: at least {percent(plan.min_completion)}\n")
  if with_credits {
    text.add("  Credits to pass: at least {credits(plan.min_credits)}\n")
  }

  text
}

fn plan_shortfalls(policy: Policy, forecast: Forecast) -> Text {
  if forecast.shortfalls.is_empty() { return "" }

  load = "{credits(forecast.load)} credits a term"
  var lines: List<Text> = ["Just meeting the plan, on {load}, ends short of the standards:"]
  for standard in forecast.shortfalls {
    line = match standard {
      :gpa => low_gpa(forecast.gpa, policy.min_gpa)
      :completion => low_completion(forecast.completion, policy.min_completion)
      :credit_limit => over_limit(policy, forecast.attempted_hundredths, forecast.credits_to_go)
    }

    lines.push("  {line}")
  }

  indented(lines)
}

// A late grade or a transfer changes the totals that the results asked for start from.
const assumptions = "These assume no late grades and no transfers"

fn needed_results(needs: Needs) -> Text {
  load = if needs.retaken > 0 {
    "{credits(needs.load)} credits, {credits(needs.retaken)} of them retaken"
  } else {
    "{credits(needs.load)} new credits"
  }

  // A W or a P would leave fewer credits to raise the GPA with, so the same figures might not do.
  "To meet the standards next term, on a load of {load}, all with letter grades:\n" + indented([
    "Term GPA: {at_least(needs.term_gpa?.text())}",
    "Credits to pass: {at_least(needs.credits_to_pass.map(amount => credits(amount)))}",
    assumptions,
  ])
}

fn recovery_plan(recovery: Recovery) -> Text {
  :proposed(proposal) = recovery else return "No recovery plan fits the policy on this load\n"
  plan = proposal.plan
  terms = plan.terms else panic("a proposed plan has a number of terms")
  length = "{term_count(terms)} of {credits(proposal.load)} credits"
  var cautions: List<Text> = [assumptions]
  if proposal.loses_aid_after is some(with_aid) {
    cautions.push(
      "Just meeting it loses aid after {term_count(with_aid)}, unless an appeal is then approved"
    )
  }

  "Shortest recovery plan: {length}, all with letter grades\n"
    + target_lines(plan, with_credits: true)
    + indented(cautions)
}

fn at_least(figure: Text?) -> Text {
  if figure is some(text) { "at least {text}" } else { "out of reach on this load" }
}

table standing_name(standing: Standing) -> Str {
  :good         => "good standing"
  :warning      => "warning"
  :suspended    => "suspension"
  :probation(_) => "probation"
}

table appeal_name(appeal: Appeal?) -> Str {
  none               => "-"
  some(:approved(_)) => "approved"
  some(:denied)      => "denied"
}

table reason_text(reason: Reason) -> Str {
  :meets_standards         => "met the standards"
  :fell_short              => "fell short of the standards"
  :cannot_finish           => "can't stay within the credit limit"
  :short_after_warning     => "still short after a term on warning"
  :short_after_probation   => "still short after a term on probation with no plan"
  :still_short             => "still short while suspended"
  :meets_plan              => "met the plan, though still short of the standards"
  :missed_plan             => "missed the plan"
  :plan_ended              => "met the plan, but it ended short of the standards"
  :sat_out                 => "sat out, so the standing carries over"
  :meets_after_late_grades => "met the standards after late grades"
}

fn term_count(terms: Int) -> Text { terms.with_noun("term", "terms") }
fn credits(amount: Credits) -> Text { amount.text().without_trailing_zeros() }
fn percent(rate: Percent) -> Text { "{rate.text().without_trailing_zeros()}%" }
fn indented(lines: [Text]) -> Text { lines.map(line => "  {line}\n").join("") }
