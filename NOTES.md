# Notes

## Open questions
- **Should the check of an approved plan stop where the plan would?** It looks only at the plan's last term. A student on a long plan may be back in good standing before then, which ends the plan, or may have finished the program. The report still says that the plan ends short if all of its terms would pass the credit limit.

## Rules that must always hold
1. A repeated course adds attempted credits every time, but earned credits only once.
2. A student never gets two warning terms in a row.
3. Sitting out a term never clears a suspension.
4. Someone on probation keeps aid while meeting the approved plan.
5. A student who ends a term of study meeting every standard is in good standing, and nobody else who studied that term is.
6. A student is told that finishing within the credit limit is impossible as soon as it is, and never before.
7. A student who gets the results that next term's needs ask for meets the standards, and they ask for no more than that takes.
8. Failing a course never raises a student's GPA.
9. The order in which a term's courses are listed never changes a standing or a figure.
10. Every approved appeal either takes effect in its term or is reported as having changed nothing.
11. A student who takes a proposed plan's load and retakes, and meets its targets in every term, ends it in good standing.
12. No shorter plan would fit, and "No recovery plan fits" appears only when none does.
13. `recovery` and `next_retakes` never change a standing.

## Other rules
- A term with no credits of its own courses is a term off. A term of withdrawals is a term of study, so it restores a student who then meets every standard.
- Sitting out uses up neither a warning nor probation. The report shows terms off after a warning as ending in warning too.
- Late grades and transfers don't clear a suspension in a term off, even if they bring the student up to the standards.
- A term off leaves the standing alone, except that a student in good standing or on warning is suspended if a late grade or a transfer means that the limit can't be kept.
- A late grade counts from the term that posts it, and earlier standings aren't rewritten. It goes to the course's oldest open incomplete that has credits, and to the oldest without only when no open one has any. Incompletes never lapse by themselves.
- An approved appeal with a plan replaces the plan of a student on probation, and counts as taking effect even if the plan is the same. Otherwise, an appeal matters only to a student who begins its term suspended, and it isn't held for a later term.
- A plan that's being met outranks the credit limit, though the report still says when the limit can't be kept.
- A plan that runs out short of the standards ends in suspension. One with no number of terms never runs out.
- A return to good standing ends a plan.
- A passed repeat counts toward a plan's targets, even if its credits were already earned.
- Thresholds are compared exactly, and figures are shown rounded down. Two thirds meets 66.66 but not 66.67.
- With no letter grades, there's no GPA to fall short with, overall or in a plan's term.
- A is 4, and + or - is 0.3, but A+ is also 4. D- is the lowest pass.
- Under `latest` and `highest`, a course's letter grades are ranked, latest first or highest first. Each counts in the GPA with the credits by which it exceeds the largest one ahead of it, so a course weighs as much as its largest attempt with a letter grade.
- Failing a repeat never takes back earned credits.
- A course whose credits differ between attempts earns its largest pass.
- Course names match whatever their case, spacing and invisible characters, and a transfer of the same name is a repeat. A course that may earn credit again, such as an ensemble, needs a new name each time.
- Next term's needs, a proposed plan and the check of an approved one all assume letter grades, new courses apart from `next_retakes`, and no late grades or transfers. To see what any other repeat or a late grade would do, replay it as another term.
- If a student's retakes have several faults, the first course at fault is named, ahead of any fault in the load.
- The results asked for are rounded up to a hundredth, so a term GPA of 2.455 may do where the report asks for 2.46.
- With no `next_load`, the needs are for `usual_load`, or for the room left under the limit if there's some and it's less.
- A proposal always gives its credits to pass, even if they're 0. It doesn't say whether its terms have aid, which still takes an approved appeal after a suspension.
- The check of an approved plan takes its targets as they are, even if no mix of grades would give exactly those. `max_terms` doesn't apply to it.
- Whether a student can finish within the limit goes by credits alone, and not by whether their GPA can recover.
- Earning all of the program's credits doesn't end aid by itself. A student who has them all and is past the limit is told that it was exceeded, and not that finishing is impossible.
- Numbers have at most two decimal places, and a number of credits is from 0 to 10,000. Two students with one id, or two of a student's terms with one name, are refused. Those are compared exactly as they're spelled.
