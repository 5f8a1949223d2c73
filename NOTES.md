# Notes

## Open questions
None.

## Rules that must always hold
1. A repeated course adds attempted credits every time, but earned credits only once, whatever spacing or invisible characters its name has.
2. A student never gets two warning terms in a row.
3. Sitting out a term never clears a suspension.
4. Someone on probation keeps aid while meeting the approved plan.
5. A student who ends a term of study meeting every standard is in good standing, and nobody else who studied that term is.
6. A student is told that finishing within the credit limit is impossible as soon as it is, and never before.
7. A student who gets the results that next term's needs ask for meets the standards, and they ask for no more than that takes.
8. Failing a course never raises a student's GPA.
9. The order in which a term's courses are listed never changes a standing or a figure.
10. Every approved appeal either takes effect in its term or is reported as having changed nothing.
11. A student who takes a proposed plan's load and retakes, and meets its targets in every term, ends it in good standing.
12. No shorter plan would fit, and "No recovery plan fits" appears only when none does.
13. `recovery` and `next_retakes` never change a standing.
14. A term off restores good standing only if it posts a late grade and the record then meets every standard.
15. A late grade never changes the standing of a term before the one that posts it.
16. The report never says that a plan ends short if just meeting it would restore good standing.
17. No accepted term has two transfers with credits for one course.
18. For a student with aid and no approved plan, a proposal says that just meeting it loses aid exactly when it does.

## Other rules
- A term with no credits of its own courses is a term off. A term of withdrawals is a term of study, so it restores a student who then meets every standard.
- Sitting out uses up neither a warning nor probation. The report shows terms off after a warning as ending in warning too.
- Late grades and transfers don't clear a suspension in a term off, even if they bring the student up to the standards. But an appeal that's approved for that term starts probation first, and late grades can then restore good standing.
- A term off restores a student on warning or probation if it posts a late grade and the record then meets every standard. Any late grade will do, even an F, a W or one for a row with no credits.
- Any other term off leaves the standing alone, except that a student in good standing or on warning is suspended if a late grade or a transfer means that the limit can't be kept.
- A late grade counts from the term that posts it, and earlier standings aren't rewritten. It goes to the course's oldest open incomplete that has credits, and to the oldest without only when no open one has any. Incompletes never lapse by themselves.
- An approved appeal with a plan replaces the plan of a student on probation, and counts as taking effect even if the plan is the same. Otherwise, an appeal matters only to a student who begins its term suspended, and it isn't held for a later term.
- A plan that's being met outranks the credit limit, though the report still says when the limit can't be kept.
- A plan that runs out short of the standards ends in suspension. One with no number of terms never runs out.
- A return to good standing ends a plan.
- A passed repeat counts toward a plan's targets, even if its credits were already earned.
- Thresholds are compared exactly, and figures are shown rounded down. Two thirds meets 66.66 but not 66.67.
- With no letter grades, there's no GPA to fall short with, overall or in a plan's term.
- A is 4, and + or - is 0.3, but A+ is also 4. D- is the lowest pass.
- Under `latest` and `highest`, a course's letter grades are ranked, latest first or highest first. Each counts in the GPA with the credits by which it exceeds the largest one ahead of it, so a course weighs as much as its largest attempt with a letter grade.
- Under `latest`, a late grade ranks where its incomplete was, so a repeat from a later term outranks it.
- Failing a repeat never takes back earned credits.
- A course whose credits differ between attempts earns its largest pass.
- Course names match whatever their case, spacing and invisible characters, and a transfer of the same name is a repeat. Case follows Unicode's default rules, so the Turkish İ doesn't match i. A course that may earn credit again, such as an ensemble, needs a new name each time.
- The invisible characters are the control characters, and those that Unicode calls default ignorable, such as a zero-width space or a soft hyphen. Any other character but a space counts, even one that a font leaves empty, such as a blank Braille pattern.
- Next term's needs, a proposed plan and the check of an approved one all assume letter grades, new courses apart from `next_retakes`, and no late grades or transfers. To see what any other repeat or a late grade would do, replay it as another term.
- If a student's retakes have several faults, the first course at fault is named, ahead of any fault in the load.
- The results asked for are rounded up to a hundredth, so a term GPA of 2.455 may do where the report asks for 2.46.
- With no `next_load`, the needs are for `usual_load`, or for the room left under the limit if there's some and it's less.
- A proposal always gives its credits to pass, even if they're 0. For a student who's suspended or on an approved plan, it doesn't say whether its terms have aid. That still takes an approved appeal, or meeting that plan.
- The check of an approved plan takes its targets as they are, even if no mix of grades would give exactly those. `max_terms` doesn't apply to it.
- That check stops at the first term that would end in good standing, or else at the plan's last, even if the program's credits would be earned sooner. Its load is chosen for all of the plan's remaining terms, wherever it stops.
- Whether a student can finish within the limit goes by credits alone, and not by whether their GPA can recover.
- Earning all of the program's credits doesn't end aid by itself. A student who has them all and is past the limit is told that it was exceeded, and not that finishing is impossible.
- Numbers have at most two decimal places, and a number of credits is from 0 to 10,000.
- Spacing inside an id or a term name is ignored too, so "Fall 2026" and "Fall2026" are duplicates. An accented letter that's typed as one character in one and as two in the other does tell them apart, though it doesn't make a different course.
