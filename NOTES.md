# Notes

## Open questions
- **Does a plan outrank the credit limit?** Here it does. A student who meets the plan keeps aid even when finishing within the limit has become impossible, and the report says that it has. So a plan with no number of terms can pay far past the limit.
- **What happens when a plan runs out?** A plan may give a number of terms, and pays for that many. A student who meets it to the end but is still below the standards is then suspended, and needs a new appeal. A plan with no number never runs out.
- **Does sitting out use up a warning?** Here it doesn't. A warning term is one that the student attends, so the warning waits for their return, and so does probation. The report shows the terms off as ending in warning too.
- **May late grades or transfers clear a suspension during a term off?** Here they don't, even if they bring the student up to the standards. It takes an approved appeal, or a term attended.
- **Is withdrawing from everything the same as sitting out?** Here it isn't. So a suspended student whose transfers bring them up to the standards is restored by enrolling in one credit and withdrawing. The alternative is to require a completed course.
- **Does a plan outlive a return to good standing?** Here it doesn't. A student who recovers early and then slips is warned and suspended, even if every term met the plan. The alternative is to keep the plan for all of its terms.
- **Does finishing take the minimum GPA?** Here it takes only the credits. A student whose GPA can't recover within the limit is warned as usual, and isn't told that finishing is impossible.

## Rules that must always hold
1. A repeated course adds attempted credits every time, but earned credits only once.
2. A student never gets two warning terms in a row.
3. Sitting out a term never clears a suspension.
4. Someone on probation keeps aid while meeting the approved plan.
5. A student who ends a term of study meeting every standard is in good standing, and nobody else who studied that term is.
6. A student is told that finishing within the credit limit is impossible as soon as it is, and never before.
7. A student who gets the results that the report asks for meets the standards, and it asks for no more than that takes.
8. Failing a course never raises a student's GPA.
9. The order in which a term's courses are listed never changes a standing or a figure.
10. Every approved appeal either takes effect in its term or is reported as having changed nothing.

## Other rules
- A term with no credits of its own courses is a term off. A term of withdrawals is a term of study.
- A term off leaves the standing alone, except that a student in good standing or on warning is suspended if a late grade or a transfer means that the limit can't be kept.
- A late grade counts from the term that posts it, and earlier standings aren't rewritten. It goes to the course's oldest open incomplete that has credits, and to the oldest without only when no open one has any. Incompletes never lapse by themselves.
- An approved appeal with a plan replaces the plan of a student on probation, and counts as taking effect even if the plan is the same. Otherwise, an appeal matters only to a student who begins its term suspended, and it isn't held for a later term.
- A passed repeat counts toward a plan's targets, even if its credits were already earned.
- Thresholds are compared exactly, and figures are shown rounded down. Two thirds meets 66.66 but not 66.67.
- With no letter grades, there's no GPA to fall short with, overall or in a plan's term.
- A is 4, and + or - is 0.3, but A+ is also 4. D- is the lowest pass.
- Under `latest` and `highest`, a course's letter grades are ranked, latest first or highest first. Each counts in the GPA with the credits by which it exceeds the largest one ahead of it, so a course weighs as much as its largest attempt with a letter grade.
- Failing a repeat never takes back earned credits.
- A course whose credits differ between attempts earns its largest pass.
- Course names match whatever their case, spacing and invisible characters, and a transfer of the same name is a repeat. A course that may earn credit again, such as an ensemble, needs a new name each time.
- Next term's needs assume new courses with letter grades, and no late grades or transfers, as the report says. To see what a repeat or a late grade would do, replay it as another term.
- The results asked for are rounded up to a hundredth, so a term GPA of 2.455 may do where the report asks for 2.46.
- With no `next_load`, the needs are for `usual_load`, or for the room left under the limit if there's some and it's less.
- Earning all of the program's credits doesn't end aid by itself. A student who has them all and is past the limit is told that it was exceeded, and not that finishing is impossible.
- Numbers have at most two decimal places, and a number of credits is from 0 to 10,000. Two students with one id, or two of a student's terms with one name, are refused. Those are compared exactly as they're spelled.
