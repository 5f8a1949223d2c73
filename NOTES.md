# Notes

There are no open questions about the spec.

## Rules that must always hold
1. A repeated course adds attempted credits every time, but earned credits only once, whatever spacing or invisible characters its name has.
2. A student never gets two warning terms in a row.
3. Sitting out a term never clears a suspension.
4. Someone on probation keeps aid while meeting the approved plan.
5. A student who ends a term of study meeting every standard is in good standing, and nobody else who studied that term is.
6. A student is told that finishing within the credit limit is impossible as soon as it is, and never before.
7. A student who gets the results that next term's needs ask for meets the standards, and they ask for no more than that takes.
8. Failing a course never raises a student's GPA.
9. The order in which a term's courses are listed never changes a standing or a figure.
10. Every approved appeal either takes effect in its term or is reported as having changed nothing.
11. A student who takes a proposed plan's load and retakes, and meets its targets in every term, ends it in good standing.
12. No shorter plan would fit, and "No recovery plan fits" appears only when none does.
13. `recovery` and `next_retakes` never change a standing.
14. A term off restores good standing only if it posts a late grade and the record then meets every standard.
15. A late grade never changes the standing of a term before the one that posts it.
16. The report never says that a plan ends short if just meeting it would restore good standing.
17. No accepted term has two transfers with credits for one course.
18. For a student with aid and no approved plan, a proposal says that just meeting it loses aid exactly when it does.

## Other rules
- **Terms off.** A term with no credits of its own courses is a term off, and uses up neither a warning nor probation. A term of withdrawals is a term of study. Any late grade will do to restore good standing in a term off, even an F, a W or one for a row with no credits. An appeal that's approved for that term starts probation first, so late grades can then restore a student who was suspended.
- **Late grades.** An incomplete stays open until its late grade is posted. That goes to the course's oldest open incomplete with credits, or else to its oldest without.
- **Appeals.** An approved appeal with a plan replaces the plan of a student on probation, and counts as taking effect even if the plan is the same. An appeal that changes nothing isn't held for a later term.
- **Plans.** A plan that's being met outranks the credit limit, though the report still says when the limit can't be kept. A passed repeat counts toward its targets, even if those credits were already earned. Any return to good standing ends it.
- **Grades.** A is 4, and + or - is 0.3, but A+ is also 4. D- is the lowest pass. With no letter grades, there's no GPA to fall short with, overall or in a plan's term.
- **Repeats in the GPA.** Under `latest` and `highest`, a course's letter grades are ranked, latest first or highest first. Each counts with the credits by which it exceeds the largest one ahead of it, so a course weighs as much as its largest attempt with a letter grade. Under `latest`, a late grade ranks where its incomplete was, so a repeat from a later term outranks it.
- **Repeats in earned credits.** A course earns its largest pass, and failing a repeat never takes that back. A course that may earn credit again, such as an ensemble, needs a new name each time.
- **Names.** Spacing is ignored inside a name too, so "Fall 2026" and "Fall2026" are duplicates. The invisible characters are the control characters, and those that Unicode calls default ignorable, such as a zero-width space or a soft hyphen. Any other character counts, even a blank Braille pattern. A course's case follows Unicode's default rules, so the Turkish İ doesn't match i. Typing an accented letter as one character or as two makes no difference to a course, but it does tell ids and term names apart.
- **Numbers.** They have at most two decimal places, and a number of credits is from 0 to 10,000. Thresholds are compared exactly, so two thirds meets 66.66 but not 66.67. Figures are shown rounded down. The results asked for are rounded up to a hundredth, so a term GPA of 2.455 may do where the report asks for 2.46.
- **Finishing.** Whether a student can finish within the limit goes by credits alone, and not by whether their GPA can recover. Earning all of the program's credits doesn't end aid by itself. A student who has them all and is past the limit is told that it was exceeded, and not that finishing is impossible.
- **Several mistakes.** Only one is named. A mistake in a value comes first, then duplicate term names, and then duplicate ids. After those, each student's terms are checked in order, for their late grades, then their transfers, and then their courses. That student's retakes come last, with the first course at fault ahead of any fault in the load.
- **Proposals.** A proposal always gives its credits to pass, though an approved plan's are left out if they're 0. For a student who's suspended or on an approved plan, it doesn't say whether its terms have aid. That takes an approved appeal, or meeting that plan.
- **The check of an approved plan.** It takes the targets as they are, even if no mix of grades would give exactly those. It stops at the first term that would end in good standing, or else at the plan's last, even if that's past `max_terms` or the program's credits would be earned sooner. Its load is chosen for all of the plan's remaining terms, wherever it stops.
