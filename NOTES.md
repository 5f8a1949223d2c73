# Notes

## Open questions
- **Does a plan outrank the credit limit?** Here it does. A student who meets the plan keeps aid even when finishing within the limit has become impossible, and the report says that it has.
- **What happens when a plan runs out?** A plan may give a number of terms, and pays for that many. A student who meets it to the end but is still below the standards is then suspended, and needs a new appeal. A plan with no number never runs out.
- **Does sitting out use up a warning?** Here it doesn't. A warning term is one that the student attends, so the warning waits for their return, and so does probation.
- **May late grades or transfers clear a suspension during a term off?** Here they don't, even if they bring the student up to the standards. It takes an approved appeal, or a term attended.

## Rules that must always hold
1. A repeated course adds attempted credits every time, but earned credits only once.
2. A student never gets two warning terms in a row.
3. Sitting out a term never clears a suspension.
4. Someone on probation keeps aid while meeting the approved plan.
5. A student who ends a term of study meeting every standard is in good standing, and nobody else who studied that term is.
6. A student is told that finishing within the credit limit is impossible as soon as it is, and never before.
7. A student who gets the results that the report asks for meets the standards, and it asks for no more than that takes.
