# Student Aid Progress Standing

A library, with a small command, that replays a student's terms into a financial aid standing: good, warning, suspension or probation. It gives the reasons and the results needed next term, and spots when finishing within the credit limit has become impossible.

    stet build
    tmp/main examples/office.json

That reads [examples/office.json](examples/office.json) and prints [examples/office.txt](examples/office.txt). With no file, it reads standard input. It exits with 1 for a mistake in the records, and then reports on nobody, or with 2 if it can't read them.

## The input

One JSON file has a program's `policy` and its `students`. Fields marked ? are optional, and unknown ones are refused.

| Object | Fields |
|-|-|
| policy | `min_gpa`, `min_completion` (a percentage), `program_credits`, `credit_limit` (on attempted credits), `repeats`? (`latest`, the default, `highest` or `every_attempt`), `usual_load`? (12) |
| student | `id`, `terms` (oldest first), `next_load`? (the credits planned for next term) |
| term | `name`, `courses`?, `transfers`?, `resolved`?, `appeal`? |
| course | `course`, `credits`, `grade` (A+ to D-, F, P, NP, W or I) |
| transfer | `course`, `credits` |
| resolved | `course`, `grade`: the final grade for an earlier term's incomplete |
| appeal | `approved` (true or false), `plan`?. It goes on the first term that it applies to |
| plan | `min_gpa`, `min_completion` and `min_credits`? (to pass), all for each term by itself, and `terms`? (how many it covers) |

## How it counts

| | GPA | Completion (earned ÷ attempted) | Credit limit |
|-|-|-|-|
| Repeat | as `repeats` says | attempted every time, earned once | counts every time |
| Incomplete | left out | attempted, not earned | counts, but may still be earned |
| W or NP | left out | attempted, not earned | counts |
| Transfer or P | left out | attempted and earned | counts |

There are three standards: the GPA, the completion rate, and being able to finish within the limit. A student who ends a term of study meeting all three is in good standing. Otherwise:

| During the term | Aid | After it |
|-|-|-|
| Good standing | yes | warning, or suspension if the limit can't be kept |
| Warning | yes | suspension |
| Suspension | no | suspension, until an approved appeal starts probation |
| Probation | yes | probation if there's a plan that was met and has terms left, and otherwise suspension |

[NOTES.md](NOTES.md) has the finer rules and the open questions.

## The library

Everything in src/ but main.stet is the library, which does no input or output. `progress.assess(policy, student)` takes a `Policy` (src/policy.stet) and a `Student` (src/records.stet). It returns the standing, a review of each term and next term's needs, as data. `cohort.parse` reads the JSON, and `report.render` writes the text.

## What's proved

These hold for calls that return. Overflow is checked at run time, and would take hundreds of millions of courses for one student.

- A transcript's totals count every attempt as attempted, and earn each course's credits once.
- No replay has two warning terms in a row, however many terms off lie between them.
- Without an approved appeal, a suspension outlasts any number of terms off.
- A student who meets the plan keeps aid, on the same targets, for every term that the plan covers.
- After a term of study, a student is in good standing exactly when their totals meet every standard. One who was in good standing, and can still finish, keeps aid.
- Finishing is called impossible exactly when no number of further passed credits would do it.
- On a given load of new courses, the term GPA and the credits asked for are enough to meet the standards, and a hundredth less isn't. "Out of reach" means that no result is enough.
- A rounded GPA or rate is below a threshold exactly when the real one is.

## What's only tested

The proofs about standings and needs start from a student's totals. These are only tested: posting each term's courses, transfers, late grades and appeal; what a later appeal does to a plan; matching course names; the grades' values and which are in the GPA; how much incompletes may still earn; the comparisons with thresholds and plan targets; the reason given for a standing; choosing next term's load; and reading the JSON and writing the report. Besides examples, the totals and standings of 3,000 random students are compared with an independent model, and the built command is run on 20,000 students.
