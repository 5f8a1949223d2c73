# Student Aid Progress Standing

A college's aid office has to check every term that its students are progressing well enough to keep their funding. This library, with its small command, does that check. It replays each student's terms into a standing, which is good, warning, suspension or probation, and gives the reasons. It also works out the results needed next term, spots when finishing within the credit limit has become impossible, and can propose a plan to recover over several terms.

## Running the command

Save this as ann.json. It has the office's policy and one student's record.

```json
{
  "policy": {"min_gpa": 2, "min_completion": 67, "program_credits": 120, "credit_limit": 180},
  "students": [
    {"id": "ann", "terms": [
      {"name": "Fall", "courses": [
        {"course": "ART 101", "credits": 6, "grade": "B"},
        {"course": "BIO 101", "credits": 6, "grade": "F"}]}]}
  ]
}
```

Then build the command and run it, from this folder:

    stet build src/aid-standing/main.stet -o tmp/aid-standing
    tmp/aid-standing ann.json

It prints this report:

```text
ann: warning, eligible for aid next term
  Term  Appeal  Aid  Attempted  Earned   GPA  Completion  Ended in
  Fall  -       yes         12       6  1.50         50%  warning

  Fall: fell short of the standards
    GPA 1.50 is below 2.00
    completion 50% is below 67%

  Credits to go: 114, with 54 to spare under the limit of 180
  To meet the standards next term, on a load of 12 new credits, all with letter grades:
    Term GPA: at least 2.50
    Credits to pass: at least 10.08
    These assume no late grades and no transfers
```

With no file, it reads standard input. It exits with 1 for a mistake in the records, and then reports on nobody. It exits with 2 if it can't read them, and with 3 if it can't write the whole report.

[examples/office.json](examples/office.json) is a larger example, with a late grade, a transfer, an appeal and a recovery plan. Its report is [examples/office.txt](examples/office.txt).

## Calling the library

In your own Stet program, run `stet add DIR college/aid_standing`, where DIR is this folder. With this as its src/main.stet, it assesses the same student:

```stet
import college/aid_standing { CourseResult, Policy, Student, Term }

fn main() {
  policy = Policy { min_gpa: 2, min_completion: 67, program_credits: 120, credit_limit: 180 }
  art = CourseResult { course: "ART 101", credits: 6, grade: :b }
  biology = CourseResult { course: "BIO 101", credits: 6, grade: :f }
  ann = Student { id: "ann", terms: [Term { name: "Fall", courses: [art, biology] }] }

  assessment = aid_standing.assess(policy, ann)
  Console.print("Standing: {assessment.standing}")
  if assessment.next_term.term_gpa is some(gpa) { Console.print("GPA needed: {gpa}") }
}
```

`stet run` then prints:

```text
Standing: warning
GPA needed: 2.50
```

`assess(policy, student)` takes a `Policy` (src/policy.stet) and a `Student` (src/records.stet). It returns the standing, a review of each term and next term's needs, as data, or fails with `NothingToResolve`, `ListedTwice` or `TransferredTwice`, which name the term and the course, or with `InvalidRetakes`. `parse` reads the JSON, and `render` writes the text.

The assessment's `recovery` is `:proposed`, with a `plan` that's ready to approve, its `load` and the number of terms that it `loses_aid_after`, or `:no_plan_fits`. Its `plan_forecast` has the load, the figures and the `shortfalls` from just meeting an approved plan for `terms` more terms. That's up to the first that would end in good standing, or else all that remain. Each is none where it doesn't apply.

The library does no input or output. [aid_standing.stet](aid_standing.stet) lists all that a caller can use.

## The input

One JSON file has a program's `policy` and its `students`. Fields marked ? are optional, and unknown ones are refused.

| Object | Fields |
|-|-|
| policy | `min_gpa`, `min_completion` (a percentage), `program_credits`, `credit_limit` (on attempted credits), `repeats`? (`latest`, the default, `highest` or `every_attempt`), `usual_load`? (12), `recovery`? |
| recovery | `max_gpa` (the highest term GPA to propose, from `min_gpa` to 4), `max_terms` (1 to 20) |
| student | `id`, `terms` (oldest first), `next_load`? (the credits planned for next term), `next_retakes`? |
| retake | `course`, `credits` (above zero): a part of `next_load` |
| term | `name`, `courses`?, `transfers`?, `resolved`?, `appeal`? |
| course | `course`, `credits`, `grade` (A+ to D-, F, P, NP, W or I) |
| transfer | `course`, `credits` |
| resolved | `course`, `grade`: the final grade for an earlier term's incomplete |
| appeal | `approved` (true or false), `plan`?. It goes on the first term that it applies to |
| plan | `min_gpa`, `min_completion` and `min_credits`? (to pass), all for each term by itself, and `terms`? (how many it covers) |

Course names match whatever their case, spacing and invisible characters, which include every control character. A course, id or term name with nothing visible is refused as blank.

Two ids, or two of a student's term names, are refused as duplicates if they differ in nothing but spacing and invisible characters. Case tells them apart. The message gives both, and the student's id for two terms.

A term's `courses` can't have two rows for the same course that both have more than zero credits. Names match as they do for repeats, so a lab with credits needs its own name. A row with no credits, or a transfer, may share a course's name.

Nor can a term's `transfers` have two such rows, so different transferred courses need different names, such as ELECTIVE 1 and ELECTIVE 2. That goes for different terms too, where nothing is refused: a transfer that shares its name with a course, or with another term's transfer, is a repeat.

A term's `resolved` rows post in the order listed. So if a course has two open incompletes, the order of its two late grades decides which gets which.

Only a failed course can be in `next_retakes`. Counting only rows with credits, it must have an F, and no pass, transfer or open incomplete. Names match as for repeats, and none may be listed twice. Retakes need a `next_load`, and can't add up to more. Anything else is a mistake in the records.

## How it counts

| | GPA | Completion (earned ÷ attempted) | Credit limit |
|-|-|-|-|
| Repeat | as `repeats` says, but it replaces only as many credits as it has | attempted every time, earned once | counts every time |
| Incomplete | left out | attempted, not earned | counts, but may still be earned |
| W or NP | left out | attempted, not earned | counts |
| Transfer or P | left out | attempted and earned | counts |

There are three standards: the GPA, the completion rate, and being able to finish within the limit. A student who ends a term of study meeting all three is in good standing. Otherwise:

| During the term | Aid | After it |
|-|-|-|
| Good standing | yes | warning, or suspension if the limit can't be kept |
| Warning | yes | suspension |
| Suspension | no | suspension, until an approved appeal starts probation |
| Probation | yes | probation if there's a plan that was met and has terms left, and otherwise suspension |

A term off carries the standing over, unless it puts the limit out of reach for a student in good standing or on warning, who is then suspended. But if it posts a late grade, and the record then meets all three standards, a student on warning or probation ends it in good standing, which ends any plan. The reason is "met the standards after late grades", or `:meets_after_late_grades` in the library. A suspended student stays suspended, since sitting out never clears a suspension.

If an approved appeal neither lifts a suspension nor gives a plan to a student on probation, that term's reasons end by saying that it changed nothing. The library gives this as the review's `approval_changed_nothing`.

## Looking ahead

All of these count `next_retakes` as `repeats` says, and take every other future credit as a new course. They assume letter grades, and no late grades or transfers, which the report says under both the needs and a proposal. The load is `next_load`. Without one it's `usual_load`, or each term's share of the room under the limit, if that's less but above zero.

- **Next term's needs** are the least results that meet the standards in one term.
- **The shortest recovery plan** is proposed if the policy has `recovery`, to each student who isn't in good standing or whose record misses a standard. It has the fewest terms that `max_gpa` and `max_terms` allow, or else the report says that none fits. Its targets are the least that end it meeting the standards, but never less than the policy's own minimums. While short of the standards, a student keeps aid for 1 more term of study on warning or on probation with no plan, and for 2 in good standing. If their proposal is longer than that, it says when just meeting it loses aid.
- **An approved plan** with a number of terms is checked while the student is on probation, on a load of at least its `min_credits`. If just meeting it would end none of its remaining terms in good standing, the report says which standards the last would miss.

## Limits

- A late grade that arrives between terms belongs in a term off of its own, if it's to restore good standing before the next.
- A late grade can't say whether it's for a lecture or its lab, so a lab with an incomplete needs its own name.
- Punctuation, and full-width or accented letters, make a different course.
- A plan with no `terms` can be met forever by P grades, or by repeating a passed course.

[NOTES.md](NOTES.md) has the finer rules.

## What's proved

These are proved of what `assess` returns, for any policy and student. The numbers are those of the rules in NOTES.md, and [src/rules.stet](src/rules.stet) states each one.

Rules 7, 11, 12, 16 and 18 look ahead, and cover only *planned terms*. Each of those has the stated load, all with letter grades. Their courses are the planned retakes and new courses. A W, I, P or NP, any other repeat, a transfer or a late grade isn't covered.

1. Every course and transfer given is attempted exactly once, and a late grade adds no attempt. Each course earns its largest pass, and no more.
2. A term of study on warning is never followed by another on warning, however many terms off lie between them.
3. Without an approved appeal, a suspension outlasts any number of terms off.
4. A student on probation who meets the approved plan keeps aid, on the same targets, in every term that it covers, until they're in good standing or another plan is approved.
5. After a term of study, a student is in good standing exactly when their record so far meets every standard.
6. Once the credits to spare are negative, nothing that the student does can finish the program within the limit. Until then, they can earn its credits within the limit by passing their open incompletes, and the credits to go in new courses. That doesn't mean that their GPA can recover.
7. A planned term with the GPA and the credits that next term's needs ask for ends in good standing. With a hundredth less of either, it doesn't. "Out of reach" means that no result would do.
8. A term whose only letter grades are Fs, on time or late, never raises the GPA. Whatever else a student's latest term has, failing one more course never ends it with a higher GPA.
9. Two accepted records that differ only in the order of their terms' courses get the same standings, reasons and figures. That both are accepted or neither is only tested.
10. A review says that an approved appeal changed nothing exactly when it neither lifted a suspension nor gave a plan to a student on probation. Printing that is only tested.
11. A student who meets a proposed plan's targets in each of its planned terms ends it in good standing. They may still be suspended on the way, as rule 18 says.
12. A student who's due a proposal gets the shortest, if they can reach good standing in up to `max_terms` planned terms with no term's GPA above `max_gpa`. This is for the load in "Looking ahead", and another load might do better. Printing "No recovery plan fits" is only tested.
13. Two accepted records that differ only in `next_retakes`, under policies that differ only in `recovery`, get the same standings and reasons.
14. A term off restores good standing exactly when the student is on warning or probation during it, it posts a late grade, and the record then meets every standard. Just those terms have the reason `:meets_after_late_grades`.
15. Two accepted records that begin with the same terms get the same standings, reasons and figures for those, whatever late grades follow.
16. If just meeting an approved plan would restore good standing in any of its remaining terms, `plan_forecast` has no shortfalls, and stops by that term. Just meeting it means planned terms with exactly its GPA and the fewest credits that meet it, to the hundredth. Real grades may not allow that: a GPA of 3.5 takes passing far more than 50%. So a plan can be called short even though everyone who meets it with letter grades recovers. Leaving out the "Just meeting the plan" lines is only tested.
17. No accepted term has two transfers with credits for one course.
18. A student with aid and no approved plan, who meets their proposal in planned terms with no GPA above `max_gpa`, has aid for exactly the terms that it `loses_aid_after`, and is then suspended. If that's none, they have aid throughout and end in good standing. This is with any retakes in the first term, and no appeal approved on the way. Nobody else's proposal has such a number. Printing the line is only tested.

And along the way:

- Each review has its own term's name, appeal and course totals, the totals of the record up to then, and just the standards that those miss. The standing and the credits to earn, to go and to spare come from the last review, and the needs from that and the retakes.
- The totals are as "How it counts" says, including how many credits each of a repeat's grades has in the GPA. No course weighs less in it than its largest attempt with a letter grade. A late grade goes to the course's oldest open incomplete with credits, or else its oldest without.
- `assess` refuses a student exactly when a late grade has no open incomplete, a term lists a course twice with credits in its `courses` or in its `transfers`, or the retakes break a limit in "The input".
- The reason given for a standing is true of that term. Which of a plan's targets a term missed is worked out correctly, but listing them in the report is only tested.
- An appeal that's denied or not needed changes nothing, and only another approved plan replaces a plan.
- A student in good standing who can still finish keeps aid for the next term. A term off changes no standing, unless an appeal is approved for it, the limit can't be kept, or rule 14 applies.
- Next term's load is the planned one, or else the usual one, cut to the room under the limit if there's some.
- A proposal's load and targets are as "Looking ahead" says, and its completion is its credits over its load, rounded down.
- Just meeting an approved plan for the forecast's `terms` ends short of just the standards that `plan_forecast` lists. A forecast that lists any is of all the plan's remaining terms.
- A rounded GPA or rate is below a threshold exactly when the real one is.

## Where the proofs stop

They start at a `Policy` and a `Student`, and end at an `Assessment`. These are only tested:

- Reading the JSON, writing the report, and the command. That includes printing "impossible" just when the credits to spare are negative and some are still to be earned.
- Which names are blank, and which ids and term names are duplicates.
- Which names are the same course, what each grade is worth, and which grades pass. The claims share these with the code.
- Which reason is given when the credit limit and another both apply.

The proofs hold for calls that return. Overflow is checked at run time, and would take hundreds of millions of courses for one student. The ranges of the input's numbers, that no name is blank and that ids and term names are distinct, are checked at run time too. `parse` fails on those, and a caller that builds such a value itself panics.

Besides examples, every review of 3,000 random students, with every grade and every reason, is compared with an independent model. So are random students' retakes, proposals and forecasts. Other tests replay next terms on either side of the results asked for, take each F out of random records, shuffle their rows, pad their names with invisible characters, and check what their reports say about finishing, each appeal and losing aid. Every Unicode character is tried in a name. The built command is run on 20,000 students, and a new program adds the library and calls it.
