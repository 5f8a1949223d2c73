# Student Aid Progress Standing

A college's aid office has to check every term that its students are progressing well enough to keep their funding. This library, with its small command, does that check. It replays each student's terms into a standing, which is good, warning, suspension or probation, and gives the reasons. It also works out the results needed next term, spots when finishing within the credit limit has become impossible, and can propose a plan to recover over several terms.

## Running the command

Save this as ann.json. It has the office's policy and one student's record.

```json
{
  "policy": {"min_gpa": 2, "min_completion": 67, "program_credits": 120, "credit_limit": 180},
  "students": [
    {"id": "ann", "terms": [
      {"name": "Fall", "courses": [
        {"course": "ART 101", "credits": 6, "grade": "B"},
        {"course": "BIO 101", "credits": 6, "grade": "F"}]}]}
  ]
}
```

Then build the command and run it, from this folder:

    stet build src/aid-standing/main.stet -o tmp/aid-standing
    tmp/aid-standing ann.json

It prints this report:

```text
ann: warning, eligible for aid next term
  Term  Appeal  Aid  Attempted  Earned   GPA  Completion  Ended in
  Fall  -       yes         12       6  1.50         50%  warning

  Fall: fell short of the standards
    GPA 1.50 is below 2.00
    completion 50% is below 67%

  Credits to go: 114, with 54 to spare under the limit of 180
  To meet the standards next term, on a load of 12 new credits, all with letter grades:
    Term GPA: at least 2.50
    Credits to pass: at least 10.08
    These assume no late grades and no transfers
```

With no file, it reads standard input. It exits with 1 for a mistake in the records, and then reports on nobody. It exits with 2 if it can't read them, and with 3 if it can't write the whole report.

[examples/office.json](examples/office.json) is a larger example, with a late grade, a transfer, an appeal and a recovery plan. Its report is [examples/office.txt](examples/office.txt).

## Calling the library

In your own Stet program, run `stet add DIR college/aid_standing`, where DIR is this folder. With this as its src/main.stet, it assesses the same student:

```stet
import college/aid_standing { CourseResult, Policy, Student, Term }

fn main() {
  policy = Policy { min_gpa: 2, min_completion: 67, program_credits: 120, credit_limit: 180 }
  art = CourseResult { course: "ART 101", credits: 6, grade: :b }
  biology = CourseResult { course: "BIO 101", credits: 6, grade: :f }
  ann = Student { id: "ann", terms: [Term { name: "Fall", courses: [art, biology] }] }

  assessment = aid_standing.assess(policy, ann)
  Console.print("Standing: {assessment.standing}")
  if assessment.next_term.term_gpa is some(gpa) { Console.print("GPA needed: {gpa}") }
}
```

`stet run` then prints:

```text
Standing: warning
GPA needed: 2.50
```

`assess(policy, student)` takes a `Policy` (src/policy.stet) and a `Student` (src/records.stet). It returns the standing, a review of each term and next term's needs, as data, or fails with `NothingToResolve`, `ListedTwice` or `TransferredTwice`, which name the term and the course, or with `InvalidRetakes`. `parse` reads the JSON, and `render` writes the text.

The assessment's `recovery` is `:proposed`, with a `plan` that's ready to approve, its `load` and the number of terms that it `loses_aid_after`, or `:no_plan_fits`. Its `plan_forecast` has the load, the figures and the `shortfalls` from just meeting an approved plan for `terms` more terms. That's up to the first that would end in good standing, or else all that remain. Each is none where it doesn't apply.

The library does no input or output. [aid_standing.stet](aid_standing.stet) lists all that a caller can use.

## The input

One JSON file has a program's `policy` and its `students`. Fields marked ? are optional, and unknown ones are refused.

| Object | Fields |
|-|-|
| policy | `min_gpa`, `min_completion` (a percentage), `program_credits`, `credit_limit` (on attempted credits), `repeats`? (`latest`, the default, `highest` or `every_attempt`), `usual_load`? (12), `recovery`? |
| recovery | `max_gpa` (the highest term GPA to propose, from `min_gpa` to 4), `max_terms` (1 to 20) |
| student | `id`, `terms` (oldest first), `next_load`? (the credits planned for next term), `next_retakes`? |
| retake | `course`, `credits` (above zero): a part of `next_load` |
| term | `name`, `courses`?, `transfers`?, `resolved`?, `appeal`? |
| course | `course`, `credits`, `grade` (A+ to D-, F, P, NP, W or I) |
| transfer | `course`, `credits` |
| resolved | `course`, `grade`: the final grade for an earlier term's incomplete |
| appeal | `approved` (true or false), `plan`?. It goes on the first term that it applies to |
| plan | `min_gpa`, `min_completion` and `min_credits`? (to pass), all for each term by itself, and `terms`? (how many it covers) |

Course names match whatever their case, spacing and invisible characters, which include every control character. A course, id or term name with nothing visible is refused as blank.

Two ids, or two of a student's term names, are refused as duplicates if they differ in nothing but spacing and invisible characters. Case tells them apart. The message gives both, and the student's id for two terms.

A term's `courses` can't have two rows for the same course that both have more than zero credits. Names match as they do for repeats, so a lab with credits needs its own name. A row with no credits, or a transfer, may share a course's name.

Nor can a term's `transfers` have two such rows, so different transferred courses need different names, such as ELECTIVE 1 and ELECTIVE 2. That goes for different terms too, where nothing is refused: a transfer that shares its name with a course, or with another term's transfer, is a repeat.

A term's `resolved` rows post in the order listed. So if a course has two open incompletes, the order of its two late grades decides which gets which.

Only a failed course can be in `next_retakes`. Counting only rows with credits, it must have an F, and no pass, transfer or open incomplete. Names match as for repeats, and none may be listed twice. Retakes need a `next_load`, and can't add up to more. Anything else is a mistake in the records.

## How it counts

| | GPA | Completion (earned ÷ attempted) | Credit limit |
|-|-|-|-|
| Repeat | as `repeats` says, but it replaces only as many credits as it has | attempted every time, earned once | counts every time |
| Incomplete | left out | attempted, not earned | counts, but may still be earned |
| W or NP | left out | attempted, not earned | counts |
| Transfer or P | left out | attempted and earned | counts |

There are three standards: the GPA, the completion rate, and being able to finish within the limit. A student who ends a term of study meeting all three is in good standing. Otherwise:

| During the term | Aid | After it |
|-|-|-|
| Good standing | yes | warning, or suspension if the limit can't be kept |
| Warning | yes | suspension |
| Suspension | no | suspension, until an approved appeal starts probation |
| Probation | yes | probation if there's a plan that was met and has terms left, and otherwise suspension |

A term off carries the standing over, unless it puts the limit out of reach for a student in good standing or on warning, who is then suspended. But if it posts a late grade, and the record then meets all three standards, a student on warning or probation ends it in good standing, which ends any plan. The reason is "met the standards after late grades", or `:meets_after_late_grades` in the library. A suspended student stays suspended, since sitting out never clears a suspension.

If an approved appeal neither lifts a suspension nor gives a plan to a student on probation, that term's reasons end by saying that it changed nothing. The library gives this as the review's `approval_changed_nothing`.

## Looking ahead

All of these count `next_retakes` as `repeats` says, and take every other future credit as a new course. They assume letter grades, and no late grades or transfers, which the report says under both the needs and a proposal. The load is `next_load`. Without one it's `usual_load`, or each term's share of the room under the limit, if that's less but above zero.

- **Next term's needs** are the least results that meet the standards in one term.
- **The shortest recovery plan** is proposed if the policy has `recovery`, to each student who isn't in good standing or whose record misses a standard. It has the fewest terms that `max_gpa` and `max_terms` allow, or else the report says that none fits. Its targets are the least that end it meeting the standards, but never less than the policy's own minimums. While short of the standards, a student keeps aid for 1 more term of study on warning or on probation with no plan, and for 2 in good standing. If their proposal is longer than that, it says when just meeting it loses aid.
- **An approved plan** with a number of terms is checked while the student is on probation, on a load of at least its `min_credits`. If just meeting it would end none of its remaining terms in good standing, the report says which standards the last would miss.

## Limits

- A late grade that arrives between terms belongs in a term off of its own, if it's to restore good standing before the next.
- A late grade can't say whether it's for a lecture or its lab, so a lab with an incomplete needs its own name.
- Punctuation, and full-width or accented letters, make a different course.
- A plan with no `terms` can be met forever by P grades, or by repeating a passed course.

[NOTES.md](NOTES.md) has the finer rules.

## What's proved

All 18 rules that must always hold, in [NOTES.md](NOTES.md), are proved of what `assess` returns, for any policy and student and on the conditions below. They include that a repeat earns its credits once, that nobody gets two warnings in a row, that sitting out never clears a suspension, and that meeting a plan keeps aid. [src/rules.stet](src/rules.stet) states each one.

These are proved too:

- The totals, the standards missed and the standings are as "How it counts" says, and the reason given for a standing is true. Rounding never moves a figure across a threshold.
- A late grade goes to the incomplete that NOTES.md says. An appeal that's denied or not needed changes nothing, and only another approved plan replaces a plan.
- `assess` refuses a student exactly when a late grade has no open incomplete, or a term's rows or the retakes break a limit in "The input".
- The loads and a proposal's targets are as "Looking ahead" says. Just meeting an approved plan for its forecast's `terms` misses exactly the standards that the forecast lists.

### The conditions

What's proved about needs, proposals and forecasts, which includes rules 7, 11, 12, 16 and 18, covers only *planned terms*. Each of those has the stated load, made up of the planned retakes and new courses, all with letter grades. A W, I, P or NP, any other repeat, a transfer or a late grade isn't covered. To see what one would do, replay it as another term.

| Rule | What limits its proof |
|-|-|
| 3, sitting out | No appeal is approved for those terms. |
| 4, meeting a plan | It covers the plan's terms, until the student is in good standing or another plan is approved. |
| 6, finishing | "Possible" means by passing the open incompletes, and the credits to go in new courses. The GPA may still not recover. |
| 7, next term's needs | They're the least to within a hundredth. |
| 8, failing | It covers a term whose only letter grades are Fs, on time or late, and one more F in a student's latest term. |
| 9, 13 and 15, comparing two records | Both records are accepted. |
| 11, meeting a proposal | The student may still be suspended on the way. |
| 12, the shortest plan | The student is due a proposal. It's compared with up to `max_terms` terms with no GPA above `max_gpa`, on the load in "Looking ahead". Another load might do better. |
| 16, and any forecast | "Just meeting" a plan means exactly its GPA and the fewest credits that meet it, to the hundredth. Real grades may not allow that, so a plan can be called short though everyone who meets it with letter grades recovers. |
| 18, losing aid | No term's GPA is above `max_gpa`, any retakes are in the first term, and no appeal is approved on the way. |

The proofs hold for calls that return. Overflow is checked at run time, and would take hundreds of millions of courses for one student. The ranges of numbers, blank names, and duplicate ids and term names are checked at run time too. `parse` fails on those, and a caller that builds such a value itself panics.

## What's only tested

- Reading the JSON, writing the report and the command are only tested. So where a rule says what a student is told, the assessment is proved right, but printing or leaving out that line isn't.
- Which names are blank, are duplicates or are the same course is only tested. So are what each grade is worth and which grades pass. The claims take all of these from the code.
- That the order of a term's courses never decides whether a record is accepted is only tested.
- Which reason is given when the credit limit and another both apply is only tested, and so is which of several mistakes is named.

Besides examples, the tests compare thousands of random students' reviews, retakes, proposals and forecasts with an independent model, in [src/model.tests](src/model.tests). They try every Unicode character in a name, run the built command on 20,000 students, call the library from a new program, and run this page's examples. To check everything, run `stet prove --thorough` and then `stet test --thorough --scripts`.
