# Reviews

## 2027-01-08, of a4f18aa: no bug found

### What was tried
- A new model in exact fractions, against every line of the built command's report for 30,000 random students under 300 policies. They had every grade, reason and repeat rule, late grades, transfers, appeals, retakes, and credits from 0 to 10,000. Nothing differed.
- Odd input: numbers in other notations or out of range, nulls, repeated and misspelled fields, other encodings, control characters in names, names that look alike, the same document twice, and the report piped back in. A missing file, a folder and a full disk gave the exit codes in README.md.
- Size: one student with 2,000 terms, one with 3,000 attempts at a course, and one with 200,000 late grades. Each took under a second.
- Another program that adds the library and reads its forecast, reasons and failures.

### For the owner to decide
Each was seen in the built command, and follows a rule that's written down, but could hurt a student or pay aid wrongly. The policy is a GPA of 2, 67%, 120 credits, a limit of 180, and `recovery` of 3 and 4 terms. "ART 6 B" is a course, its credits and its grade.

1. **Should late grades clear a suspension?** Fall has ART 6 B and BIO 6 I, Spring has CHEM 6 B and ENG 6 I, and Summer only resolves both to an A. The student has 3.50 and 100%, but is "not eligible for aid next term", and is offered a recovery plan. This is the open question in NOTES.md. SPEC.md and an earlier ticket keep the suspension, but the latest ticket makes no exception for it.
2. **Should a lab's late grade be able to go to its lecture?** Spring has ART 6 B, BIO 6 I and a lab, BIO 0 I. Summer posts the lab's P, and a later term posts the lecture's F. The P earns the lecture's 6 credits and restores good standing, and the F counts for nothing: 3.00 and 100%, where the student's work gives 1.50 and 50%. A `resolved` row can't say which it's for, and nothing warns the office.
3. **Should transfers with one name be repeats of each other?** A first term has ART 3 A and three transfers of ELECTIVE for 3 credits. It ends in warning at 50%, and the report doesn't say that 6 transferred credits went unearned. Two such rows in `courses` would be refused.
4. **Should a proposal say when following it loses aid?** With a minimum completion of 60%, Fall has ART 12 F. The student is on warning, "eligible for aid next term", and is proposed 2 terms at 3.00 and 90%. They meet that with BIO 12 B, and are suspended halfway through it, unless they then appeal.
5. **Should the check of an approved plan allow for the passes that its GPA takes?** Fall and Spring each have 6 credits of C and 6 of W, and Summer has an approved plan of 3.5, 50% and 2 terms. The report says that just meeting it ends short, at 50%. But 3.5 on 12 credits of letter grades means passing at least 10.5, and two such terms end in good standing, at 68.75%. So every student who meets this plan on that load with letter grades recovers, which rule 16 seems meant to cover.
6. **Should a term with no letter grades meet a plan's GPA?** A student suspended at 1.00 has an approved plan of 3.5 and 100% with no `terms`, and takes only P courses. Every term "met the plan", and they still have aid at 1.00 with 204 credits attempted.
7. **Under `latest`, is a late grade later than a repeat that was graded before it?** Fall has ART 6 B and BIO 6 I, Spring has BIO 6 F, and Summer resolves BIO to an A. BIO's credits are earned, but the GPA keeps the F and stays at 1.50.
8. **Should these names be one course?** MATH-101 and MATH 101 earn credit twice, and so do the Turkish İNG101 and ing101, though NOTES.md says that case doesn't matter. ART S 101 and ARTS 101 earn it once.

## 2027-01-08, of eb60802: one bug, on unusual input

### The bug: a control character in a course's name lets a repeat earn credit twice
The input:

    {"policy": {"min_gpa": 2, "min_completion": 67, "program_credits": 120, "credit_limit": 180},
     "students": [{"id": "s", "terms": [
      {"name": "Fall", "courses": [{"course": "ART", "credits": 6, "grade": "B"},
                                   {"course": "BIO", "credits": 3, "grade": "W"}]},
      {"name": "Spring", "courses": [{"course": "ART\u0000", "credits": 6, "grade": "B"}]}]}]}

**The right answer:** Spring ends in suspension, with 6 of 15 credits earned. SPEC.md says that a repeat earns its credits once, and NOTES.md that names match "whatever their case, spacing and invisible characters". A NUL has no visible form, and an export of padded fields can leave one. The program does give this answer with a tab, a zero-width space or nothing in its place.

**What the program did:** it exited with 0 and printed "good standing, eligible for aid next term", with 12 of 15 earned. `\u001a`, `\u001f` and `\u007f` gave the same, and every control character but whitespace makes a new course. It also accepts `ART` and `ART\u0000` with credits in one term, and refuses a late grade for `ART\u0000` when `ART` has an open incomplete.

### What else was tried, with no bug found
- Following the report's advice: 10,676 random suspended students had their proposals approved, and met them term by term with real grades, some with retakes. All kept aid and recovered, and none was told on the way that the plan ends short or that none fits. A calling program did the same with one of the library's proposals.
- Reading: 1,860 wrong, missing or extra values, at every level of a document; every hundredth from 0 to 10,000 credits; shuffled fields; and a file cut at every byte. Course names were tried with each Unicode character in its other cases and its decomposed form.
- Files: links, a named pipe, /dev/stdin, odd file names, closed streams, and input that stalls for 70 seconds.
- Size: 500,000 students in 1.2 GB took 28 seconds and 3.7 GB of memory.

### For the owner to decide
These are gaps that README.md or NOTES.md names or allows, and that the last review didn't list. Each was seen in the built command, under that review's policy.

1. **Should finishing an incomplete mend a missed plan?** Fall has ART 12 F, and Spring has BIO 12 F. Summer has an approved plan of 3, 100% and 4 terms, with CHEM 6 A and ENG 6 I, and ends in suspension. Winter only resolves ENG to an A. The student has all As under the plan, but no aid for the next term.
2. **Should it matter which term a summer's late grade is entered on?** Spring has ART 6 B and BIO 6 I, BIO is resolved to a C, and Fall has CHEM 12 F. With the C in a Summer of its own, Fall ends in warning. With it in Fall's `resolved`, Fall ends in suspension. So the latest ticket doesn't help an office that lists only terms of study.
3. **Should passing one course again and again meet a plan?** After two terms of 12 credits of F, a student has a plan of 3, 100% and 12 credits, with no `terms`, and takes CHEM 12 A six times. Every term "met the plan". They still have aid with 12 of 96 credits earned, when finishing is impossible.
4. **Should a student be able to plan a retake of a D?** After five terms of 12 credits of D, "No recovery plan fits", and listing one in `next_retakes` stops the report for everyone. Two terms of retakes and one of new courses, all Bs, do restore good standing.
5. **Should a proposal say that it assumes no late grades?** Fall has ART 9 D and BIO 3 I, and Spring has CHEM 12 C. The proposal is one term at 2.75. The student gets 3.00, BIO becomes an F, and they're suspended at 1.91. The report prints that assumption only under next term's needs.
6. **Should ids and term names that differ by a space be refused?** "ann" and "ann " each have a term of Fs, and both keep aid, where one student would be suspended. "Fall" and "Fall ", each with the same ART 12 A, put an A student on warning. When two ids do match, the message doesn't say which id it is.
7. **Should full-width letters match ordinary ones?** ＭＡＴＨ１０１ and MATH101 earn credit twice, like the names in the last review's question 8.
