# Reviews

## 2027-01-08, of a4f18aa: no bug found

### What was tried
- A new model in exact fractions, against every line of the built command's report for 30,000 random students under 300 policies. They had every grade, reason and repeat rule, late grades, transfers, appeals, retakes, and credits from 0 to 10,000. Nothing differed.
- Odd input: numbers in other notations or out of range, nulls, repeated and misspelled fields, other encodings, control characters in names, names that look alike, the same document twice, and the report piped back in. A missing file, a folder and a full disk gave the exit codes in README.md.
- Size: one student with 2,000 terms, one with 3,000 attempts at a course, and one with 200,000 late grades. Each took under a second.
- Another program that adds the library and reads its forecast, reasons and failures.

### For the owner to decide
Each was seen in the built command, and follows a rule that's written down, but could hurt a student or pay aid wrongly. The policy is a GPA of 2, 67%, 120 credits, a limit of 180, and `recovery` of 3 and 4 terms. "ART 6 B" is a course, its credits and its grade.

1. **Should late grades clear a suspension?** Fall has ART 6 B and BIO 6 I, Spring has CHEM 6 B and ENG 6 I, and Summer only resolves both to an A. The student has 3.50 and 100%, but is "not eligible for aid next term", and is offered a recovery plan. This is the open question in NOTES.md. SPEC.md and an earlier ticket keep the suspension, but the latest ticket makes no exception for it.
2. **Should a lab's late grade be able to go to its lecture?** Spring has ART 6 B, BIO 6 I and a lab, BIO 0 I. Summer posts the lab's P, and a later term posts the lecture's F. The P earns the lecture's 6 credits and restores good standing, and the F counts for nothing: 3.00 and 100%, where the student's work gives 1.50 and 50%. A `resolved` row can't say which it's for, and nothing warns the office.
3. **Should transfers with one name be repeats of each other?** A first term has ART 3 A and three transfers of ELECTIVE for 3 credits. It ends in warning at 50%, and the report doesn't say that 6 transferred credits went unearned. Two such rows in `courses` would be refused.
4. **Should a proposal say when following it loses aid?** With a minimum completion of 60%, Fall has ART 12 F. The student is on warning, "eligible for aid next term", and is proposed 2 terms at 3.00 and 90%. They meet that with BIO 12 B, and are suspended halfway through it, unless they then appeal.
5. **Should the check of an approved plan allow for the passes that its GPA takes?** Fall and Spring each have 6 credits of C and 6 of W, and Summer has an approved plan of 3.5, 50% and 2 terms. The report says that just meeting it ends short, at 50%. But 3.5 on 12 credits of letter grades means passing at least 10.5, and two such terms end in good standing, at 68.75%. So every student who meets this plan on that load with letter grades recovers, which rule 16 seems meant to cover.
6. **Should a term with no letter grades meet a plan's GPA?** A student suspended at 1.00 has an approved plan of 3.5 and 100% with no `terms`, and takes only P courses. Every term "met the plan", and they still have aid at 1.00 with 204 credits attempted.
7. **Under `latest`, is a late grade later than a repeat that was graded before it?** Fall has ART 6 B and BIO 6 I, Spring has BIO 6 F, and Summer resolves BIO to an A. BIO's credits are earned, but the GPA keeps the F and stays at 1.50.
8. **Should these names be one course?** MATH-101 and MATH 101 earn credit twice, and so do the Turkish İNG101 and ing101, though NOTES.md says that case doesn't matter. ART S 101 and ARTS 101 earn it once.
