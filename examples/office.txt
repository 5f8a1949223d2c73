ann: probation, eligible for aid next term
  Term         Appeal    Aid  Attempted  Earned   GPA  Completion  Ended in
  Fall 2025    -         yes          7       0  0.00          0%  warning
  Spring 2026  -         yes         11       3  0.42      27.27%  suspension
  Summer 2026  -         no          14       6  0.42      42.85%  suspension
  Fall 2026    approved  yes         18      10  1.97      55.55%  probation

  Fall 2025: fell short of the standards
    GPA 0.00 is below 2.00
    completion 0% is below 67%
  Spring 2026: still short after a term on warning
    GPA 0.42 is below 2.00
    completion 27.27% is below 67%
  Summer 2026: sat out, so the standing carries over
    GPA 0.42 is below 2.00
    completion 42.85% is below 67%
  Fall 2026: met the plan, though still short of the standards
    GPA 1.97 is below 2.00
    completion 55.55% is below 67%

  Credits to go: 20, with 7 to spare under the limit of 45
  To meet the plan in each of the next 2 terms:
    Term GPA: at least 2.50
    Term completion: at least 100%
  To meet the standards next term, on a load of 8 new credits, all with letter grades:
    Term GPA: at least 2.03
    Credits to pass: at least 7.42
    These assume no late grades and no transfers
  Shortest recovery plan: 1 term of 8 credits, all with letter grades
    Term GPA: at least 2.03
    Term completion: at least 92.75%
    Credits to pass: at least 7.42
    These assume no late grades and no transfers

bo: suspension, not eligible for aid next term
  Term       Appeal  Aid  Attempted  Earned  GPA  Completion  Ended in
  Fall 2026  -       yes         16       0    -          0%  suspension

  Fall 2026: can't stay within the credit limit
    completion 0% is below 67%
    finishing takes at least 46 attempted credits, and the limit is 45

  Credits to go: 30, and finishing within the limit of 45 is impossible
  To meet the standards next term, on a load of 12 new credits, all with letter grades:
    Term GPA: at least 2.00
    Credits to pass: out of reach on this load
    These assume no late grades and no transfers
  No recovery plan fits the policy on this load
