{
  "policy": {"min_gpa": 2.0, "min_completion": 67, "program_credits": 30, "credit_limit": 45,
    "recovery": {"max_gpa": 3.0, "max_terms": 4}},
  "students": [
    {"id": "ann", "next_load": 8, "terms": [
      {"name": "Fall 2025", "courses": [
        {"course": "MATH 101", "credits": 4, "grade": "F"},
        {"course": "ENG 101", "credits": 3, "grade": "I"}]},
      {"name": "Spring 2026", "resolved": [{"course": "ENG 101", "grade": "D"}], "courses": [
        {"course": "BIO 110", "credits": 4, "grade": "W"}]},
      {"name": "Summer 2026", "transfers": [{"course": "HIST 100", "credits": 3}]},
      {"name": "Fall 2026",
        "appeal": {"approved": true, "plan": {"min_gpa": 2.5, "min_completion": 100, "terms": 3}},
        "courses": [{"course": "MATH 101", "credits": 4, "grade": "B-"}]}]},
    {"id": "bo", "terms": [
      {"name": "Fall 2026", "courses": [
        {"course": "WELD 100", "credits": 8, "grade": "W"},
        {"course": "WELD 110", "credits": 8, "grade": "W"}]}]}
  ]
}
