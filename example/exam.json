{
  "title": "JEE Advanced Practice Test 14",
  "paper": "A4",
  "scanner": {"bubble_mm": 3.6, "clearance_mm": 1.2, "margin_mm": 10, "mark_mm": 5},
  "student_digits": 7,
  "sections": [
    {"title": "Physics", "questions": [
      {"type": "single", "count": 6, "options": 4, "answers": ["B", "D", "A", "C", "C", "A"]},
      {"type": "multiple", "count": 4, "options": 4, "answers": ["AC", "B", "ABD", "CD"]},
      {"type": "matching", "count": 2, "rows": 4, "options": 5,
       "answers": ["A-PQ B-R C-ST D-P", "A-T B-S C-Q D-R"]},
      {"type": "numeric", "count": 2, "digits": 2, "decimals": 2, "answers": ["-12.5", "9.81"]}
    ]},
    {"title": "Chemistry", "questions": [
      {"type": "single", "count": 6, "options": 4, "answers": ["A", "A", "D", "B", "C", "B"]},
      {"type": "multiple", "count": 4, "options": 4, "answers": ["BD", "ABCD", "A", "BC"]},
      {"type": "matching", "count": 1, "rows": 4, "options": 4, "answers": ["A-Q B-P C-S D-R"]},
      {"type": "numeric", "count": 2, "digits": 3, "answers": ["-286", "14"]}
    ]},
    {"title": "Mathematics", "questions": [
      {"type": "single", "count": 6, "options": 5, "answers": ["E", "C", "B", "D", "A", "C"]},
      {"type": "multiple", "count": 4, "options": 4, "answers": ["AD", "C", "BCD", "AB"]},
      {"type": "numeric", "count": 2, "digits": 2, "decimals": 2, "answers": ["0", "-0.75"]}
    ]}
  ]
}
