// Exams for the tests of several modules.

pub const example: Str = embed "../example/exam.json"

// The example with one piece of its text changed.
pub fn example_with(before: Str, after: Str) -> Text {
  expect example.contains(before)
  example.replace(before, after)
}

// An exam of one section, whose questions all have these fields and this answer.
pub fn uniform_exam(paper: Str, count: Size, fields: Str, answer: Str) -> Text {
  answers = List.filled(count, "\"{answer}\"").join(", ")
  """
    \{"title": "Quiz", "paper": "{paper}", "student_digits": 2,
     "scanner": \{"bubble_mm": 4, "clearance_mm": 2, "margin_mm": 10, "mark_mm": 5},
     "sections": [\{"title": "All", "questions": [
       \{"count": {count}, {fields}, "answers": [{answers}]}]}]}
    """
}

pub const four_options = `"type": "single", "options": 4`

// The exam with more members, such as `"code": "7"`.
pub fn with_members(exam: Str, members: Str) -> Text {
  exam.replace(`"paper"`, members + `, "paper"`)
}

pub const quiz_in_sets: Str = """
  \{"title": "Quiz", "code": "0214", "sets": ["A", "B", "C"], "paper": "A4", "student_digits": 3,
   "scanner": \{"bubble_mm": 3.6, "clearance_mm": 1.2, "margin_mm": 10, "mark_mm": 5},
   "sections": [\{"title": "Physics", "questions": [
     \{"type": "single", "count": 2, "options": 4,
      "answers": \{"A": ["B", "D"], "B": ["D", "B"], "C": ["A", "C"]}},
     \{"type": "multiple", "count": 1, "options": 4,
      "answers": \{"C": ["ABD"], "A": ["AC"], "B": ["BD"]}},
     \{"type": "matching", "count": 1, "rows": 2, "options": 3,
      "answers": \{"A": ["A-PQ B-R"], "B": ["A-R B-PQ"], "C": ["A-QR B-P"]}},
     \{"type": "numeric", "count": 1, "digits": 2, "decimals": 1,
      "answers": \{"A": ["-12.5"], "B": ["3"], "C": ["0.5"]}}]}]}
  """
