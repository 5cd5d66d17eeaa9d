// Exams and lists for the tests of several modules. A new exam is a Quiz with a few fields set.
import json

pub const example: Str = embed "../example/exam.json"

// The example with one piece of its text changed.
pub fn example_with(before: Str, after: Str) -> Text {
  expect example.contains(before)
  example.replace(before, after)
}

// The exam with more members, such as `"code": "7"`.
pub fn with_members(exam: Str, members: Str) -> Text {
  exam.replace(`"paper"`, members + `, "paper"`)
}

// This one has a code, three sets and every kind of question.
pub const quiz_in_sets: Str = """
  \{"title": "Quiz", "code": "0214", "sets": ["A", "B", "C"], "paper": "A4", "student_digits": 3,
   "scanner": \{"bubble_mm": 3.6, "clearance_mm": 1.2, "margin_mm": 10, "mark_mm": 5},
   "sections": [\{"title": "Physics", "questions": [
     \{"type": "single", "count": 2, "options": 4,
      "answers": \{"A": ["B", "D"], "B": ["D", "B"], "C": ["A", "C"]}},
     \{"type": "multiple", "count": 1, "options": 4,
      "answers": \{"C": ["ABD"], "A": ["AC"], "B": ["BD"]}},
     \{"type": "matching", "count": 1, "rows": 2, "options": 3,
      "answers": \{"A": ["A-PQ B-R"], "B": ["A-R B-PQ"], "C": ["A-QR B-P"]}},
     \{"type": "numeric", "count": 1, "digits": 2, "decimals": 1,
      "answers": \{"A": ["-12.5"], "B": ["3"], "C": ["0.5"]}}]}]}
  """

// As it stands, this is two single-choice questions on A4, for students with three-digit numbers.
pub data Quiz {
  title: Text = "Quiz",
  code: Text? = none,
  sets: List<Text> = [],
  paper: Text = "A4",
  bubble_mm: F64 = 3.6,
  clearance_mm: F64 = 1.2,
  student_digits: Int = 3,
  sections: List<Section> = [Section {}],
}

// Questions of one shape. A list of answers is repeated until each question has one.
pub data Section {
  title: Text = "Physics",
  count: Size = 2,
  shape: Text = `"type": "single", "options": 4`,
  answers: List<Text> = ["B", "D", "A", "C"],
  answers_by_set: List<(Text, List<Text>)> = [],  // A quiz in sets has these instead.
}

// One question in large bubbles on small paper, for students with two-digit numbers.
pub const small_quiz = Quiz {
  paper: "A5",
  bubble_mm: 4.0,
  clearance_mm: 2.0,
  student_digits: 2,
  sections: [Section { count: 1 }],
}

// Its answers aren't written in the order of its sets.
pub const two_pages_in_sets = Quiz {
  sets: ["X", "W"],
  paper: "A5",
  sections: [Section { count: 120, answers_by_set: [("W", ["D"]), ("X", ["A"])] }],
}

fn Section.json(self) -> Text {
  answers = if @answers_by_set.is_empty() {
    json.encode(@repeated(@answers))
  } else {
    json.encode(Map.of(@answers_by_set, ((set, list)) => (set, @repeated(list))))
  }

  questions = "[\{\"count\": {@count}, {@shape}, \"answers\": {answers}}]"
  "\{\"title\": {json.quote(@title)}, \"questions\": {questions}}"
}

fn Section.repeated(self, answers: [Text]) -> List<Text> {
  List.filled_by(@count, at => answers[at % answers.size])
}

// Returns the exam's file, with all of its titles on the first line.
pub fn Quiz.json(self) -> Text {
  sections = @sections.map(section => section.json()).join(", ")
  code: Text = if @code is some(digits) { `"code": ` + json.quote(digits) + "," } else { "" }
  sets: Text = if @sets.is_empty() { "" } else { `"sets": ` + json.encode(@sets) + "," }
  """
    \{"title": {json.quote(@title)}, "sections": [{sections}],
     {code} {sets} "paper": "{@paper}", "student_digits": {@student_digits},
     "scanner": \{"bubble_mm": {@bubble_mm}, "clearance_mm": {@clearance_mm},
       "margin_mm": 10, "mark_mm": 5}}
    """
}

// A list for `quiz_in_sets`. It has a blank line, and its third student names a set.
pub const seating = "105\n101\n103 , A\n\n171\n102\n104\n"

// Returns a list of students.
pub fn numbers_between(first: Int, last: Int, digits: Int) -> Text {
  List.filled_by(last - first + 1, at => "{(first + at).zero_pad(digits)}\n").join("")
}
