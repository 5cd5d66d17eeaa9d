import ./fixtures { example, example_with, quiz_in_sets, with_members }

fn refusal_of(text: Str) -> Text {
  _ = read(text) catch e { return e.reason }
  "accepted"
}

test "questions are numbered straight through the sections" {
  exam = read(example)
  expect exam.questions.map(question => question.number) == List.filled_by(39, at => at + 1)
  expect exam.questions
      .filter(question => question.starts_section)
      .map(question => "{question.number} {question.section}")
    == ["1 Physics", "15 Chemistry", "28 Mathematics"]
  expect exam.questions[25].shape == :numeric(3, 0)
  expect exam.questions[25].keys == [answer.one_each("-286")]
}

test "lengths become hundredths of a millimeter" {
  expect read(example).scanner
    == Scanner { radius: 180, clearance: 120, margin: 1000, mark_size: 500 }
  expect read_paper("A4") == Paper { width: 21_000, height: 29_700 }
  expect read_paper(each("Letter", "215.9x279.4")) == Paper { width: 21_590, height: 27_940 }
  expect read_paper(each("", "B9", "210", "210x", "0x297", "-210x297", "210.05x297", "1x10001"))
    is none
}

// ISO 216 gives the A sizes. The others are 8.5 inches by 11 and by 14.
test read_paper {
  "A3"      => Paper { width: 29_700, height: 42_000 }
  "a4"      => Paper { width: 21_000, height: 29_700 }
  "A5"      => Paper { width: 14_800, height: 21_000 }
  "LETTER"  => Paper { width: 17 * 2540 / 2, height: 11 * 2540 }
  "Legal"   => Paper { width: 17 * 2540 / 2, height: 14 * 2540 }
  "297x210" => Paper { width: 29_700, height: 21_000 }
}

test "an answer that can't be expressed is named" {
  expect refusal_of(example_with(`"-286"`, `"-285.8"`))
    == `Chemistry, question 26: its bubbles can't express "-285.8": it has too many digits after the point`
}

test "a missing answer is noticed" {
  expect refusal_of(example_with(`"-286", `, ""))
    == "Chemistry, from question 26: the count is 2, but the list has 1 answer"
}

test "an answer too many is noticed" {
  expect refusal_of(example_with(`"-286", `, `"-286", "1", `))
    == "Chemistry, from question 26: the count is 2, but the list has 3 answers"
}

test "a mistake in the file is located" {
  expect refusal_of(example_with(`"digits": 3`, `"digits": 3, "decimal": 1`))
    == `"sections[1].questions[3]": line 18: decimal isn't allowed here. Did you mean decimals?`
  expect refusal_of(example_with(`6, "options": 5`, `6, "options": 27`))
    == `line 21: "sections[2].questions[0].options": must be 2 to 26`
  expect refusal_of(example_with("1.2,", "1.25,"))
    == `line 4: "scanner.clearance_mm": must have at most 1 digits after the point`
  expect refusal_of(example_with("1.2,", "-1,"))
    == `line 4: "scanner.clearance_mm": must be 0 to 10000`
  expect refusal_of(example_with("Physics", " ")) == `line 7: "sections[0].title": can't be blank`
}

test "a code is text of one to six digits" {
  code = each("7", "0214", "000000")
  expect read(with_members(example, "\"code\": \"{code}\"")).code is some(kept) and kept == code
  expect read(example).code is none
}

test "any other code is refused" {
  code = each(`""`, `"1234567"`, `"12a"`, `" 12"`, `"-1"`, `"१"`, "214", "null")
  expect refusal_of(with_members(example, `"code": ` + code)).starts_with(`line 3: "code": `)
}

test "each set has its own key, in the order of the sets" {
  exam = read(quiz_in_sets.replace(`["A", "B", "C"]`, `["B", "C", "A"]`))
  expect exam.sets == ["B", "C", "A"]
  expect exam.questions[2].keys.map(key => key[0].utf8_lossy()) == ["BD", "ABD", "AC"]
}

test "the sets are two to eight different capitals" {
  sets = each(
    "[]",
    `["A"]`,
    `["A", "B", "A"]`,
    `["A", "b"]`,
    `["A", "BC"]`,
    `["A", ""]`,
    `["A", "É"]`,
    `["A", "B", "C", "D", "E", "F", "G", "H", "I"]`,
    `"ABC"`,
    "null",
  )
  expect refusal_of(quiz_in_sets.replace(`["A", "B", "C"]`, sets)).starts_with(`line 1: "sets`)
}

fn with_third_answers(answers: Str) -> Text {
  refusal_of(quiz_in_sets.replace(`{"C": ["ABD"], "A": ["AC"], "B": ["BD"]}`, answers))
}

test with_third_answers {
  `["A"]`                                     => "Physics, from question 3: the answers need a list for each of the sets A, B, C"
  `{"C": ["A"], "A": ["A"]}`                  => "Physics, from question 3: set B has no answers"
  `{"A": ["A"], "b": ["A"], "C": ["A"]}`      => "Physics, from question 3: set B has no answers"
  `{"A": ["A"], "B": ["A"], "C": ["A"], "D": ["A"]}` => `Physics, from question 3: the exam has no set "D"`
  `{"A": ["A"], "B": ["A"], "C": ["A"], "B": ["A"]}` => `line 7: "sections[0].questions[1].answers.B": appears twice`
  `{"A": ["A"], "B": "A", "C": ["A"]}`        => `line 7: "sections[0].questions[1].answers.B": must be a list`
  `{"A": ["A"], "B": ["A"], "C": []}`         => "Physics, from question 3, set C: the count is 1, but the list has 0 answers"
  `{"A": ["A"], "B": ["A", "B"], "C": ["A"]}` => "Physics, from question 3, set B: the count is 1, but the list has 2 answers"
}

test "an exam without sets takes only plain lists" {
  expect refusal_of(example_with(`["-286", "14"]`, each(`{"A": ["-286", "14"]}`, `{}`)))
    == "Chemistry, from question 26: the answers have to be one list, since the exam has no sets"
  expect refusal_of(example_with(`["-286", "14"]`, `"-286"`))
    == `line 18: "sections[1].questions[3].answers": must be a list`
}

test "a damaged file is read or refused, without a panic" (position: u16, new_byte: u8?) {
  var bytes = copy each(example, quiz_in_sets).bytes
  at = Int(position) % bytes.size
  if new_byte is some(byte) { bytes[at] = byte } else { bytes.truncate(at) }
  _ = refusal_of(bytes.utf8_lossy())
}
