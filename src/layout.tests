import ./bubble_map
import ./fixtures { Quiz, Section, example, example_with, small_quiz, with_members }

fn lay_out(text: Str) -> Layout { Layout(exam.read(text)) }

test "a section's title and each new kind of question are announced" {
  headings =
    lay_out(example).questions[..15].map(placed => placed.headings.map(line => line.text).join("/"))
  expect headings.join(",")
    == "Physics/Fill one,,,,,,Fill one or more,,,,Match each row,,Fill every column,,Chemistry/Fill one"
}

test "a tenth page gets a second digit for its number" {
  (count, pages, digits) = each((10, 1, 1), (196, 9, 1), (197, 10, 2))
  layout = lay_out(Quiz { ..small_quiz, paper: "120x160", sections: [Section { count }] }.json())
  expect (layout.page_count(), layout.template.page_number.groups.size) == (pages, digits)
}

test "a question that no column can hold stops the job" {
  wide = Section {
    title: "All",
    count: 1,
    shape: `"type": "single", "options": 26`,
    answers: ["Z"],
  }

  expect lay_out(Quiz { ..small_quiz, sections: [wide] }.json()) fails Refusal {
    reason: "All, question 1: it's too wide for a column of this paper, and can't be split",
  }

  rows = question.row_letters.bytes.map(row => "{Char(row)}-P").join(" ")
  tall = Section { ..wide, shape: `"type": "matching", "rows": 15, "options": 11`, answers: [rows] }
  expect lay_out(Quiz { ..small_quiz, sections: [tall] }.json()) fails Refusal {
    reason: "All, question 1: it's too tall for a column of this paper, and can't be split",
  }
}

test "a section's title can be read, even if it has no spaces" {
  layout = lay_out(example_with("Physics", "Physics/Chemistry/Mathematics"))
  expect layout.questions[0].headings.map(line => line.text)
    == ["Physics/Chemistry/", "Mathematics", "Fill one"]
}

fn map_of(text: Str) -> Text { bubble_map.encode("", lay_out(text)) }

type Letters = Int where 1 <= it <= 12

test "any title keeps the map, or stops the job" (words: List<Letters>, is_on_a5: Bool) {
  usual = example_with("A4", if is_on_a5 { "A5" } else { "A4" })
  title = each("JEE Advanced Practice Test 14", "Physics", "Chemistry", "Mathematics")
  reworded = "Part " + words.map(letters => "n".repeat(letters)).join(" ")
  map = map_of(usual.replace(title, reworded)) catch Refusal(refusal) {
    expect refusal.reason.contains("title") and words.size > 1
    return
  }

  expect map == map_of(usual)
}

test "other answers keep the map, and so does another code of the same length" {
  usual = with_members(example, `"code": "0214"`)
  (before, after) =
    each((`"B"`, `"A"`), ("ABD", "C"), ("A-PQ", "A-T"), ("-12.5", "3"), ("0214", "9900"))
  expect map_of(usual.replace(before, after)) == map_of(usual)
}
