import ./fixtures { example, example_with, four_options, uniform_exam }

fn lay_out(text: Str) -> Layout { Layout(exam.read(text)) }

test "a section's title and each new kind of question are announced" {
  headings =
    lay_out(example).questions[..15].map(placed => placed.headings.map(line => line.text).join("/"))
  expect headings.join(",")
    == "Physics/Fill one,,,,,,Fill one or more,,,,Match each row,,Fill every column,,Chemistry/Fill one"
}

test "a tenth page gets a second digit for its number" {
  (count, pages, digits) = each((10, 1, 1), (196, 9, 1), (197, 10, 2))
  layout = lay_out(uniform_exam("120x160", count, four_options, "A"))
  expect (layout.page_count(), layout.template.page_number.groups.size) == (pages, digits)
}

test "a question that no column can hold stops the job" {
  expect lay_out(uniform_exam("A5", 1, `"type": "single", "options": 26`, "Z")) fails Refusal {
    reason: "All, question 1: it's too wide for a column of this paper, and can't be split",
  }

  rows = question.row_letters.bytes.map(row => "{Char(row)}-P").join(" ")
  tall = uniform_exam("A5", 1, `"type": "matching", "rows": 15, "options": 11`, rows)
  expect lay_out(tall) fails Refusal {
    reason: "All, question 1: it's too tall for a column of this paper, and can't be split",
  }
}

test "a section's title can be read, even if it has no spaces" {
  layout = lay_out(example_with("Physics", "Physics/Chemistry/Mathematics"))
  expect layout.questions[0].headings.map(line => line.text)
    == ["Physics/Chemistry/", "Mathematics", "Fill one"]
}
