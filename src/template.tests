import ./fixtures { example, example_with, quiz_in_sets, with_members }

test "the marks are in the corners, with one more below the top left" {
  marks = Template(exam.read(example), 1).marks
  expect marks.printed().map(mark => (mark.left, mark.top))
    == [(1000, 1000), (19_500, 1000), (1000, 28_200), (19_500, 28_200), (1000, 2000)]
  expect marks.blank == Rect.square(19_500, 27_200, 500)
}

test "the student's and the page's numbers have ten bubbles for each digit" {
  template = Template(exam.read(example), 2)
  expect template.student.bubbles.size == 70
  expect template.page_number.bubbles.size == 20
}

test "a long title leaves the student's number where it is" {
  short = Template(exam.read(example), 1)
  long =
    Template(exam.read(example_with("Test 14", "Test 14 for the Morning Batch of Class Twelve")), 1)
  expect long.student == short.student
}

test "paper with no room for the fixed parts is refused" {
  text = each(
    example_with(`"A4"`, `"60x297"`),
    example_with(`"A4"`, `"210x80"`),
    example_with(`"margin_mm": 10`, `"margin_mm": 200`),
    example_with(`"student_digits": 7`, `"student_digits": 40`),
  )
  expect Template(exam.read(text), 1) fails Refusal { .. }
}

fn tag_corners(paper: Str, members: Str) -> List<(Int, Int)> {
  template = Template(exam.read(with_members(example_with("A4", paper), members)), 1)
  template.tags.blocks().map(tag => (tag.frame.left, tag.frame.top - template.student.frame.top))
}

test "the code goes beside the student's number, or else below it" {
  expect tag_corners("A4", `"code": "0214"`) == [(5500, 0)]
  expect tag_corners("100x297", `"code": "0214"`) == [(1000, 5760)]
}

test "paper with no room for the code is refused" {
  expect tag_corners("120x120", `"code": "1"`).size == 1
  expect tag_corners("120x120", `"code": "123456"`) fails Refusal {
    reason: "the paper has no room for the exam bubbles at this spacing",
  }
}

fn set_corner(paper: Str) -> (Int, Int) {
  template = Template(exam.read(quiz_in_sets.replace("A4", paper)), 1)
  set = template.tags.set else panic("the exam has sets")
  (set.frame.left, set.frame.top - template.student.frame.top)
}

test "the set goes under the code, or beside the student's number if only it fits there" {
  expect set_corner("A4") == (3580, 2340)
  expect set_corner("100x297") == (3580, 0)
}
