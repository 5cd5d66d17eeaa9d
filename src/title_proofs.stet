// Why a title can't move anything: each step of the layout gives two exams that differ only in
// their titles the same places. guarantees.stet states the rule itself.
part of layout

// Whether two templates are the same, apart from what's written in their headers.
spec fn are_alike(one: Template, other: Template) -> Bool {
  one.paper == other.paper
    and one.scanner == other.scanner
    and one.marks == other.marks
    and one.header.frame == other.header.frame
    and one.student == other.student
    and one.page_number == other.page_number
    and one.tags == other.tags
}

// Whether two layouts are the same, apart from their headings.
pub spec fn Layout.lines_up_with(self, other: Layout) -> Bool {
  are_alike(@template, other.template)
    and @questions.size == other.questions.size
    and every at, placed in @questions {
      placed.slot == other.questions[at].slot and placed.block == other.questions[at].block
    }
}

// One turn of Layout.new's loop. A claim can only compare two calls of it if it's optional.
fn with_page_digits(exam: Exam, digits: Size) -> Layout? {
  arrange(exam, Template(exam, digits)) catch _ { return none }
}

spec fn needs_more_than(exam: Exam, digits: Size) -> Bool {
  with_page_digits(exam, digits) is some(layout)
    and signed_decimal(layout.page_count()).size > digits
}

proof fn templates_line_up(a: Exam, b: Exam, digits: Size) {
  require a.is_shaped_like(b)

  claim if Template(a, digits) returns one and Template(b, digits) returns other {
    are_alike(one, other)
  }
}

proof fn arrangements_line_up(a: Exam, b: Exam, one: Template, other: Template) {
  require a.is_shaped_like(b), are_alike(one, other)
  require one.paper == a.paper, one.scanner == a.scanner
  require are_digits(one.student.groups, a.student_digits), are_tags_of(one.tags, a)

  claim if arrange(a, one) returns first and arrange(b, other) returns second {
    first.lines_up_with(second)
  }

  if arrange(a, one) returns first and arrange(b, other) returns second {
    prove shape_blocks(a) == shape_blocks(b)
    prove first.columns == second.columns
    prove free_space(one, first.columns) == free_space(other, second.columns)
    if shape_items(a, shape_blocks(a), first.columns[0].width) returns items
        and shape_items(b, shape_blocks(b), second.columns[0].width) returns others {
      prove every at, item in items {
        item.block == others[at].block and item.block_top == others[at].block_top
      }

      prove items.map(item => item.height()) == others.map(item => item.height())
    }
  }
}

proof fn turns_line_up(a: Exam, b: Exam, digits: Size) {
  require a.is_shaped_like(b)

  claim if with_page_digits(a, digits) is some(first)
      and with_page_digits(b, digits) is some(second) {
    first.lines_up_with(second) and first.page_count() == second.page_count()
  }

  templates_line_up(a, b, digits)
  if Template(a, digits) returns one and Template(b, digits) returns other {
    arrangements_line_up(a, b, one, other)
  }
}

pub proof fn layouts_line_up(a: Exam, b: Exam) {
  require a.is_shaped_like(b)

  claim if Layout(a) returns first and Layout(b) returns second { first.lines_up_with(second) }

  // If one needed fewer digits for its page's number, those would have been enough for the other.
  if Layout(a) returns first and Layout(b) returns second {
    spec digits = first.template.page_number.groups.size
    spec other_digits = second.template.page_number.groups.size
    turns_line_up(a, b, digits)
    turns_line_up(a, b, other_digits)
    prove not needs_more_than(a, digits) and not needs_more_than(b, other_digits)
    prove if digits < other_digits { needs_more_than(b, digits) }
    prove if other_digits < digits { needs_more_than(a, other_digits) }
    prove digits == other_digits
  }
}
