// Lays an exam's questions out on pages. The sheets and the map are both made from the result.
part title_proofs

import json
import ./block { Block }
import ./exam { Exam, Question }
import ./geometry { Point, Rect, Scanner, are_apart, encloses }
import ./label { Label }
import ./packing { Slot, Space, precedes, run_left_to_right }
import ./question { Shape, are_digits }
import ./refusal { Refusal }
import ./template { Template, are_tags_of }
import ./titles

// A question's block, below any headings: the lines of its section's title, and an instruction.
// They're placed as one, so a heading is never left at the foot of a column.
data Item { headings: List<Label>, block: Block, block_top: Size }

pub data Placed { slot: Slot, headings: List<Label>, block: Block }

pub type Layout {
  pub readonly template: Template,
  pub readonly columns: List<Rect>,
  pub readonly questions: List<Placed>,
}
  claim every column in @columns { encloses(@template.printable, column) }
  claim run_left_to_right(@columns, @template.scanner.clearance)
  claim every placed in @questions { is_well_placed(placed, @columns, @template) }
  claim every j in 0..@questions.size {
    every i in 0..j {
      precedes(@questions[i].slot, @questions[j].slot, @template.scanner.clearance)
    }
  }

spec fn is_well_placed(placed: Placed, columns: [Rect], template: Template) -> Bool {
  0 <= placed.slot.page
    and 0 <= placed.slot.column < columns.size
    and encloses(columns[placed.slot.column], placed.slot.frame)
    and encloses(placed.slot.frame, placed.block.frame)
    and placed.block.scanner == template.scanner
    and every obstacle in template.obstacles() {
      are_apart(placed.slot.frame, obstacle, template.scanner.clearance)
    }
}

table instruction(shape: Shape) -> Str {
  :single(_)      => "Fill one"
  :multiple(_)    => "Fill one or more"
  :matching(_, _) => "Match each row"
  :numeric(_, _)  => "Fill every column"
}

fn title_room(width: Int, scanner: Scanner) -> Rect {
  Rect { left: 0, top: 0, width, height: scanner.diameter() * 3 / 2 }
}

// Returns the lines of the title above each question. Only a section's first question has any.
fn set_titles(questions: [Question], room: Rect) -> List<List<Label>> {
  List.filled_by(questions.size, at => {
    if not questions[at].starts_section { return [] }
    titles.fit(questions[at].section, room) else {
      section = questions[..=at].count(asked => asked.starts_section)
      fail Refusal {
        reason: "the title of section {section}, {json.quote(questions[at].section)}, "
          + "is too long for a column, even on two lines at half size",
      }
    }
  })
}

// Each change in the kind of question gets a line that says how to answer it.
fn shape_item(
  question: Question,
  previous: Shape?,
  title: [Label],
  take block: Block,
  width: Int,
) -> Item {
  claim result.block == old block

  line = block.scanner.diameter()
  var headings = copy title
  var top = if question.starts_section { title_room(width, block.scanner).height } else { 0 }

  text = instruction(question.shape)
  if question.starts_section or previous.map(shape => instruction(shape)) != text {
    headings.push(Label { frame: Rect { left: 0, top, width, height: line }, text })
    top += line + block.scanner.gap()
  }

  Item { headings, block, block_top: top }
}

// A block of several lines is followed by a blank one, or it would run together with the next.
fn Item.height(self) -> Size {
  blank_line = if @block.groups.size > 1 { @block.scanner.diameter() } else { 0 }
  @block_top + @block.frame.height + blank_line
}

fn Item.place(self, slot: Slot) -> Placed {
  corner = Point { x: slot.frame.left, y: slot.frame.top }
  Placed {
    slot,
    headings: @headings.map(heading => heading.moved(corner)),
    block: @block.placed_at(Point { ..corner, y: corner.y + @block_top }),
  }
}

fn does_not_fit(question: Question, how: Str) -> Refusal {
  Refusal {
    reason: "{question.section}, question {question.number}: "
      + "it's too {how} for a column of this paper, and can't be split",
  }
}

// Whether the layout has each of the exam's questions once, in order and in its shape, on its paper
// and at its spacing.
pub spec fn Layout.is_of(self, exam: Exam) -> Bool {
  @template.paper == exam.paper
    and @template.scanner == exam.scanner
    and are_digits(@template.student.groups, exam.student_digits)
    and are_tags_of(@template.tags, exam)
    and @questions.size == exam.questions.size
    and every at, question in exam.questions {
      @questions[at].block.field == :question(question.number)
        and question.shape.has_groups(@questions[at].block.groups)
    }
}

fn shape_blocks(exam: Exam) -> List<Block> {
  count = exam.questions.size
  exam.questions.map(asked => block.for_question(asked.number, count, asked.shape, exam.scanner))
}

fn shape_items(exam: Exam, blocks: [Block], width: Int) -> List<Item> {
  questions = exam.questions
  title_lines = set_titles(questions, title_room(width, exam.scanner))
  List.filled_by(questions.size, at => {
    shape_item(questions[at], questions.get(at - 1)?.shape, title_lines[at], blocks[at], width)
  })
}

// Questions stay an extra bubble's width from the student's number and the tags, so that those
// aren't read as answers. A tag can have questions on any side. The student's number begins the
// first column, so it only gets that space to its right and below. Adding it above would move the
// questions that fit there on paper with large marks, and so change those exams' maps.
fn free_space(template: Template, columns: [Rect]) -> Space {
  extra = template.scanner.diameter()
  var obstacles = template.obstacles()
  obstacles.push(template.student.frame.grown(extra))
  obstacles.append(template.tags.blocks().map(tag => tag.frame.padded(extra)))

  Space { columns, obstacles, gap: template.scanner.gap() }
}

// All columns are wide enough for the widest block, so any block can go in any column.
fn arrange(exam: Exam, template: Template) -> Layout {
  require template.paper == exam.paper, template.scanner == exam.scanner
  proved require are_digits(template.student.groups, exam.student_digits)
  proved require are_tags_of(template.tags, exam)

  claim if succeeds { result.is_of(exam) and result.template == template }

  blocks = shape_blocks(exam)
  widest = blocks.find_max_by(shaped => shaped.frame.width) else panic("an exam has questions")
  columns = packing.divide(template.printable, blocks[widest].frame.width, exam.scanner.pitch())
  if columns.is_empty() { fail does_not_fit(exam.questions[widest], "wide") }

  items = shape_items(exam, blocks, columns[0].width)
  slots = free_space(template, columns).pack(items.map(item => item.height())) catch e {
    fail does_not_fit(exam.questions[e.item], "tall")
  }

  Layout {
    template,
    columns,
    questions: List.filled_by(items.size, at => items[at].place(slots[at])),
  }
}

// Whether the page's block has a line of bubbles for each digit of this number.
pub spec fn Layout.can_number(self, number: Int) -> Bool {
  signed_decimal(number).size <= @template.page_number.groups.size
}

proof fn smaller_is_no_longer(small: Int, large: Int) {
  require 0 <= small <= large

  claim decimal(small).size <= decimal(large).size

  if small >= 10 { smaller_is_no_longer(small / 10, large / 10) }
}

pub fn Layout.new(exam: Exam) -> Layout {
  // It has the fewest digits for the page's number that are enough.
  claim if succeeds {
    digits = result.template.page_number.groups.size
    digits >= 1
      and with_page_digits(exam, digits) == result
      and every fewer in 1..digits { needs_more_than(exam, fewer) }
  }

  claim if succeeds { result.is_of(exam) }
  claim if succeeds {
    every number in 1..=result.page_count() { result.can_number(number) }
  } by {
    smaller_is_no_longer(number, result.page_count())
  }

  // The page's number takes room, and how much depends on how many pages there turn out to be.
  var page_digits = 1
  loop {
    invariant page_digits >= 1 and every fewer in 1..page_digits { needs_more_than(exam, fewer) }

    layout = arrange(exam, Template(exam, page_digits))
    if "{layout.page_count()}".size <= page_digits { return layout }
    page_digits += 1
  }
}

pub fn Layout.page_count(self) -> Size {
  claim every placed in @questions { 0 <= placed.slot.page < result }

  if @questions.last() is some(last) { last.slot.page + 1 } else { 0 }
}

spec fn is_clear(shown: Block, template: Template) -> Bool {
  shown.scanner == template.scanner
    and encloses(template.printable, shown.frame)
    and are_apart(shown.frame, template.marks.blank, template.scanner.clearance)
    and every mark in template.marks.printed() {
      are_apart(shown.frame, mark, template.scanner.clearance)
    }
}

// Returns every block that's printed on a page, which counts from 0.
pub fn Layout.blocks_on(self, page: Int) -> List<Block> {
  claim result
    == [@template.student, @template.page_number]
      + @template.tags.blocks()
      + @questions.filter(placed => placed.slot.page == page).map(placed => placed.block)
  claim every shown in result { is_clear(shown, @template) }
  claim every j in 0..result.size {
    every i in 0..j {
      are_apart(result[i].frame, result[j].frame, @template.scanner.clearance)
    }
  }

  var blocks: List<Block> = [@template.student, @template.page_number]
  blocks.append(@template.tags.blocks())
  for at, placed in @questions {
    invariant every later in at..@questions.size {
      every shown in blocks {
        @questions[later].slot.page != page
          or are_apart(shown.frame, @questions[later].block.frame, @template.scanner.clearance)
      }
    }

    if placed.slot.page == page { blocks.push(placed.block) }
  }

  blocks
}

pub fn Layout.headings_on(self, page: Int) -> List<Label> {
  var headings = copy @template.header.labels
  for placed in @questions {
    if placed.slot.page == page { headings.extend(placed.headings) }
  }

  headings
}
