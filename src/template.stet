// The parts that every page has: the marks, the header, the student's and the page's numbers, and
// the tags, which say which key marks the page.
import json { Json }
import ./block { Block }
import ./exam { Exam, SetName }
import ./geometry { Paper, Point, Rect, Scanner, all_apart, are_apart, encloses }
import ./label { Label }
import ./question { Group, are_digits, digit_groups }
import ./refusal { Refusal }

const instructions = "Fill each bubble completely, in black or blue. Don't write near the squares."

pub data Marks is Json {
  top_left: Rect,
  top_right: Rect,
  bottom_left: Rect,
  bottom_right: Rect,
  orientation: Rect,
  blank: Rect,  // Nothing is printed here, where the orientation mark lands if the sheet is turned.
}

pub fn Marks.printed(self) -> [Rect; 5] {
  [@top_left, @top_right, @bottom_left, @bottom_right, @orientation]
}

// `byline` is kept for the line that says whose sheet and which page this is.
pub data Header { frame: Rect, labels: List<Label>, byline: Rect }

pub type Template {
  pub readonly paper: Paper,
  pub readonly scanner: Scanner,
  pub readonly printable: Rect,
  pub readonly marks: Marks,
  pub readonly header: Header,
  pub readonly student: Block,
  pub readonly page_number: Block,
  pub readonly tags: List<Block>,
}
  claim @printable.left == @scanner.margin
    and @printable.width == @paper.width - 2 * @scanner.margin
  claim @printable.top == @scanner.margin
    and @printable.height == @paper.height - 2 * @scanner.margin
  claim @student.scanner == @scanner and @page_number.scanner == @scanner
  claim @student.field == :student and @page_number.field == :page
  claim are_digits(@page_number.groups, @page_number.groups.size)
  claim is_turned(@marks.orientation, @marks.blank, @paper)
  claim is_turned(@marks.top_left, @marks.bottom_right, @paper)
  claim is_turned(@marks.top_right, @marks.bottom_left, @paper)
  claim have_room(frames(@marks, @header, @student, @page_number), @printable, @scanner.clearance)
  claim are_clear(@tags, frames(@marks, @header, @student, @page_number), @printable, @scanner)

// Whether half a turn of the paper takes `from` exactly onto `to`.
spec fn is_turned(from: Rect, to: Rect, paper: Paper) -> Bool {
  to.width == from.width
    and to.left + from.left + from.width == paper.width
    and to.height == from.height
    and to.top + from.top + from.height == paper.height
    and from.width > 0
    and from.height > 0
}

spec fn have_room(parts: [Rect], area: Rect, gap: Int) -> Bool {
  all_apart(parts, gap) and every part in parts { encloses(area, part) }
}

spec fn are_clear(tags: [Block], parts: [Rect], area: Rect, scanner: Scanner) -> Bool {
  every at, tag in tags {
    tag.scanner == scanner
      and encloses(area, tag.frame)
      and (every part in parts { are_apart(part, tag.frame, scanner.clearance) })
      and every earlier in 0..at { are_apart(tags[earlier].frame, tag.frame, scanner.clearance) }
  }
}

fn frames(marks: Marks, header: Header, student: Block, page_number: Block) -> [Rect; 9] {
  [
    marks.top_left,
    marks.top_right,
    marks.bottom_left,
    marks.bottom_right,
    marks.orientation,
    marks.blank,
    header.frame,
    student.frame,
    page_number.frame,
  ]
}

// What the questions have to keep away from, besides the tags.
pub fn Template.obstacles(self) -> [Rect; 9] { frames(@marks, @header, @student, @page_number) }

// The distance from a corner mark's outer edge to the header, the page's number or the next mark.
// That leaves at least a mark's width blank. Questions may come nearer, as they only keep the gap.
fn mark_step(scanner: Scanner) -> Int { scanner.mark_size + max(scanner.mark_size, scanner.gap()) }

fn place_marks(area: Rect, scanner: Scanner) -> Marks {
  size = scanner.mark_size
  step = mark_step(scanner)
  right = area.right() - size
  bottom = area.bottom() - size

  Marks {
    top_left: Rect.square(area.left, area.top, size),
    top_right: Rect.square(right, area.top, size),
    bottom_left: Rect.square(area.left, bottom, size),
    bottom_right: Rect.square(right, bottom, size),
    orientation: Rect.square(area.left, area.top + step, size),
    blank: Rect.square(right, bottom - step, size),
  }
}

fn place_header(title: Str, marks: Marks, scanner: Scanner) -> Header {
  left = marks.top_left.left + mark_step(scanner)
  width = marks.top_right.right() - mark_step(scanner) - left
  if width <= 0 { fail too_small() }

  line = scanner.diameter()
  first = Rect { left, top: marks.top_left.top, width, height: 2 * line }
  var labels = label.heading(title, first) else fail Refusal {
    reason: "the exam's title is too long for this paper, even on two lines at half size",
  }

  byline = Rect { ..first, top: first.bottom(), height: line * 3 / 2 }
  last = Rect { ..first, top: byline.bottom(), height: line }
  labels.push(Label { frame: last, text: instructions })
  Header { frame: Rect { ..first, height: last.bottom() + line - first.top }, labels, byline }
}

fn too_small() -> Refusal {
  Refusal {
    reason: "the paper has no room for the alignment marks, the title, "
      + "and the student and page numbers at this spacing",
  }
}

fn fits(part: Rect, others: [Rect], area: Rect, gap: Int) -> Bool {
  if part.left < area.left or part.right() > area.right() { return false }
  if part.top < area.top or part.bottom() > area.bottom() { return false }
  not others.any(other => other.is_near(part, gap))
}

fn check_room(parts: [Rect], area: Rect, gap: Int) {
  claim succeeds == have_room(parts, area, gap)

  for at, part in parts {
    if not fits(part, parts[..at], area, gap) { fail too_small() }
  }
}

// Whether there's a tag for the exam's code, if it has one, and then for its sets, and no other.
pub spec fn are_tags_of(tags: [Block], exam: Exam) -> Bool {
  set_at = if exam.code is none { 0 } else { 1 }
  tags.size == set_at + (if exam.sets.is_empty() { 0 } else { 1 })
    and (if exam.code is some(code) { is_for_code(tags[0], code) } else { true })
    and (exam.sets.is_empty() or is_for_sets(tags[set_at], exam.sets))
}

spec fn is_for_code(tag: Block, code: Text) -> Bool {
  tag.field is :exam(held) and held == code and are_digits(tag.groups, code.size)
}

spec fn is_for_sets(tag: Block, sets: [SetName]) -> Bool {
  tag.field == :set and tag.groups.size == 1 and tag.groups[0].symbols == sets.map(name => name[0])
}

pub fn Template.new(exam: Exam, page_digits: Size) -> Template {
  claim if succeeds {
    result.paper == exam.paper and result.scanner == exam.scanner
  }

  claim if succeeds { are_digits(result.student.groups, exam.student_digits) }
  claim if succeeds { are_digits(result.page_number.groups, page_digits) }
  claim if succeeds { are_tags_of(result.tags, exam) }

  (paper, scanner) = (exam.paper, exam.scanner)
  printable = Rect {
    left: scanner.margin,
    top: scanner.margin,
    width: paper.width - 2 * scanner.margin,
    height: paper.height - 2 * scanner.margin,
  }

  marks = place_marks(printable, scanner)
  header = place_header(exam.title, marks, scanner)
  student = place_student_number(exam.student_digits, marks, header, scanner)
  page_number = place_page_number(page_digits, marks, scanner)
  parts = frames(marks, header, student, page_number)
  check_room(parts, printable, scanner.clearance)
  tags = place_tags(shape_tags(exam), student.frame, parts, printable, scanner)
  Template { paper, scanner, printable, marks, header, student, page_number, tags }
}

// The student's number begins the first column.
fn place_student_number(digits: Size, marks: Marks, header: Header, scanner: Scanner) -> Block {
  caption = block.caption("No.", "No.", scanner)
  top = max(marks.orientation.bottom(), header.frame.bottom()) + scanner.gap()
  block.columns(:student, caption, digit_groups("digit", digits), scanner)
    .placed_at(Point { x: marks.top_left.left, y: top })
}

// The page's number is at the foot, beside the bottom left mark.
fn place_page_number(digits: Size, marks: Marks, scanner: Scanner) -> Block {
  caption = block.caption("Page", "Page", scanner)
  shaped = block.rows(:page, caption, digit_groups("digit", digits), scanner)
  corner = marks.bottom_left
  shaped.placed_at(Point {
    x: corner.left + mark_step(scanner),
    y: corner.bottom() - shaped.frame.height,
  })
}

fn shape_tags(exam: Exam) -> List<Block> {
  claim are_tags_of(result, exam) and every tag in result { tag.scanner == exam.scanner }

  var tags = List<Block>()
  if exam.code is some(code) {
    caption = block.caption("Exam", "Exam", exam.scanner)
    tags.push(block.rows(:exam(code), caption, digit_groups("digit", code.size), exam.scanner))
  }

  if not exam.sets.is_empty() {
    choice = Group { name: "choice", symbols: exam.sets.map(name => name[0]) }
    tags.push(block.rows(:set, block.caption("Set", "Set", exam.scanner), [choice], exam.scanner))
  }

  tags
}

// The tags are stacked beside the student's number, where they displace the fewest questions. One
// that has no room there goes below it.
fn place_tags(
  shaped: [Block],
  student: Rect,
  parts: [Rect],
  area: Rect,
  scanner: Scanner,
) -> List<Block> {
  proved require every tag in shaped { tag.scanner == scanner }

  claim if succeeds { are_clear(result, parts, area, scanner) }
  claim if succeeds {
    result.size == shaped.size and every at, tag in result {
      tag.field == shaped[at].field and tag.groups == shaped[at].groups
    }
  }

  space = scanner.diameter() + scanner.gap()
  beside = Point { x: student.right() + space, y: student.top }
  below = Point { x: student.left, y: student.bottom() + space }

  var corners = [beside, below], tags = List<Block>()
  for tag in shaped {
    taken = parts + tags.map(earlier => earlier.frame)
    at = corners.find_where(corner => fits(tag.placed_at(corner).frame, taken, area, scanner.gap()))
      else fail Refusal {
        reason: "the paper has no room for the {tag.field.text()} bubbles at this spacing",
      }

    tags.push(tag.placed_at(corners[at]))
    corners[at].y += tag.frame.height + space
  }

  tags
}
