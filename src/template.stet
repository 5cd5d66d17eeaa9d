// The parts that every page has: the marks, the header, and the student's and the page's numbers.
import json { Json }
import ./block { Block }
import ./exam { Exam }
import ./geometry { Paper, Point, Rect, Scanner, all_apart, encloses }
import ./label { Label }
import ./question { are_digits, digit_groups }
import ./refusal { Refusal }

const instructions = "Fill each bubble completely, in black or blue. Don't write near the squares."

pub data Marks is Json {
  top_left: Rect,
  top_right: Rect,
  bottom_left: Rect,
  bottom_right: Rect,
  orientation: Rect,
  blank: Rect,  // Nothing is printed here, where the orientation mark lands if the sheet is turned.
}

pub fn Marks.printed(self) -> [Rect; 5] {
  [@top_left, @top_right, @bottom_left, @bottom_right, @orientation]
}

// `byline` is kept for the line that says whose sheet and which page this is.
pub data Header { frame: Rect, labels: List<Label>, byline: Rect }

pub type Template {
  pub readonly paper: Paper,
  pub readonly scanner: Scanner,
  pub readonly printable: Rect,
  pub readonly marks: Marks,
  pub readonly header: Header,
  pub readonly student: Block,
  pub readonly page_number: Block,
}
  claim @printable.left == @scanner.margin
    and @printable.width == @paper.width - 2 * @scanner.margin
  claim @printable.top == @scanner.margin
    and @printable.height == @paper.height - 2 * @scanner.margin
  claim @student.scanner == @scanner and @page_number.scanner == @scanner
  claim @student.field == :student and @page_number.field == :page
  claim are_digits(@page_number.groups, @page_number.groups.size)
  claim is_turned(@marks.orientation, @marks.blank, @paper)
  claim is_turned(@marks.top_left, @marks.bottom_right, @paper)
  claim is_turned(@marks.top_right, @marks.bottom_left, @paper)
  claim have_room(frames(@marks, @header, @student, @page_number), @printable, @scanner.clearance)

// Whether half a turn of the paper takes `from` exactly onto `to`.
spec fn is_turned(from: Rect, to: Rect, paper: Paper) -> Bool {
  to.width == from.width
    and to.left + from.left + from.width == paper.width
    and to.height == from.height
    and to.top + from.top + from.height == paper.height
    and from.width > 0
    and from.height > 0
}

spec fn have_room(parts: [Rect], area: Rect, gap: Int) -> Bool {
  all_apart(parts, gap) and every part in parts { encloses(area, part) }
}

fn frames(marks: Marks, header: Header, student: Block, page_number: Block) -> [Rect; 9] {
  [
    marks.top_left,
    marks.top_right,
    marks.bottom_left,
    marks.bottom_right,
    marks.orientation,
    marks.blank,
    header.frame,
    student.frame,
    page_number.frame,
  ]
}

// What the questions have to keep away from.
pub fn Template.obstacles(self) -> [Rect; 9] { frames(@marks, @header, @student, @page_number) }

// The distance from a corner mark's outer edge to the header, the page's number or the next mark.
// That leaves at least a mark's width blank. Questions may come nearer, as they only keep the gap.
fn mark_step(scanner: Scanner) -> Int { scanner.mark_size + max(scanner.mark_size, scanner.gap()) }

fn place_marks(area: Rect, scanner: Scanner) -> Marks {
  size = scanner.mark_size
  step = mark_step(scanner)
  right = area.right() - size
  bottom = area.bottom() - size

  Marks {
    top_left: Rect.square(area.left, area.top, size),
    top_right: Rect.square(right, area.top, size),
    bottom_left: Rect.square(area.left, bottom, size),
    bottom_right: Rect.square(right, bottom, size),
    orientation: Rect.square(area.left, area.top + step, size),
    blank: Rect.square(right, bottom - step, size),
  }
}

fn place_header(title: Str, marks: Marks, scanner: Scanner) -> Header {
  left = marks.top_left.left + mark_step(scanner)
  width = marks.top_right.right() - mark_step(scanner) - left
  if width <= 0 { fail too_small() }

  line = scanner.diameter()
  first = Rect { left, top: marks.top_left.top, width, height: 2 * line }
  var labels = label.heading(title, first)
  byline = Rect { ..first, top: first.top + labels.size * first.height, height: line * 3 / 2 }
  last = Rect { ..first, top: byline.bottom(), height: line }
  labels.push(Label { frame: last, text: instructions })
  Header { frame: Rect { ..first, height: last.bottom() + line - first.top }, labels, byline }
}

fn too_small() -> Refusal {
  Refusal {
    reason: "the paper has no room for the alignment marks, the title, "
      + "and the student and page numbers at this spacing",
  }
}

fn check_room(parts: [Rect], area: Rect, gap: Int) {
  claim succeeds == have_room(parts, area, gap)

  for at, part in parts {
    if part.left < area.left or part.right() > area.right() { fail too_small() }
    if part.top < area.top or part.bottom() > area.bottom() { fail too_small() }
    if parts[..at].any(other => other.is_near(part, gap)) { fail too_small() }
  }
}

pub fn Template.new(exam: Exam, page_digits: Size) -> Template {
  claim if succeeds {
    result.paper == exam.paper and result.scanner == exam.scanner
  }

  claim if succeeds { are_digits(result.student.groups, exam.student_digits) }
  claim if succeeds { are_digits(result.page_number.groups, page_digits) }

  (paper, scanner) = (exam.paper, exam.scanner)
  printable = Rect {
    left: scanner.margin,
    top: scanner.margin,
    width: paper.width - 2 * scanner.margin,
    height: paper.height - 2 * scanner.margin,
  }

  marks = place_marks(printable, scanner)
  header = place_header(exam.title, marks, scanner)
  student = place_student_number(exam.student_digits, marks, header, scanner)
  page_number = place_page_number(page_digits, marks, scanner)
  check_room(frames(marks, header, student, page_number), printable, scanner.clearance)
  Template { paper, scanner, printable, marks, header, student, page_number }
}

// The student's number begins the first column.
fn place_student_number(digits: Size, marks: Marks, header: Header, scanner: Scanner) -> Block {
  caption = block.caption("No.", "No.", scanner)
  top = max(marks.orientation.bottom(), header.frame.bottom()) + scanner.gap()
  block.columns(:student, caption, digit_groups("digit", digits), scanner)
    .placed_at(Point { x: marks.top_left.left, y: top })
}

// The page's number is at the foot, beside the bottom left mark.
fn place_page_number(digits: Size, marks: Marks, scanner: Scanner) -> Block {
  caption = block.caption("Page", "Page", scanner)
  shaped = block.rows(:page, caption, digit_groups("digit", digits), scanner)
  corner = marks.bottom_left
  shaped.placed_at(Point {
    x: corner.left + mark_step(scanner),
    y: corner.bottom() - shaped.frame.height,
  })
}
