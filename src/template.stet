// The parts that every page has: the marks, the header, the student's and the page's numbers, and
// the tags, which say which key marks the page.
import json { Json }
import ./block { Block }
import ./exam { Code, Exam, SetName }
import ./geometry { Paper, Point, Rect, Scanner, all_apart, are_apart, encloses }
import ./label { Label }
import ./question { Group, are_digits, digit_groups }
import ./refusal { Refusal }
import ./titles

const instructions = "Fill each bubble completely, in black or blue. Don't write near the squares."

pub data Marks is Json {
  top_left: Rect,
  top_right: Rect,
  bottom_left: Rect,
  bottom_right: Rect,
  orientation: Rect,
  blank: Rect,  // Nothing is printed here, where the orientation mark lands if the sheet is turned.
}

pub fn Marks.printed(self) -> [Rect; 5] {
  [@top_left, @top_right, @bottom_left, @bottom_right, @orientation]
}

// `byline` is kept for the line that says whose sheet and which page this is.
pub data Header { frame: Rect, labels: List<Label>, byline: Rect }

// The blocks for the exam's code and for its sets, if it has them.
pub data Tags { code: Block?, set: Block? }

pub fn Tags.blocks(self) -> List<Block> {
  claim result == just(@code) + just(@set)

  var blocks = List<Block>()
  if @code is some(code) { blocks.push(code) }
  if @set is some(set) { blocks.push(set) }
  blocks
}

spec fn just(tag: Block?) -> [Block] {
  if tag is some(shown) { [shown] } else { [] }
}

pub type Template {
  pub readonly paper: Paper,
  pub readonly scanner: Scanner,
  pub readonly printable: Rect,
  pub readonly marks: Marks,
  pub readonly header: Header,
  pub readonly student: Block,
  pub readonly page_number: Block,
  pub readonly tags: Tags,
}
  claim @printable.left == @scanner.margin
    and @printable.width == @paper.width - 2 * @scanner.margin
  claim @printable.top == @scanner.margin
    and @printable.height == @paper.height - 2 * @scanner.margin
  claim @student.scanner == @scanner and @page_number.scanner == @scanner
  claim @student.field == :student and @page_number.field == :page
  claim are_digits(@page_number.groups, @page_number.groups.size)
  claim is_turned(@marks.orientation, @marks.blank, @paper)
  claim is_turned(@marks.top_left, @marks.bottom_right, @paper)
  claim is_turned(@marks.top_right, @marks.bottom_left, @paper)
  claim have_room(frames(@marks, @header, @student, @page_number), @printable, @scanner.clearance)
  claim are_clear(@tags, frames(@marks, @header, @student, @page_number), @printable, @scanner)

// Whether half a turn of the paper takes `from` exactly onto `to`.
spec fn is_turned(from: Rect, to: Rect, paper: Paper) -> Bool {
  to.width == from.width
    and to.left + from.left + from.width == paper.width
    and to.height == from.height
    and to.top + from.top + from.height == paper.height
    and from.width > 0
    and from.height > 0
}

spec fn have_room(parts: [Rect], area: Rect, gap: Int) -> Bool {
  all_apart(parts, gap) and every part in parts { encloses(area, part) }
}

spec fn is_clear(tag: Block, parts: [Rect], area: Rect, scanner: Scanner) -> Bool {
  tag.scanner == scanner
    and encloses(area, tag.frame)
    and every part in parts { are_apart(part, tag.frame, scanner.clearance) }
}

spec fn are_clear(tags: Tags, parts: [Rect], area: Rect, scanner: Scanner) -> Bool {
  (if tags.code is some(code) { is_clear(code, parts, area, scanner) })
    and (if tags.set is some(set) { is_clear(set, parts, area, scanner) })
    and if tags.code is some(code) and tags.set is some(set) {
      are_apart(code.frame, set.frame, scanner.clearance)
    }
}

fn frames(marks: Marks, header: Header, student: Block, page_number: Block) -> [Rect; 9] {
  [
    marks.top_left,
    marks.top_right,
    marks.bottom_left,
    marks.bottom_right,
    marks.orientation,
    marks.blank,
    header.frame,
    student.frame,
    page_number.frame,
  ]
}

// What the questions have to keep away from.
pub fn Template.obstacles(self) -> List<Rect> {
  claim result.has(@student.frame) and result.has(@page_number.frame)
  claim every tag in @tags.blocks() { result.has(tag.frame) }

  frames(@marks, @header, @student, @page_number) + @tags.blocks().map(tag => tag.frame)
}

// The distance from a corner mark's outer edge to the header, the page's number or the next mark.
// That leaves at least a mark's width blank. Questions may come nearer, as they only keep the gap.
fn mark_step(scanner: Scanner) -> Int { scanner.mark_size + max(scanner.mark_size, scanner.gap()) }

fn place_marks(area: Rect, scanner: Scanner) -> Marks {
  size = scanner.mark_size
  step = mark_step(scanner)
  right = area.right() - size
  bottom = area.bottom() - size

  Marks {
    top_left: Rect.square(area.left, area.top, size),
    top_right: Rect.square(right, area.top, size),
    bottom_left: Rect.square(area.left, bottom, size),
    bottom_right: Rect.square(right, bottom, size),
    orientation: Rect.square(area.left, area.top + step, size),
    blank: Rect.square(right, bottom - step, size),
  }
}

fn place_header(title: Str, marks: Marks, scanner: Scanner) -> Header {
  left = marks.top_left.left + mark_step(scanner)
  width = marks.top_right.right() - mark_step(scanner) - left
  if width <= 0 { fail too_small() }

  line = scanner.diameter()
  first = Rect { left, top: marks.top_left.top, width, height: 2 * line }
  var labels = titles.fit(title, first) else fail Refusal {
    reason: "the exam's title is too long for this paper, even on two lines at half size",
  }

  byline = Rect { ..first, top: first.bottom(), height: line * 3 / 2 }
  last = Rect { ..first, top: byline.bottom(), height: line }
  labels.push(Label { frame: last, text: instructions })
  Header { frame: Rect { ..first, height: last.bottom() + line - first.top }, labels, byline }
}

fn too_small() -> Refusal {
  Refusal {
    reason: "the paper has no room for the alignment marks, the title, "
      + "and the student and page numbers at this spacing",
  }
}

fn fits(part: Rect, others: [Rect], area: Rect, gap: Int) -> Bool {
  if part.left < area.left or part.right() > area.right() { return false }
  if part.top < area.top or part.bottom() > area.bottom() { return false }
  not others.any(other => other.is_near(part, gap))
}

fn check_room(parts: [Rect], area: Rect, gap: Int) {
  claim succeeds == have_room(parts, area, gap)

  for at, part in parts {
    if not fits(part, parts[..at], area, gap) { fail too_small() }
  }
}

// Whether there's a tag for the code and one for the sets, just if the exam has them.
pub spec fn are_tags_of(tags: Tags, exam: Exam) -> Bool {
  (if tags.code is some(tag) {
    exam.code is some(code) and is_for_code(tag, code)
  } else {
    exam.code is none
  })
    and if tags.set is some(tag) {
      not exam.sets.is_empty() and is_for_sets(tag, exam.sets)
    } else {
      exam.sets.is_empty()
    }
}

spec fn is_for_code(tag: Block, code: Text) -> Bool {
  tag.field is :exam(held) and held == code and are_digits(tag.groups, code.size)
}

spec fn is_for_sets(tag: Block, sets: [SetName]) -> Bool {
  tag.field == :set and tag.groups.size == 1 and tag.groups[0].symbols == sets.map(name => name[0])
}

pub fn Template.new(exam: Exam, page_digits: Size) -> Template {
  claim if succeeds {
    result.paper == exam.paper and result.scanner == exam.scanner
  }

  claim if succeeds { are_digits(result.student.groups, exam.student_digits) }
  claim if succeeds { are_digits(result.page_number.groups, page_digits) }
  claim if succeeds { are_tags_of(result.tags, exam) }

  (paper, scanner) = (exam.paper, exam.scanner)
  printable = Rect {
    left: scanner.margin,
    top: scanner.margin,
    width: paper.width - 2 * scanner.margin,
    height: paper.height - 2 * scanner.margin,
  }

  marks = place_marks(printable, scanner)
  header = place_header(exam.title, marks, scanner)
  student = place_student_number(exam.student_digits, marks, header, scanner)
  page_number = place_page_number(page_digits, marks, scanner)
  parts = frames(marks, header, student, page_number)
  check_room(parts, printable, scanner.clearance)
  tags = place_tags(exam, student.frame, parts, printable)
  Template { paper, scanner, printable, marks, header, student, page_number, tags }
}

// The student's number begins the first column.
fn place_student_number(digits: Size, marks: Marks, header: Header, scanner: Scanner) -> Block {
  caption = block.caption("No.", "No.", scanner)
  top = max(marks.orientation.bottom(), header.frame.bottom()) + scanner.gap()
  block.columns(:student, caption, digit_groups("digit", digits), scanner)
    .placed_at(Point { x: marks.top_left.left, y: top })
}

// The page's number is at the foot, beside the bottom left mark.
fn place_page_number(digits: Size, marks: Marks, scanner: Scanner) -> Block {
  caption = block.caption("Page", "Page", scanner)
  shaped = block.rows(:page, caption, digit_groups("digit", digits), scanner)
  corner = marks.bottom_left
  shaped.placed_at(Point {
    x: corner.left + mark_step(scanner),
    y: corner.bottom() - shaped.frame.height,
  })
}

fn shape_code(code: Code, scanner: Scanner) -> Block {
  caption = block.caption("Exam", "Exam", scanner)
  block.rows(:exam(code), caption, digit_groups("digit", code.size), scanner)
}

fn shape_set(sets: [SetName], scanner: Scanner) -> Block {
  choice = Group { name: "choice", symbols: sets.map(name => name[0]) }
  block.rows(:set, block.caption("Set", "Set", scanner), [choice], scanner)
}

fn tag_spacing(scanner: Scanner) -> Int { scanner.diameter() + scanner.gap() }

// Puts a tag at the first corner that has room for it, and moves that corner down past it.
fn place_tag(tag: Block, edit corners: [Point], taken: [Rect], area: Rect) -> Block {
  claim if succeeds { is_clear(result, taken, area, tag.scanner) }
  claim if succeeds { result.field == tag.field and result.groups == tag.groups }

  gap = tag.scanner.gap()
  at = corners.find_where(corner => fits(tag.placed_at(corner).frame, taken, area, gap))
    else fail Refusal {
      reason: "the paper has no room for the {tag.field.text()} bubbles at this spacing",
    }

  placed = tag.placed_at(corners[at])
  corners[at].y += tag.frame.height + tag_spacing(tag.scanner)
  placed
}

// The tags are stacked beside the student's number, where they displace the fewest questions. One
// that has no room there goes below it.
fn place_tags(exam: Exam, student: Rect, parts: [Rect], area: Rect) -> Tags {
  claim if succeeds {
    are_tags_of(result, exam) and are_clear(result, parts, area, exam.scanner)
  }

  scanner = exam.scanner
  beside = Point { x: student.right() + tag_spacing(scanner), y: student.top }
  below = Point { x: student.left, y: student.bottom() + tag_spacing(scanner) }

  var corners = [beside, below], tags = Tags { code: none, set: none }
  if exam.code is some(code) {
    tags.code = place_tag(shape_code(code, scanner), edit corners, parts, area)
  }

  if not exam.sets.is_empty() {
    taken = parts + tags.blocks().map(tag => tag.frame)
    tags.set = place_tag(shape_set(exam.sets, scanner), edit corners, taken, area)
  }

  tags
}
