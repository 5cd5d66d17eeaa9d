// Shapes the block of bubbles for one question, or for a field that every page has.
import ./geometry { Point, Rect, Scanner, are_spaced, encloses_circle }
import ./label { Label }
import ./question { Group, Shape }

// What a block's bubbles record. The exam's field holds its code, since no sheet may differ in
// that.
pub type Field = student | page | exam(code: Text) | set | question(number: Int)

pub fn Field.text(self) -> Text {
  match self {
    :student => "student"
    :page => "page"
    :exam(_) => "exam"
    :set => "set"
    :question(number) => "q{number}"
  }
}

// `group` is a position among the block's groups.
pub data Bubble { group: Size, symbol: u8, center: Point }

pub type Block {
  pub readonly field: Field,
  pub readonly groups: List<Group>,
  pub readonly scanner: Scanner,
  pub readonly frame: Rect,
  pub readonly bubbles: List<Bubble>,
  pub readonly labels: List<Label>,
  pub readonly boxes: List<Rect>,  // If there are any, each group has one, to write its symbol in.
}
  claim every bubble in @bubbles { encloses_circle(@frame, bubble.center, @scanner.radius) }
  claim keep_clearance(@bubbles, @scanner)
  claim stand_for(@bubbles, @groups)

// Whether each group's symbols all have a bubble, and there are no other bubbles.
pub spec fn stand_for(bubbles: [Bubble], groups: [Group]) -> Bool {
  bubbles.size == groups.sum(group => group.symbols.size)
    and (every bubble in bubbles {
      bubble.group < groups.size and groups[bubble.group].symbols.has(bubble.symbol)
    })
    and every at, group in groups {
      every symbol in group.symbols {
        any bubble in bubbles { bubble.group == at and bubble.symbol == symbol }
      }
    }
}

pub spec fn keep_clearance(bubbles: [Bubble], scanner: Scanner) -> Bool {
  every j in 0..bubbles.size {
    every i in 0..j {
      are_spaced(bubbles[i].center, bubbles[j].center, 2 * scanner.radius + scanner.clearance)
    }
  }
}

// Which way each group's bubbles run.
type Direction = across | down

// Where a block's bubbles go. The groups from `point_at` on make way for a decimal point.
data Grid { corner: Point, direction: Direction, scanner: Scanner, point_at: Size? = none }
  where corner.x >= 0, corner.y >= 0

fn Grid.room_for_point(self, group: Size) -> Int {
  if @point_at is some(at) and group >= at { @scanner.radius } else { 0 }
}

fn Grid.center(self, group: Size, option: Size) -> Point {
  to_group = @scanner.radius + group * @scanner.pitch() + @room_for_point(group)
  to_option = @scanner.radius + option * @scanner.pitch()
  match @direction {
    :across => Point { x: @corner.x + to_option, y: @corner.y + to_group }
    :down => Point { x: @corner.x + to_group, y: @corner.y + to_option }
  }
}

// Whether a point is a full pitch short of this place: in an earlier group, or earlier in this one.
spec fn Grid.is_before(self, point: Point, group: Size, option: Size) -> Bool {
  pitch = 2 * @scanner.radius + @scanner.clearance
  x = point.x - @corner.x - @scanner.radius
  y = point.y - @corner.y - @scanner.radius
  (to_group, to_option) = if @direction == :across { (y, x) } else { (x, y) }
  line = group * pitch + @room_for_point(group)
  to_group + pitch <= line or (to_group == line and to_option + pitch <= option * pitch)
}

fn Grid.bubbles(self, groups: [Group]) -> List<Bubble> {
  claim stand_for(result, groups)
  claim keep_clearance(result, @scanner)
  claim every bubble in result {
    bubble.center.x >= @scanner.radius and bubble.center.y >= @scanner.radius
  }

  var bubbles = List<Bubble>()
  for at, group in groups {
    for option, symbol in group.symbols {
      invariant every bubble in bubbles { @is_before(bubble.center, at, option) }

      bubbles.push(Bubble { group: at, symbol, center: @center(at, option) })
    }
  }

  bubbles
}

// The block begins at the origin. Its labels and boxes have to be above the grid or to its left.
fn Grid.block(self, field: Field, groups: [Group], labels: [Label], boxes: [Rect]) -> Block {
  claim result.field == field and result.groups == groups and result.scanner == @scanner

  bubbles = @bubbles(groups)
  var width = 0, height = 0
  for bubble in bubbles {
    width = max(width, bubble.center.x + @scanner.radius)
    height = max(height, bubble.center.y + @scanner.radius)
  }

  frame = Rect { left: 0, top: 0, width, height }
  Block { field, groups, scanner: @scanner, frame, bubbles, labels, boxes }
}

// Returns the caption for a block's top left corner. Giving several blocks the same `widest` text
// lines up their bubbles.
pub fn caption(text: Str, widest: Str, scanner: Scanner) -> Label {
  height = scanner.diameter()
  frame = Rect { left: 0, top: 0, width: label.natural_width(widest, height), height }
  Label { frame, text, anchor: :end, is_bold: true }
}

// Returns a block with a row for each group. Each of `row_letters` is printed before its row.
pub fn rows(
  field: Field,
  caption: Label,
  groups: [Group],
  scanner: Scanner,
  row_letters: [u8] = [],
) -> Block {
  claim result.field == field and result.groups == groups and result.scanner == scanner

  left = caption.frame.right() + scanner.gap()
  var labels: List<Label> = [caption]
  for row, letter in row_letters {
    frame = Rect.square(left, row * scanner.pitch(), scanner.diameter())
    labels.push(Label { frame, text: "{Char(letter)}", anchor: :middle })
  }

  corner = Point { x: if row_letters.is_empty() { left } else { left + scanner.pitch() }, y: 0 }
  Grid { corner, direction: :across, scanner }.block(field, groups, labels, boxes: [])
}

// Returns a block with a column for each group, under a box to write in.
pub fn columns(
  field: Field,
  caption: Label,
  groups: [Group],
  scanner: Scanner,
  point_at: Size? = none,
) -> Block {
  claim result.field == field and result.groups == groups and result.scanner == scanner

  side = scanner.diameter()
  corner = Point { x: caption.frame.right() + scanner.gap(), y: side + scanner.gap() }
  grid = Grid { corner, direction: :down, scanner, point_at }
  boxes =
    List.filled_by(groups.size, at => Rect.square(grid.center(at, 0).x - scanner.radius, 0, side))

  var labels: List<Label> = [caption]
  if point_at is some(at) {
    left = boxes[at - 1].right()
    frame = Rect { left, top: side / 4, width: boxes[at].left - left, height: side * 3 / 4 }
    labels.push(Label { frame, text: "•", anchor: :middle })
  }

  grid.block(field, groups, labels, boxes)
}

pub fn for_question(number: Int, last_number: Int, shape: Shape, scanner: Scanner) -> Block {
  claim result.field == :question(number) and result.scanner == scanner
  claim shape.has_groups(result.groups)

  field: Field = :question(number)
  numbered = caption("{number}", "{last_number}", scanner)
  groups = shape.groups()
  match shape {
    :single(_) | :multiple(_) => rows(field, numbered, groups, scanner)
    :matching(count, _) =>
      rows(field, numbered, groups, scanner, question.row_letters.bytes[..count])
    :numeric(_, 0) => columns(field, numbered, groups, scanner)
    :numeric(digits, _) => columns(field, numbered, groups, scanner, point_at: 1 + digits)
  }
}

// Returns the block with its top left corner here.
pub fn Block.placed_at(self, corner: Point) -> Block {
  claim result.field == @field and result.groups == @groups and result.scanner == @scanner
  claim result.frame == Rect { ..@frame, left: corner.x, top: corner.y }

  offset = Point { x: corner.x - @frame.left, y: corner.y - @frame.top }
  Block {
    ..self,
    frame: @frame.moved(offset),
    bubbles: @bubbles.map(bubble => Bubble { ..bubble, center: bubble.center.moved(offset) }),
    labels: @labels.map(printed => printed.moved(offset)),
    boxes: @boxes.map(box => box.moved(offset)),
  }
}

// Returns a name such as "p1-q12-rowA-P", which the sheets and the map share.
pub fn Block.id_of(self, bubble: Bubble, page: Int) -> Text {
  value: Text = match bubble.symbol {
    '+' => "plus"
    '-' => "minus"
    else => "{Char(bubble.symbol)}"
  }

  "p{page + 1}-{@field.text()}-{@groups[bubble.group].name}-{value}"
}
