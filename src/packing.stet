// Fits items into columns in reading order: down each column, across the page, then overleaf.
import ./geometry { Rect, are_apart, encloses }

// The room on each page. Items keep `gap` away from the obstacles, and from each other.
pub data Space { columns: List<Rect>, obstacles: List<Rect>, gap: Int }

// Where an item goes. Pages and columns count from 0, and the frame is as wide as its column.
pub data Slot { page: Int, column: Int, frame: Rect }

// This item has no room even on a page of its own.
pub data TooTall { item: Size }

pub spec fn run_left_to_right(columns: [Rect], gap: Int) -> Bool {
  every j in 0..columns.size {
    every i in 0..j { columns[i].left + columns[i].width + gap <= columns[j].left }
  }
}

// Divides an area into as many equal columns as have at least this width. There may be none.
pub fn divide(area: Rect, min_width: Int, gap: Int) -> List<Rect> {
  require min_width > 0, gap >= 0

  claim every column in result { encloses(area, column) and column.width >= min_width }
  claim run_left_to_right(result, gap)
  claim result.is_empty() == (area.width < min_width)

  if area.width < min_width { return [] }
  count = (area.width + gap) / (min_width + gap)
  stride = (area.width + gap) / count
  List.filled_by(count, at => Rect { ..area, left: area.left + at * stride, width: stride - gap })
}

spec fn Space.is_free(self, frame: Rect) -> Bool {
  every obstacle in @obstacles { are_apart(frame, obstacle, @gap) }
}

// Slides an item down a column from `top`, until it's clear of every obstacle.
fn Space.first_fit(self, column: Rect, top: Int, height: Int) -> Rect? {
  claim if result is some(found) {
    found == Rect { ..column, top: found.top, height }
      and top <= found.top
      and found.top + height <= column.top + column.height
      and @is_free(found)
  }

  var frame = Rect { ..column, top, height }
  while @obstacles.first_where(obstacle => frame.is_near(obstacle, @gap)) is some(met) {
    frame.top = met.bottom() + @gap
  }

  if frame.bottom() <= column.bottom() { frame } else { none }
}

pub spec fn Space.holds(self, slot: Slot, height: Int) -> Bool {
  0 <= slot.column < @columns.size
    and encloses(@columns[slot.column], slot.frame)
    and slot.frame.width == @columns[slot.column].width
    and slot.frame.height == height
    and @is_free(slot.frame)
}

// Looks for room from the top of this column, and then in the later ones on the same page.
fn Space.fit_from_column(self, page: Int, first: Size, height: Int) -> Slot? {
  claim if result is some(slot) {
    @holds(slot, height) and slot.page == page and slot.column >= first
  }

  for column in first..@columns.size {
    if @first_fit(@columns[column], @columns[column].top, height) is some(frame) {
      return Slot { page, column, frame }
    }
  }

  none
}

pub spec fn precedes(a: Slot, b: Slot, gap: Int) -> Bool {
  if a.page != b.page { return a.page < b.page }
  if a.column != b.column { return a.column < b.column }
  a.frame.top + a.frame.height + gap <= b.frame.top
}

fn Space.fit_after(self, last: Slot, height: Int) -> Slot? {
  if @first_fit(@columns[last.column], last.frame.bottom() + @gap, height) is some(frame) {
    return Slot { ..last, frame }
  }

  @fit_from_column(last.page, last.column + 1, height)
    else @fit_from_column(last.page + 1, 0, height)
}

pub fn Space.pack(self, heights: [Size]) -> List<Slot> {
  require @gap >= 0

  // Each item is whole inside one column, and clear of the obstacles.
  claim if succeeds { result.size == heights.size }
  claim if succeeds {
    every at, slot in result { @holds(slot, heights[at]) and slot.page >= 0 }
  }

  claim if succeeds {
    every j in 0..result.size {
      every i in 0..j { precedes(result[i], result[j], @gap) }
    }
  }

  var slots = List<Slot>()
  for item, height in heights {
    found = if slots.last() is some(last) {
      @fit_after(last, height)
    } else {
      @fit_from_column(0, 0, height)
    }

    slots.push(found else fail TooTall { item })
  }

  slots
}
