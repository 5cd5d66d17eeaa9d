// Every length is a whole number of hundredths of a millimeter. The origin is the paper's top left
// corner, and y grows downward.
import json { Json }

pub const units_per_mm = 100

pub data Paper is Json { width: Int, height: Int }

// What the scanner needs: the size of a bubble and of an alignment mark, the blank space around a
// bubble, and the strip along each edge of the paper that it can't see.
pub data Scanner { radius: Int, clearance: Int, margin: Int, mark_size: Int }
  where radius > 0, clearance >= 0, margin >= 0, mark_size > 0

pub fn Scanner.diameter(self) -> Int { 2 * @radius }

// The distance between the centers of neighboring bubbles.
pub fn Scanner.pitch(self) -> Int { @diameter() + @clearance }

// The space between blocks. It's the clearance, or more if that's too little to tell them apart.
pub fn Scanner.gap(self) -> Int { max(@clearance, @radius) }

pub data Point { x: Int, y: Int }
pub data Rect is Json { left: Int, top: Int, width: Int, height: Int }

pub fn Point.moved(self, offset: Point) -> Point { Point { x: @x + offset.x, y: @y + offset.y } }

pub fn Rect.square(left: Int, top: Int, side: Int) -> Rect {
  Rect { left, top, width: side, height: side }
}

pub fn Rect.right(self) -> Int { @left + @width }
pub fn Rect.bottom(self) -> Int { @top + @height }

pub fn Rect.moved(self, offset: Point) -> Rect {
  Rect { ..self, left: @left + offset.x, top: @top + offset.y }
}

// Extends the rectangle to the right and downward.
pub fn Rect.grown(self, extra: Int) -> Rect {
  Rect { ..self, width: @width + extra, height: @height + extra }
}

// Extends the rectangle on all four sides.
pub fn Rect.padded(self, extra: Int) -> Rect {
  @moved(Point { x: -extra, y: -extra }).grown(2 * extra)
}

pub fn Rect.is_near(self, other: Rect, gap: Int) -> Bool {
  claim result == not are_apart(self, other, gap)

  @left < other.right() + gap
    and other.left < @right() + gap
    and @top < other.bottom() + gap
    and other.top < @bottom() + gap
}

// These are the terms in which the layout's claims are stated.

pub spec fn are_apart(a: Rect, b: Rect, gap: Int) -> Bool {
  a.left + a.width + gap <= b.left
    or b.left + b.width + gap <= a.left
    or a.top + a.height + gap <= b.top
    or b.top + b.height + gap <= a.top
}

pub spec fn all_apart(rects: [Rect], gap: Int) -> Bool {
  every j in 0..rects.size {
    every i in 0..j { are_apart(rects[i], rects[j], gap) }
  }
}

pub spec fn encloses(outer: Rect, inner: Rect) -> Bool {
  outer.left <= inner.left
    and inner.left + inner.width <= outer.left + outer.width
    and outer.top <= inner.top
    and inner.top + inner.height <= outer.top + outer.height
}

pub spec fn encloses_circle(rect: Rect, center: Point, radius: Int) -> Bool {
  rect.left + radius <= center.x <= rect.left + rect.width - radius
    and rect.top + radius <= center.y <= rect.top + rect.height - radius
}

// Points that are this far apart across or down the page are at least as far apart in a straight
// line.
pub spec fn are_spaced(a: Point, b: Point, distance: Int) -> Bool {
  (a.x - b.x).abs() >= distance or (a.y - b.y).abs() >= distance
}
