// What a scanner relies on, in plain coordinates and straight-line distances. These don't use the
// layout's own terms, so that a mistake in one of those can't hide here too.
import ./exam { Exam }
import ./geometry { Point, Rect }
import ./layout { Layout }

spec fn is_within(a: Point, b: Point, distance: Int) -> Bool {
  (a.x - b.x) * (a.x - b.x) + (a.y - b.y) * (a.y - b.y) < distance * distance
}

proof fn far_on_one_axis_is_far(a: Point, b: Point, distance: Int) {
  require distance >= 0
  require (a.x - b.x).abs() >= distance or (a.y - b.y).abs() >= distance

  claim not is_within(a, b, distance)
}

spec fn covers(rect: Rect, x: Int, y: Int) -> Bool {
  rect.left < x < rect.left + rect.width and rect.top < y < rect.top + rect.height
}

// Bubble `i` of block `a` and bubble `j` of block `b` are any two on the page.
pub proof fn no_bubble_intrudes_on_another(
  layout: Layout,
  page: Int,
  a: Size,
  i: Size,
  b: Size,
  j: Size,
) {
  spec blocks = layout.blocks_on(page)
  spec scanner = layout.template.scanner

  require a < blocks.size, i < blocks[a].bubbles.size
  require b < blocks.size, j < blocks[b].bubbles.size
  require a != b or i != j

  claim not is_within(
    blocks[a].bubbles[i].center,
    blocks[b].bubbles[j].center,
    2 * scanner.radius + scanner.clearance,
  )

  far_on_one_axis_is_far(
    blocks[a].bubbles[i].center,
    blocks[b].bubbles[j].center,
    2 * scanner.radius + scanner.clearance,
  )
}

pub proof fn no_mark_intrudes_on_a_bubble(layout: Layout, page: Int, ink: Point) {
  spec scanner = layout.template.scanner

  require any mark in layout.template.marks.printed() { covers(mark, ink.x, ink.y) }

  claim every block in layout.blocks_on(page) {
    every bubble in block.bubbles {
      not is_within(ink, bubble.center, scanner.radius + scanner.clearance)
    }
  } by {
    far_on_one_axis_is_far(ink, bubble.center, scanner.radius + scanner.clearance)
  }
}

pub proof fn no_bubble_enters_the_margin(layout: Layout, page: Int) {
  spec paper = layout.template.paper
  spec inset = layout.template.scanner.margin + layout.template.scanner.radius

  claim every block in layout.blocks_on(page) {
    every bubble in block.bubbles {
      inset <= bubble.center.x <= paper.width - inset
        and inset <= bubble.center.y <= paper.height - inset
    }
  }
}

// A student finds a later question below this one, to its right, or on a later page.
pub proof fn questions_are_in_reading_order(layout: Layout, first: Size, second: Size) {
  require first < second < layout.questions.size

  spec earlier = layout.questions[first]
  spec later = layout.questions[second]

  claim earlier.slot.page <= later.slot.page
  claim if earlier.slot.page == later.slot.page {
    every a in earlier.block.bubbles {
      every b in later.block.bubbles {
        if earlier.slot.column == later.slot.column {
          a.center.y < b.center.y
        } else {
          a.center.x < b.center.x
        }
      }
    }
  }
}

// If the sheet is upside down, a scanner that looks for the orientation mark sees only paper.
pub proof fn upside_down_is_distinguishable(layout: Layout, page: Int, probe: Point) {
  spec marks = layout.template.marks
  spec x = layout.template.paper.width - probe.x
  spec y = layout.template.paper.height - probe.y

  require covers(marks.orientation, probe.x, probe.y)

  claim marks.printed().has(marks.orientation)
  claim every mark in marks.printed() { not covers(mark, x, y) }
  claim every block in layout.blocks_on(page) { not covers(block.frame, x, y) }
  claim every placed in layout.questions { not covers(placed.slot.frame, x, y) }
  claim not covers(layout.template.header.frame, x, y)
}

// A scanner aligns on the corner marks, and not on the paper. They land on each other when the
// sheet is turned, so the two ways of aligning agree.
pub proof fn corner_marks_align_either_way_up(layout: Layout, probe: Point) {
  spec marks = layout.template.marks
  spec x = layout.template.paper.width - probe.x
  spec y = layout.template.paper.height - probe.y

  claim every corner in [marks.top_left, marks.top_right, marks.bottom_left, marks.bottom_right] {
    marks.printed().has(corner)
  }

  claim covers(marks.top_left, probe.x, probe.y) == covers(marks.bottom_right, x, y)
  claim covers(marks.top_right, probe.x, probe.y) == covers(marks.bottom_left, x, y)
}

// A sheet that's reprinted with other titles or answers can be read by the first job's map. Either
// exam may be `a`, so neither has a bubble that the other lacks.
pub proof fn titles_move_no_bubble(a: Exam, b: Exam, page: Int) {
  require a.is_shaped_like(b)

  claim if Layout(a) returns first
      and Layout(b) returns second
      and first.blocks_on(page) returns blocks
      and second.blocks_on(page) returns others {
    first.page_count() == second.page_count()
      and first.template.marks == second.template.marks
      and every shown in blocks { others.has(shown) }
  }

  layout.layouts_line_up(a, b)
}
