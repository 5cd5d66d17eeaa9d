const area = Rect { left: 0, top: 0, width: 21, height: 20 }

fn two_columns(obstacles: [Rect]) -> Space {
  Space { columns: divide(area, 8, 1), obstacles, gap: 1 }
}

// Returns each item's page, column and top.
fn places(obstacles: [Rect], heights: [Size]) -> List<(Int, Int, Int)> {
  two_columns(obstacles).pack(heights).map(slot => (slot.page, slot.column, slot.frame.top))
}

test "columns share out the spare width" {
  expect divide(area, 8, 1).map(column => (column.left, column.width)) == [(0, 10), (11, 10)]
  expect divide(area, each(11, 21), 1) == [area]
  expect divide(area, 22, 1).is_empty()
}

test "an item that doesn't fit moves whole to the next column or page" {
  expect places([], [10, 9, 10, 10]) == [(0, 0, 0), (0, 0, 11), (0, 1, 0), (1, 0, 0)]
}

test "items flow around an obstacle" {
  expect places([Rect.square(0, 6, 2)], [5, 5, 20]) == [(0, 0, 0), (0, 0, 9), (0, 1, 0)]
}

test "an item that no column can hold is refused" {
  expect places([], [5, 21]) fails TooTall { item: 1 }
  expect places([Rect.square(9, 9, 3)], [9]) fails TooTall { item: 0 }
}

type Small = Int where 0 <= it <= 20
type Side = Int where 1 <= it <= 9

// Tries every position in reading order, one unit at a time.
fn model(obstacles: [Rect], heights: [Size]) -> List<(Int, Int, Int)>? {
  var found = List<(Int, Int, Int)>(), position = 0
  for height in heights {
    start = position
    loop {
      (page, column, top) = (position / 60, position / 30 % 2, position % 30)
      is_blocked = obstacles.any(
        other => max(column * 11, other.left) <= min(column * 11 + 10, other.left + other.width)
          and max(top, other.top) <= min(top + height, other.top + other.height)
      )
      if top + height <= 20 and not is_blocked {
        found.push((page, column, top))
        position += height + 1
        break
      }

      position += 1
      if position > start + 60 { return none }
    }
  }

  found
}

test "each item takes the first place that has room" (
  squares: [(Small, Small, Side); 3],
  sides: List<Side>,
) {
  obstacles = squares.map(((left, top, side)) => Rect.square(left, top, side))
  heights = sides.map(side => Size(side))
  if model(obstacles, heights) is some(expected) {
    expect places(obstacles, heights) == expected
  } else {
    expect places(obstacles, heights) fails TooTall { .. }
  }
}
