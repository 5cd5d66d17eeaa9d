const scanner = Scanner { radius: 200, clearance: 100, margin: 0, mark_size: 500 }

fn centers(block: Block) -> List<Text> {
  block.bubbles.map(bubble => "{Char(bubble.symbol)} {bubble.center.x},{bubble.center.y}")
}

test "a choice is one row, after its number" {
  block = for_question(7, 90, :single(3), scanner)
  expect centers(block) == ["A 820,200", "B 1320,200", "C 1820,200"]
  expect block.frame == Rect { left: 0, top: 0, width: 2020, height: 400 }
  expect block.labels.map(printed => printed.text) == ["7"]
}

test "a matching question has a lettered row for each item" {
  block = for_question(7, 90, :matching(2, 2), scanner)
  expect centers(block) == ["P 1320,200", "Q 1820,200", "P 1320,700", "Q 1820,700"]
  expect block.labels.map(printed => printed.text) == ["7", "A", "B"]
}

test "a number has a column for its sign and each digit, and room for its point" {
  block = for_question(7, 90, :numeric(1, 1), scanner)
  expect block.bubbles.size == 22
  expect centers(block)[..3] == ["+ 820,800", "- 820,1300", "0 1320,800"]
  expect centers(block)[21] == "9 2020,5300"
  expect block.boxes.map(box => box.left) == [620, 1120, 1820]
  expect block.labels[1].frame == Rect { left: 1520, top: 100, width: 300, height: 300 }
}

test "a whole number has no point" {
  expect for_question(7, 90, :numeric(3, 0), scanner).labels.size == 1
}

test "all of a block moves together" {
  block = for_question(7, 90, :numeric(1, 0), scanner).placed_at(Point { x: 1000, y: 5000 })
  expect centers(block)[0] == "+ 1820,5800"
  expect block.boxes[0] == Rect.square(1620, 5000, 400)
  expect block.labels[0].frame == Rect { left: 1000, top: 5000, width: 420, height: 400 }
}
