test "a label shrinks only when it has to" {
  frame = Rect { left: 0, top: 0, width: 420, height: 400 }
  expect Label { frame, text: each("", "12") }.font_size() == 300
  expect Label { frame, text: "1234" }.font_size() == 150
}

test "a long heading wraps" {
  lines = heading("12 34 56", Rect { left: 0, top: 50, width: 1000, height: 400 })
  expect lines.map(line => "{line.frame.top}: {line.text}") == ["50: 12 34", "450: 56"]
}

test "a word that's a little too wide is set smaller, and stays whole" {
  lines = heading("Mathematics", Rect { left: 0, top: 0, width: 1500, height: 400 })
  expect lines.map(line => "{line.text} {line.font_size()}") == ["Mathematics 193"]
}

test "a no-break space only gives way when it has to, and a blank line is kept" {
  lines = heading("12\u{a0}34\u{a0}56\n\n12345\u{a0}67890", Rect {
    left: 0,
    top: 0,
    width: 1000,
    height: 400,
  })

  expect lines.map(line => line.text) == ["12\u{a0}34\u{a0}56", "", "12345", "67890"]
}

const pieces: List<Text> = ["Physics", "WWWW", "i", "भौतिकी", "物理", "/", "-", " ", "\u{a0}", "\n"]

type Piece = Int where 0 <= it < 10

// The narrowest column has a number and two bubbles, which is about twice a heading's height.
type Width = Int where 800 <= it <= 4000

fn letters_of(text: Str) -> Text {
  text.replace(" ", "").replace("\u{a0}", "").replace("\n", "")
}

test "a heading has all its letters, at half size or more" (chosen: List<Piece>, width: Width) {
  text = chosen.map(at => pieces[at]).join("")
  lines = heading(text, Rect { left: 0, top: 0, width, height: 400 })
  expect letters_of(lines.map(line => line.text).join("")) == letters_of(text)
  for line in lines { expect 150 <= line.font_size() <= 300 }
}
