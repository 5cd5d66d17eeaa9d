// Full size is 300 here. At half size, a line has room for nine digits.
fn lines_of(title: Str) -> Text {
  lines = fit(title, Rect { left: 0, top: 50, width: 1000, height: 400 }) else return "refused"
  lines.map(line => "{line.text} ({line.font_size()} at {line.frame.top})").join(", ")
}

test lines_of {
  " 12  34 "             => "12 34 (300 at 50)"
  "12 34 56"             => "12 34 56 (196 at 50)"
  "123456789"            => "123456789 (158 at 50)"
  "12 34 56 78 90"       => "12 34 56 (150 at 50), 78 90 (150 at 250)"
  "12 34 56 78 90 12 34" => "refused"
  "1234 12345-678"       => "1234 (150 at 50), 12345-678 (150 at 250)"
  "12345 123-56789 1"    => "refused"
  "12345/67890"          => "12345/ (150 at 50), 67890 (150 at 250)"
  "1-34567890123"        => "1-3456789 (150 at 50), 0123 (150 at 250)"
  "1 234567890123 4"     => "1 2345678 (150 at 50), 90123 4 (150 at 250)"
  "1234567890123456789"  => "refused"
  "12 34\u{a0}567890"    => "12 (150 at 50), 34\u{a0}567890 (150 at 250)"
  "12345\u{a0}67890"     => "12345 (150 at 50), 67890 (150 at 250)"
  "1 2345\u{2003}678901" => "1 2345 (150 at 50), 678901 (150 at 250)"
}

test "a word that's a little too wide is set smaller, and stays whole" {
  lines = fit("Mathematics", Rect { left: 0, top: 0, width: 1500, height: 400 })
  expect lines is some([line]) and (line.text, line.font_size()) == ("Mathematics", 193)
}

test "half of an odd size is rounded up, except for a lone word that only just fits" {
  (title, sizes) =
    each(("1234 5678 90", "203 203"), ("123456 7890", "203 203"), ("1234567890i", "202"))
  lines = fit(title, Rect { left: 0, top: 0, width: 1509, height: 540 }) else panic("it fits")
  expect lines.map(line => "{line.font_size()}").join(" ") == sizes
}

const pieces: List<Text> = ["Physics", "WWWW", "i", "भौतिकी", "物理", "/", "-", " ", "\u{a0}", "\n"]

type Piece = Int where 0 <= it < 10

// The narrowest column has a number and two bubbles, which is about twice a title's height.
type Width = Int where 800 <= it <= 4000

fn letters_of(text: Str) -> Text {
  text.replace(" ", "").replace("\u{a0}", "").replace("\n", "")
}

test "a title has all its letters, at half size or more" (chosen: List<Piece>, width: Width) {
  text = chosen.map(at => pieces[at]).join("")
  lines = fit(text, Rect { left: 0, top: 0, width, height: 400 }) else return
  expect letters_of(lines.map(line => line.text).join("")) == letters_of(text)
  for line in lines { expect 150 <= line.font_size() <= 300 }
}

fn is_narrow(line: Str, width: Int) -> Bool {
  text_percent(unicode.trim(line)) * 150 <= width * 100
}

// Whether these lines have all of the text's words whole, apart from any that are too wide.
fn keeps_words(text: Str, lines: [Text], width: Int) -> Bool {
  kept = lines.flat_map(line => unicode.words(line).map(word => "{word}"))
  unicode.words(text).all(word => {
    not is_narrow(word, width)
      or kept.count(other => other == word) >= unicode.words(text).count(other => other == word)
  })
}

test "a title splits no word that fits, and is refused only if no cut would do" (
  chosen: List<Piece>,
  width: Width,
) {
  text = chosen.first_items(14).map(at => pieces[at]).join("").words().list().join(" ")
  if fit(text, Rect { left: 0, top: 0, width, height: 400 }) is some(lines) {
    expect keeps_words(text, lines.map(line => line.text), width)
    expect lines.size == 1 or text_percent(text) * 150 > width * 100
    return
  }

  letters = unicode.graphemes(text).list()
  for cut in 0..=letters.size {
    halves = [letters[..cut].join(""), letters[cut..].join("")]
    expect not (halves.all(half => is_narrow(half, width)) and keeps_words(text, halves, width))
  }
}
