// Printed text. Each line has a frame, so the layout can keep it away from the bubbles.
import unicode
import unicode/wrapping
import ./geometry { Point, Rect }

pub type Anchor = start | middle | end

pub data Label { frame: Rect, text: Text, anchor: Anchor = :start, is_bold: Bool = false }

pub fn Label.moved(self, offset: Point) -> Label { Label { ..self, frame: @frame.moved(offset) } }

// The printer chooses the font, so widths are generous guesses, in percent of the font's size.
fn char_percent(char: Char) -> Int {
  match char {
    'M' | 'W' | 'm' | 'w' | '@' | '%' => 110
    'A'..='Z' | '&' | '#' | '+' | '<'..='>' => 85
    ' ' | '.' | ',' | ':' | 'f' | 'i' | 'j' | 'l' | 'r' | 't' => 45
    '!'..='~' => 70
    else => 100 * unicode.char_width(char)
  }
}

fn text_percent(text: Str) -> Int { text.char_list().sum(char_percent) }

// The rest of a line's height is for accents and descenders.
fn full_font_size(line_height: Int) -> Int { line_height * 3 / 4 }

pub fn natural_width(text: Str, line_height: Int) -> Int {
  (text_percent(text) * full_font_size(line_height)).ceil_div(100)
}

// Text that's too long for its frame is set smaller.
pub fn Label.font_size(self) -> Int {
  if natural_width(@text, @frame.height) <= @frame.width { return full_font_size(@frame.height) }
  @frame.width * 100 / text_percent(@text)
}

// Cuts a word after each slash, hyphen and no-break space. A part that's still too wide is cut into
// its letters.
fn pieces_of(word: Str, line_height: Int, widest: Int) -> List<Text> {
  spaced = word.replace("/", "/ ").replace("-", "- ").replace("\u{a0}", "\u{a0} ")
  var found = List<Text>()
  for part in spaced.split(' ') {
    if natural_width(part, line_height) <= widest {
      found.push(part)
    } else {
      for letter in unicode.graphemes(part) { found.push(letter) }
    }
  }

  found
}

// A word that would need less than half size to fit is too hard to read, so it takes several lines.
fn split_if_too_wide(text: Str, frame: Rect) -> List<Text> {
  widest = 2 * frame.width
  if natural_width(text, frame.height) <= widest { return [text] }

  var lines = List<Text>(), line = "", width = 0
  for piece in pieces_of(text, frame.height, widest) {
    piece_width = natural_width(piece, frame.height)
    if width > 0 and width + piece_width > widest {
      lines.push(unicode.trim(line))
      line.clear()
      width = 0
    }

    line.add(piece)
    width += piece_width
  }

  lines + [line]
}

// Wraps bold text into lines, of which the first has this frame.
pub fn heading(text: Str, first: Rect) -> List<Label> {
  lines = wrapping
    .at_spaces(text, F64(first.width), word => F64(natural_width(word, first.height)))
    .flat_map(line => split_if_too_wide(line, first))
  List.filled_by(lines.size, at => Label {
    frame: Rect { ..first, top: first.top + at * first.height },
    text: lines[at],
    is_bold: true,
  })
}
