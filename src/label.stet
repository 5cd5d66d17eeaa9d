// Printed text. Each line has a frame, so the layout can keep it away from the bubbles.
import unicode
import ./geometry { Point, Rect }

pub type Anchor = start | middle | end

pub data Label {
  frame: Rect,
  text: Text,
  anchor: Anchor = :start,
  is_bold: Bool = false,
  size: Int? = none,  // The font's size, if it isn't the usual one for the frame's height.
}

pub fn Label.moved(self, offset: Point) -> Label { Label { ..self, frame: @frame.moved(offset) } }

// The printer chooses the font, so widths are generous guesses, in percent of the font's size.
fn char_percent(char: Char) -> Int {
  match char {
    'M' | 'W' | 'm' | 'w' | '@' | '%' => 110
    'A'..='Z' | '&' | '#' | '+' | '<'..='>' => 85
    ' ' | '.' | ',' | ':' | 'f' | 'i' | 'j' | 'l' | 'r' | 't' => 45
    '!'..='~' => 70
    else => 100 * unicode.char_width(char)
  }
}

pub fn text_percent(text: Str) -> Int {
  claim result >= 0

  text.char_list().sum(char_percent)
}

// The rest of a line's height is for accents and descenders.
pub fn full_font_size(line_height: Int) -> Int { line_height * 3 / 4 }

pub fn width_at(text: Str, font_size: Int) -> Int { (text_percent(text) * font_size).ceil_div(100) }

pub fn natural_width(text: Str, line_height: Int) -> Int {
  width_at(text, full_font_size(line_height))
}

// Text that's too long for its frame is set smaller.
pub fn Label.font_size(self) -> Int {
  claim every least in 0..=(@size else full_font_size(@frame.height)) {
    if text_percent(@text) * least <= 100 * @frame.width { result >= least }
  }

  size = @size else full_font_size(@frame.height)
  if width_at(@text, size) <= @frame.width { return size }
  @frame.width * 100 / text_percent(@text)
}
