// Fits a title, the exam's or a section's, into the room of one line.
import unicode
import ./geometry { Rect, encloses }
import ./label { Label, full_font_size, natural_width, text_percent, width_at }

// A tab or a line break of any kind prints just as a space would.
fn prints_as_space(char: Char) -> Bool {
  char is ' ' | '\t'..='\r' | '\u{85}' | '\u{2028}' | '\u{2029}'
}

// The other control characters have no printed form, and an SVG file can't hold U+FFFE or U+FFFF.
pub fn can_print(char: Char) -> Bool {
  prints_as_space(char)
    or char is not '\0'..='\u{1f}' | '\u{7f}'..='\u{9f}' | '\u{fffe}' | '\u{ffff}'
}

fn half_size(room: Rect) -> Int { full_font_size(room.height).ceil_div(2) }

fn fits_at_half_size(line: Str, room: Rect) -> Bool {
  width_at(line, half_size(room)) <= room.width
}

// Several words can go on to a second line, so they're measured at `half_size`, which is rounded
// up. A lone word would have to be split instead, and that's only allowed if it's too wide at
// exactly half size. So it's measured at full size against twice the room, which needs no rounding.
fn fits_on_one_line(text: Str, room: Rect) -> Bool {
  require room.height >= 0
  claim if result {
    text_percent(text) * (room.height * 3 / 8) <= 100 * room.width
  }

  if text.has(' ') { return fits_at_half_size(text, room) }
  natural_width(text, room.height) <= 2 * room.width
}

// Ends the first line as late as it can, after one of the letters that may end it.
fn cut_in_two(text: Str, room: Rect, may_end_line: fn(Str) -> Bool) -> [Str; 2]? {
  var cuts = List<Int>(), at = 0
  for letter in unicode.graphemes(text) {
    at += letter.size
    if may_end_line(letter) { cuts.push(at) }
  }

  fitting = cuts.partition_point(end => fits_at_half_size(unicode.trim(text[..end]), room))
  cut = try cuts[..fitting].last()
  lines = [unicode.trim(text[..cut]), unicode.trim(text[cut..])]
  if lines.all(line => fits_at_half_size(line, room)) { lines } else { none }
}

// A no-break space only gives way when it has to. A word is only split if it's too wide for a line,
// and then no cut outside that word could make both lines fit.
fn wrap(text: Str, room: Rect) -> [Str; 2]? {
  if unicode.words(text).all(word => fits_at_half_size(word, room)) {
    cut_in_two(text, room, letter => letter == " ")
      else cut_in_two(text, room, letter => letter.char_list().any(char => char.is_space()))
  } else {
    cut_in_two(text, room, letter => letter is "/" | "-") else cut_in_two(text, room, _ => true)
  }
}

// Sets a title in the room for one full-size line, or returns none if it won't fit at half size.
// It never gets more room, since that would move the bubbles below it, and so change the map.
pub fn fit(title: Str, room: Rect) -> List<Label>? {
  require room.width >= 0, room.height >= 0

  claim if result is some(lines) {
    every line in lines { encloses(room, line.frame) }
  }

  // A font's size is three quarters of its line's height.
  claim if result is some(lines) {
    every line in lines {
      if line.font_size() returns size { size >= room.height * 3 / 8 }
    }
  }

  text = unicode.split_where(title, prints_as_space).filter(word => word != "").join(" ")
  if fits_on_one_line(text, room) { return [Label { frame: room, text, is_bold: true }] }

  lines = try wrap(text, room)
  height = room.height / 2
  List.filled_by(2, at => Label {
    frame: Rect { ..room, top: room.top + at * height, height },
    text: lines[at],
    is_bold: true,
    size: half_size(room),
  })
}
