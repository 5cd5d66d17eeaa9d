import json
import ./bubble_map
import ./exam
import ./fixtures { Quiz, Section, small_quiz }
import ./refusal { Refusal }

// Reads a quiz whose own title and section's title are both this one.
fn read_titled(title: Str) -> exam.Exam {
  quiz = Quiz { ..small_quiz, title, paper: "A4", sections: [Section { title, count: 1 }] }
  exam.read(quiz.json())
}

fn page_of(title: Str) -> Text {
  draw_page(Layout(read_titled(title)), 0, Sheet { name: "blank", byline: "Blank" })
}

// The page has the character in both titles, or has a space for it, or else the job stops.
fn check_title_with(char: Char) {
  title: Text = "A{char}B"
  match Int(char) {
    0x9..=0xd | 0x85 | 0x2028 | 0x2029 => expect page_of(title) == page_of("A B")
    0..=0x1f | 0x7f..=0x9f | 0xfffe | 0xffff => {
      expect page_of(title) fails Refusal { .. }
      return
    }
    else => {
      escaped: Html = "{title}"
      expect page_of(title).count(">{escaped.text()}</text>") == 2
      expect char == '\u{fffd}' or not page_of(title).contains("\u{fffd}")
    }
  }

  described = read_titled(title)
  map = json.parse(bubble_map.encode(described.title, Layout(described)))
  expect map.at("title").decode<Text>() == title
}

test "a title prints any character, or a space for it, or stops the job" (char: Char) {
  check_title_with(char)
}

// These blocks have the control characters, Hindi, the spaces and joiners, and the noncharacters.
test "so does one with a character that's easy to get wrong" {
  first = each(0, 0x80, 0x900, 0x2000, 0xfd80, 0xfe80, 0xff80, 0x1ff80, 0x10ff80)
  for code in first..first + 0x80 {
    check_title_with(Char.of(u32(code)) else panic("it isn't a surrogate"))
  }
}
