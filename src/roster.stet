// Reads the list of student numbers, which has one on each line.
import json
import ./refusal { Refusal }

// Whether the numbers are just those on the lines that aren't blank.
spec fn are_listed(numbers: [Text], lines: [Str]) -> Bool {
  (every line in lines {
    line.trim().is_empty() or any number in numbers { number == line.trim() }
  })
    and every number in numbers {
      any line in lines { number == line.trim() }
    }
}

// A short number isn't padded with zeros, since a dropped digit would then give a valid sheet with
// the wrong number.
pub fn read(text: Str, digits: Size) -> List<Text> {
  spec lines = text.trim_prefix("\u{feff}").lines()

  // Nobody is left out or added, and no number is changed.
  claim if succeeds { are_listed(result, lines) }
  claim if succeeds {
    every number in result {
      number.size == digits and number.bytes.all(byte => '0' <= byte <= '9')
    }
  }

  claim if succeeds {
    every j in 0..result.size {
      every i in 0..j { result[i] != result[j] }
    }
  }

  var line_of = Map<Text, Int>()
  for at, line in text.trim_prefix("\u{feff}").lines() {
    invariant are_listed(line_of.keys(), lines[..at])

    number = line.trim()
    if number.is_empty() { continue }
    if number.size != digits or not number.bytes.all(byte => byte.is_digit()) {
      fail Refusal { reason: "line {at + 1}: {json.quote(number)} isn't a {digits}-digit number" }
    }

    if line_of.get(number) is some(earlier) {
      fail Refusal { reason: "line {at + 1}: {number} is already on line {earlier}" }
    }

    line_of[number] = at + 1
  }

  if line_of.is_empty() { fail Refusal { reason: "it has no student numbers" } }
  line_of.keys()
}
