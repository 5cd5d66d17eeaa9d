test "a spreadsheet's export is read, with its leading zeros" {
  expect read("\u{feff}120\r\n\r\n 007 \r\n", 3) == ["120", "007"]
}

test "a number that the bubbles can't express is refused" {
  number = each("12", "1234", "12a", "-12", "1 2", "१", "121 122", "121,122")
  expect read("120\n{number}", 3) fails Refusal { .. }
  expect read("120\n12", 3) fails Refusal { reason: `line 2: "12" isn't a 3-digit number` }
}

test "two students can't share a number" {
  expect read("120\n121\n\n120", 3) fails Refusal { reason: "line 4: 120 is already on line 1" }
}

test "an empty list is refused" {
  expect read(each("", "\n \n"), 3) fails Refusal { reason: "it has no student numbers" }
}

test "every number that there are digits for is accepted" {
  numbers = List.filled_by(1000, at => (999 - at).zero_pad(3))
  expect read(numbers.join("\n"), 3) == numbers
}
