fn numbers_in(text: Str, digits: Size) -> List<Text> {
  read(text, digits, []).map(student => student.number)
}

test "a spreadsheet's export is read, with its leading zeros" {
  expect numbers_in("\u{feff}120\r\n\r\n 007 \r\n", 3) == ["120", "007"]
}

test "a number that the bubbles can't express is refused" {
  number = each("12", "1234", "12a", "-12", "1 2", "१", "121 122", "121,122")
  expect numbers_in("120\n{number}", 3) fails Refusal { .. }
  expect numbers_in("120\n12", 3) fails Refusal { reason: `line 2: "12" isn't a 3-digit number` }
}

test "two students can't share a number" {
  expect numbers_in("120\n121\n\n120", 3) fails Refusal {
    reason: "line 4: 120 is already on line 1",
  }
}

test "an empty list is refused" {
  expect numbers_in(each("", "\n \n"), 3) fails Refusal { reason: "it has no student numbers" }
}

test "every number that there are digits for is accepted" {
  numbers = List.filled_by(1000, at => (999 - at).zero_pad(3))
  expect numbers_in(numbers.join("\n"), 3) == numbers
}

test "nobody has a set unless the exam does" {
  expect read("120\n121", 3, []) == [Student { number: "120" }, Student { number: "121" }]
  expect read("120,A", 3, []) fails Refusal { reason: `line 1: "120,A" isn't a 3-digit number` }
}

const three_sets: List<SetName> = ["X", "W", "Z"]

fn sets_in(text: Str) -> Text {
  students = read(text, 1, three_sets) catch e { return e.reason }
  students.filter_map(student => student.set).join("")
}

test sets_in {
  "1\n2\n3\n4"                => "XWZX"
  "\n1\n \n2"                 => "XW"
  "1,W\n2\n3"                 => "WZX"
  "1\n2,X\n3"                 => "XXW"
  "\u{feff} 1 ,\tZ \r\n2\r\n" => "ZX"
  "1,X\n\n1,W"                => "line 3: 1 is already on line 1"
  "1\n2,A"                    => `line 2: "A" isn't one of the sets X, W, Z`
  "1,x"                       => `line 1: "x" isn't one of the sets X, W, Z`
  "1,"                        => `line 1: "" isn't one of the sets X, W, Z`
  "1,X,W"                     => `line 1: "X,W" isn't one of the sets X, W, Z`
  "1 X"                       => `line 1: "1 X" isn't a 1-digit number`
  ",X"                        => `line 1: "" isn't a 1-digit number`
  "1\n,"                      => `line 2: "" isn't a 1-digit number`
}

type SetPosition = Int where 0 <= it <= 2

test "any of the lines of sets.csv read back as those students" (
  seats: List<(SetPosition?, Bool)>,
) {
  var list = "99999\n"
  for at, seat in seats {
    list.add(at.zero_pad(5))
    if seat.0 is some(position) { list.add(",{three_sets[position]}") }
    list.add("\n")
  }

  students = read(list, 5, three_sets)
  written = encode(students)
  lines = written.lines()
  chosen =
    List.filled_by(students.size, at => at).filter(at => at == 0 or seats[at - 1].1).reversed()
  expect read(chosen.map(at => lines[at]).join("\n"), 5, three_sets)
    == chosen.map(at => students[at])
}
