const three_sets: List<SetName> = ["X", "W", "Z"]

fn seated_behind(list: Str, count: Size) -> Text {
  students: List<Student> = if list.is_empty() { [] } else { roster.read(list, 1, three_sets) }
  spares = seat(count, 1, three_sets, students) catch e { return e.reason }
  roster.encode(spares)
}

test seated_behind {
  "", 4       => "9,X\n8,W\n7,Z\n6,X\n"
  "1", 0      => ""
  "1\n2", 2   => "9,Z\n8,X\n"
  "2\n1,Z", 2 => "9,X\n8,W\n"
  "7\n9", 3   => "8,Z\n6,X\n5,W\n"
  "0\n9", 9   => "there aren't enough 1-digit numbers for 9 spares, with 8 free"
}

test "every list of one-digit numbers leaves just the others for spares" {
  for members in 0..1024 {
    listed = List.filled_by(10, at => at).filter(digit => (members >> digit) % 2 == 1)
    students = listed.map(digit => Student { number: "{digit}" })
    free = List.filled_by(10, at => 9 - at).filter(digit => not listed.has(digit))
    for count in 0..=free.size {
      expect seat(count, 1, [], students)
        == free.first_items(count).map(digit => Student { number: "{digit}" })
    }

    expect seat(free.size + 1, 1, [], students) fails Refusal { .. }
  }
}

test "a count that's far too high is refused at once" {
  expect seat(10.pow(16) + 1, 16, [], []) fails Refusal { .. }
}

test "a spare's number can be too long for an integer" {
  digits = each(18, 19, 100)
  expect seat(1, digits, [], []) == [Student { number: "9".repeat(digits) }]
}
