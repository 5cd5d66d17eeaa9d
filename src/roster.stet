// Reads the list of students, which has one on each line, in seating order, and gives each a set.
import json
import ./exam { SetName }
import ./refusal { Refusal }

// A student has a set just if the exam has sets.
pub data Student { number: Text, set: SetName? = none }

// Whether the numbers are just those on the lines that aren't blank.
spec fn are_listed(students: [Student], lines: [Str]) -> Bool {
  (every line in lines {
    line.trim().is_empty() or any student in students { student.number == line.cut(',').0.trim() }
  })
    and every student in students {
      any line in lines { student.number == line.cut(',').0.trim() }
    }
}

fn set_after(previous: SetName?, sets: [SetName]) -> SetName? {
  at = sets.find_where(set => set == previous) else return sets.first()
  sets.get(at + 1) else sets.first()
}

// A short number isn't padded with zeros, since a dropped digit would then give a valid sheet with
// the wrong number.
fn read_line(line: Str, digits: Size, sets: [SetName], previous: SetName?) -> Student {
  (first, rest) = if sets.is_empty() { (line, none) } else { line.cut(',') }
  number = first.trim()
  if number.size != digits or not number.bytes.all(byte => byte.is_digit()) {
    fail Refusal { reason: "{json.quote(number)} isn't a {digits}-digit number" }
  }

  name = rest?.trim() else return Student { number, set: set_after(previous, sets) }
  at = sets.find_where(set => set == name)
    else fail Refusal { reason: "{json.quote(name)} isn't one of the sets {sets.join(", ")}" }

  Student { number, set: sets[at] }
}

pub fn read(text: Str, digits: Size, sets: [SetName]) -> List<Student> {
  spec lines = text.trim_prefix("\u{feff}").lines()

  // Nobody is left out or added, and no number is changed.
  claim if succeeds { are_listed(result, lines) }
  claim if succeeds {
    every student in result {
      student.number.size == digits and student.number.bytes.all(byte => '0' <= byte <= '9')
    }
  }

  claim if succeeds {
    every j in 0..result.size {
      every i in 0..j { result[i].number != result[j].number }
    }
  }

  var students = List<Student>(), line_of = Map<Text, Int>()
  for at, line in text.trim_prefix("\u{feff}").lines() {
    invariant are_listed(students, lines[..at])

    if line.trim().is_empty() { continue }
    student = read_line(line, digits, sets, students.last()?.set) catch e {
      fail Refusal { reason: "line {at + 1}: {e.reason}" }
    }

    if line_of.get(student.number) is some(earlier) {
      fail Refusal { reason: "line {at + 1}: {student.number} is already on line {earlier}" }
    }

    line_of[student.number] = at + 1
    students.push(student)
  }

  if students.is_empty() { fail Refusal { reason: "it has no student numbers" } }
  students
}

// Writes sets.csv. Each line names its set, so any of them can be read back without the others.
pub fn encode(students: [Student]) -> Text {
  var text = ""
  for student in students {
    set = student.set else panic("the exam has sets")
    text.add("{student.number},{set}\n")
  }

  text
}
