// Reads the list of students, which has one on each line, in seating order, and gives each a set.
import json
import ./exam { SetName }
import ./refusal { Refusal }
import ./student_number { is_number }

// A student has a set just if the exam has sets.
pub data Student { number: Text, set: SetName? = none }

// Whether it's this set's turn, for a student whose line names none.
pub spec fn is_next(set: SetName, previous: SetName?, sets: [SetName]) -> Bool {
  before = previous else return sets.first() == set
  any at, name in sets { name == before and set == sets[(at + 1) % sets.size] }
}

spec fn Student.is_on(self, line: Str, previous: SetName?, sets: [SetName]) -> Bool {
  (number, named) = line.cut(',')
  if @number != number.trim() { return false }
  set = @set else return named is none
  if named is some(name) { set == name.trim() } else { is_next(set, previous, sets) }
}

pub spec fn is_among(set: SetName?, sets: [SetName]) -> Bool {
  if set is some(name) { sets.has(name) } else { sets.is_empty() }
}

// Whether the students are just those on the lines that aren't blank, in order.
spec fn are_listed(students: [Student], lines: [Str], sets: [SetName]) -> Bool {
  written = lines.filter(line => not line.trim().is_empty())
  students.size == written.size and every at, student in students {
    student.is_on(written[at], students.get(at - 1)?.set, sets)
  }
}

pub fn set_after(previous: SetName?, sets: [SetName]) -> SetName? {
  claim is_among(result, sets)
  claim if result is some(set) and (previous is none or is_among(previous, sets)) {
    is_next(set, previous, sets)
  }

  at = sets.find_where(set => set == previous) else return sets.first()
  sets.get(at + 1) else sets.first()
}

// A short number isn't padded with zeros, since a dropped digit would then give a valid sheet with
// the wrong number.
fn read_line(line: Str, digits: Size, sets: [SetName], previous: SetName?) -> Student {
  proved require previous is none or is_among(previous, sets)

  claim if succeeds {
    result.is_on(line, previous, sets) and is_among(result.set, sets)
  }

  (first, rest) = if sets.is_empty() { (line, none) } else { line.cut(',') }
  number = first.trim()
  if number.size != digits or not number.bytes.all(byte => byte.is_digit()) {
    fail Refusal { reason: "{json.quote(number)} isn't a {digits}-digit number" }
  }

  name = rest?.trim() else return Student { number, set: set_after(previous, sets) }
  at = sets.find_where(set => set == name)
    else fail Refusal { reason: "{json.quote(name)} isn't one of the sets {sets.join(", ")}" }

  Student { number, set: sets[at] }
}

pub fn read(text: Str, digits: Size, sets: [SetName]) -> List<Student> {
  spec lines = text.trim_prefix("\u{feff}").lines()

  // Nobody is left out, added or moved, no number is changed, and each student has the right set.
  claim if succeeds { are_listed(result, lines, sets) }
  claim if succeeds {
    every student in result { is_among(student.set, sets) }
  }

  claim if succeeds {
    every student in result { is_number(student.number, digits) }
  }

  claim if succeeds {
    every j in 0..result.size {
      every i in 0..j { result[i].number != result[j].number }
    }
  }

  var students = List<Student>(), line_of = Map<Text, Int>()
  for at, line in text.trim_prefix("\u{feff}").lines() {
    // The students so far are those of the lines so far, so the last one is the previous seat's.
    invariant are_listed(students, lines[..at], sets)
    invariant every student in students {
      is_among(student.set, sets) and line_of.has(student.number)
    }

    if line.trim().is_empty() { continue }
    student = read_line(line, digits, sets, students.last()?.set) catch e {
      fail Refusal { reason: "line {at + 1}: {e.reason}" }
    }

    if line_of.get(student.number) is some(earlier) {
      fail Refusal { reason: "line {at + 1}: {student.number} is already on line {earlier}" }
    }

    line_of[student.number] = at + 1
    students.push(student)
  }

  if students.is_empty() { fail Refusal { reason: "it has no student numbers" } }
  students
}

pub fn numbers_of(students: [Student]) -> Set<Text> {
  Set.of(students.map(student => student.number))
}

spec fn Student.csv_line(self) -> [u8] {
  set = @set else return @number.bytes + ['\n']
  @number.bytes + [','] + set.bytes + ['\n']
}

// Writes sets.csv or spares.csv. A line names any set, so it can be read back without the others.
pub fn encode(students: [Student]) -> Text {
  claim result == students.flat_map(student => student.csv_line())

  var text = ""
  for student in students {
    text.add(student.number)
    if student.set is some(set) { text.add(",{set}") }
    text.add("\n")
  }

  text
}
