// Temporary numbers and sets for walk-ins, who aren't on the list.
import ./exam { SetName }
import ./refusal { Refusal }
import ./roster { Student }
import ./unlisted

// Returns the spares in seating order, behind the listed students. A spare never takes a listed
// number, since the walk-in's answers would then be marked as that student's.
pub fn seat(count: Size, digits: Size, sets: [SetName], students: [Student]) -> List<Student> {
  // This comes first, so that a mistyped count doesn't start a search through billions of numbers.
  if 10.checked_pow(digits) is some(total) and count > total - students.size {
    wanted = count.with_noun("spare", "spares")
    fail Refusal {
      reason: "there aren't enough {digits}-digit numbers for {wanted}, "
        + "with {total - students.size} free",
    }
  }

  var spares = List<Student>(), set = students.last()?.set
  for number in unlisted.highest(count, digits, roster.numbers_of(students)) {
    set = roster.set_after(set, sets)
    spares.push(Student { number: number.utf8() else panic("it's all digits"), set })
  }

  spares
}
