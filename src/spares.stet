// Temporary numbers and sets for walk-ins, who aren't on the list.
import ./exam { SetName }
import ./refusal { Refusal }
import ./roster { Student }
import ./student_number { is_above, is_number }

// Whether each spare has the set after the previous one's, and the first has the one after `last`.
spec fn take_turns(spares: [Student], last: SetName?, sets: [SetName]) -> Bool {
  every at, spare in spares {
    previous = if at == 0 { last } else { spares[at - 1].set }
    roster.is_among(spare.set, sets)
      and if spare.set is some(set) { roster.is_next(set, previous, sets) }
  }
}

// Returns the spares in seating order, behind the listed students. A spare never takes a listed
// number, since the walk-in's answers would then be marked as that student's.
pub fn seat(count: Size, digits: Size, sets: [SetName], students: [Student]) -> List<Student> {
  proved require every student in students { roster.is_among(student.set, sets) }

  claim fails == (students.size + count > student_number.number_count(digits))
  claim if succeeds { result.size == count }

  // Nobody else has a spare's number.
  claim if succeeds {
    every at, spare in result {
      is_number(spare.number, digits)
        and (every student in students { student.number != spare.number })
        and every earlier in 0..at { is_above(result[earlier].number, spare.number) }
    }
  }

  // Every number above a spare's is taken.
  claim if succeeds {
    every other: Text {
      if is_number(other, digits) and any spare in result { is_above(other, spare.number) } {
        any seated in students + result { seated.number == other }
      }
    }
  }

  claim if succeeds { take_turns(result, students.last()?.set, sets) }

  // In a shortage, `highest_free` would just return fewer. A total too large for an Int is enough.
  if 10.checked_pow(digits) is some(total) and count > total - students.size {
    wanted = count.with_noun("spare", "spares")
    fail Refusal {
      reason: "there aren't enough {digits}-digit numbers for {wanted}, "
        + "with {total - students.size} free",
    }
  }

  numbers = student_number.highest_free(count, digits, roster.numbers_of(students))
  var spares = List<Student>(), set = students.last()?.set
  for at, number in numbers {
    invariant spares.size == at and every i, spare in spares { spare.number == numbers[i] }
    invariant set == if at == 0 { students.last()?.set } else { spares[at - 1].set }

    set = roster.set_after(set, sets)
    spares.push(Student { number, set })
  }

  spares
}
