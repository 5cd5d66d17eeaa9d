// Filled sheets for testing a scanner.
import random { Rng }
import ./answer { one_each }
import ./exam { Exam }
import ./question { Filling, Group, digit_groups }
import ./sheet { Sheet }
import ./unlisted

fn sample(name: Str, exam: Exam, student: Filling?, choose: fn(Group) -> List<u8>) -> Sheet {
  Sheet {
    name: "samples/{name}",
    byline: "SAMPLE {name}",
    student,
    answers: exam.questions.map(asked => asked.shape.groups().map(group => choose(group))),
  }
}

// This one also serves as a spare, for a student who isn't on the list.
pub fn blank() -> Sheet {
  Sheet { name: "samples/blank", byline: "Fill in your number" }
}

// Every bubble is filled, so a scanner that misses any one of them is found out.
pub fn full(exam: Exam) -> Sheet {
  student = digit_groups("digit", exam.student_digits).map(group => group.symbols)
  sample("full", exam, student, group => group.symbols)
}

fn pick(edit rng: Rng, group: Group) -> u8 { group.symbols[rng.below(group.symbols.size)] }

fn guess(edit rng: Rng, group: Group) -> List<u8> {
  chosen = pick(edit rng, group)
  group.symbols.filter(symbol => symbol == chosen or (group.takes_several and rng.below(3) == 0))
}

// The sheet of a student who guesses everything, and isn't among those listed. The same `number`
// always gives the same answers, since passing over a listed student draws nothing more from `rng`.
pub fn guessed(exam: Exam, number: Size, listed: Set<List<u8>>) -> Sheet {
  var rng = random.new(u64(number))
  drawn = digit_groups("digit", exam.student_digits).map(group => pick(edit rng, group))
  student = unlisted.first_from(drawn, listed).map(digits => one_each(digits))
  sample("random{number}", exam, student, group => guess(edit rng, group))
}
