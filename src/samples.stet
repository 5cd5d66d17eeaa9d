// Filled sheets for testing a scanner.
import random { Rng }
import ./exam { Exam }
import ./question { Group, digit_groups }
import ./sheet { Sheet }

fn sample(name: Str, exam: Exam, choose: fn(Group) -> List<u8>) -> Sheet {
  Sheet {
    name: "samples/{name}",
    byline: "SAMPLE {name}",
    student: digit_groups("digit", exam.student_digits).map(group => choose(group)),
    answers: exam.questions.map(asked => asked.shape.groups().map(group => choose(group))),
  }
}

// This one also serves as a spare, for a student who isn't on the list.
pub fn blank() -> Sheet {
  Sheet { name: "samples/blank", byline: "Fill in your number" }
}

// Every bubble is filled, so a scanner that misses any one of them is found out.
pub fn full(exam: Exam) -> Sheet { sample("full", exam, group => group.symbols) }

fn guess(edit rng: Rng, group: Group) -> List<u8> {
  chosen = group.symbols[rng.below(group.symbols.size)]
  group.symbols.filter(symbol => symbol == chosen or (group.takes_several and rng.below(3) == 0))
}

// The sheet of a student who guesses everything. The same number always gives the same sheet.
pub fn guessed(exam: Exam, number: Size) -> Sheet {
  var rng = random.new(u64(number))
  sample("random{number}", exam, group => guess(edit rng, group))
}
