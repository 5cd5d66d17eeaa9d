// Filled sheets for testing a scanner.
import random { Rng }
import ./answer { one_each }
import ./exam { Exam, SetName }
import ./layout { Layout }
import ./question { Filling, Group, digit_groups }
import ./sheet { Sheet, is_filled }
import ./student_number { is_number }

fn sample(
  name: Str,
  exam: Exam,
  student: Filling?,
  sets: [SetName],
  choose: fn(Group) -> List<u8>,
) -> Sheet {
  Sheet {
    name: "samples/{name}",
    byline: "SAMPLE {name}",
    student,
    sets,
    answers: exam.questions.map(asked => asked.shape.groups().map(group => choose(group))),
  }
}

// This one also serves a student who isn't on the list, if there's no numbered spare left.
pub fn blank(exam: Exam) -> Sheet {
  byline = if exam.sets.is_empty() { "Fill in your number" } else { "Fill in your number and set" }
  Sheet { name: "samples/blank", byline }
}

// Every bubble that a student could fill is filled, so a scanner that misses one is found out.
pub fn full(exam: Exam) -> Sheet {
  student = digit_groups("digit", exam.student_digits).map(group => group.symbols)
  sample("full", exam, student, exam.sets, group => group.symbols)
}

fn pick(edit rng: Rng, group: Group) -> u8 { group.symbols[rng.below(group.symbols.size)] }

fn draw_number(edit rng: Rng, digits: Size) -> Text {
  claim is_number(result, digits)

  symbols = digit_groups("digit", digits).map(group => pick(edit rng, group))
  symbols.into_text() else panic("they're all digits")
}

fn guess(edit rng: Rng, group: Group) -> List<u8> {
  chosen = pick(edit rng, group)
  group.symbols.filter(symbol => symbol == chosen or (group.takes_several and rng.below(3) == 0))
}

// The sheet of a student who guesses everything, and has none of the taken numbers. `position`
// counts the random samples from 1. The same one always gives the same answers, since passing over
// a taken number draws nothing more from `rng`.
pub fn guessed(exam: Exam, position: Size, taken: Set<Text>) -> Sheet {
  claim if result.student is some(filling) {
    filling.size == exam.student_digits and every symbols in filling { is_number(symbols, 1) }
  }

  claim if result.student is some(filling) {
    every number in taken {
      number.size != filling.size or any at, digit in number.bytes { not filling[at].has(digit) }
    }
  }

  // It only goes without a number if there's none to be had.
  claim if result.student is none {
    every other: Text {
      if is_number(other, exam.student_digits) { taken.has(other) }
    }
  }

  var rng = random.new(u64(position))
  drawn = draw_number(edit rng, exam.student_digits)
  student = student_number.first_free(drawn, taken).map(number => one_each(number))
  var sets = List<SetName>()
  if not exam.sets.is_empty() {
    sets.push(exam.sets[(position - 1).floor_mod(exam.sets.size)])
  }

  sample("random{position}", exam, student, sets, group => guess(edit rng, group))
}

// On any page, a student's or a spare's number has a digit whose bubble the sample leaves empty.
pub proof fn no_sample_scans_as_a_student(
  exam: Exam,
  layout: Layout,
  position: Size,
  taken: Set<Text>,
  number: Text,
  page: Int,
) {
  spec shown = layout.template.student

  require layout.is_of(exam), taken.has(number), number.size == exam.student_digits

  claim if guessed(exam, position, taken) returns sheet
      and sheet.filling_of(shown, page) returns filling {
    any at, digit in number.bytes {
      every bubble in shown.bubbles {
        if bubble.group == at and bubble.symbol == digit { not is_filled(bubble, filling) }
      }
    }
  }
}
