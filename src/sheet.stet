// One copy of the answer sheet: whose it is, and which of its bubbles are filled.
import json { Json }
import ./answer { one_each }
import ./block { Block, Bubble }
import ./exam { Exam }
import ./layout { Layout }
import ./question { Filling }

pub data Sheet {
  name: Text,  // How the names of its files begin.
  byline: Text,
  student: Filling? = none,
  answers: List<Filling>? = none,
}

pub fn Sheet.for_student(number: Str) -> Sheet {
  Sheet { name: "sheets/{number}", byline: "Student {number}", student: one_each(number) }
}

// The key has no student number, so it can't be taken for anyone's sheet.
pub fn Sheet.key(exam: Exam) -> Sheet {
  Sheet { name: "key", byline: "ANSWER KEY", answers: exam.questions.map(asked => asked.key) }
}

pub fn Sheet.filling_of(self, shown: Block, page: Int) -> Filling {
  blank: Filling = List.filled(shown.groups.size, [])
  match shown.field {
    :student => @student else blank
    :page => one_each((page + 1).zero_pad(shown.groups.size))
    :question(number) => if @answers is some(answers) { answers[number - 1] } else { blank }
  }
}

pub fn is_filled(bubble: Bubble, filling: Filling) -> Bool {
  filling[bubble.group].has(bubble.symbol)
}

// On any page, a student's sheet has the bubble for each digit of that number filled, and no
// answer.
pub proof fn only_the_number_is_filled(number: Str, shown: Block, bubble: Bubble, page: Int) {
  require bubble.group < shown.groups.size

  claim if Sheet.for_student(number) returns sheet
      and sheet.filling_of(shown, page) returns filling {
    if shown.field == :student and shown.groups.size == number.size {
      is_filled(bubble, filling) == (bubble.symbol == number[bubble.group])
    } else if shown.field is :question(_) {
      not is_filled(bubble, filling)
    }
  }
}

data Reading is Json { filled: List<Text> }

// Returns what a scanner should read from this sheet, as JSON: the ids of the filled bubbles.
pub fn Sheet.expected_reading(self, layout: Layout) -> Text {
  var filled = List<Text>()
  for page in 0..layout.page_count() {
    for shown in layout.blocks_on(page) {
      filling = @filling_of(shown, page)
      for bubble in shown.bubbles {
        if is_filled(bubble, filling) { filled.push(shown.id_of(bubble, page)) }
      }
    }
  }

  json.pretty(json.encode(Reading { filled })) + "\n"
}
