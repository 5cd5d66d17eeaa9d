// One copy of the answer sheet: whose it is, and which of its bubbles are filled.
import json { Json }
import ./answer { one_each }
import ./block { Block, Bubble }
import ./exam { Code, Exam, SetName }
import ./layout { Layout }
import ./question { Filling, Group }
import ./roster { Student }
import ./student_number { is_number }

pub data Sheet {
  name: Text,  // How the names of its files begin.
  byline: Text,
  student: Filling? = none,
  sets: List<SetName> = [],
  answers: List<Filling>? = none,
}

// The numbered sheets come in two piles, which differ only in what they're called.
pub table Pile | folder: Str | holder: Str | list_name: Str {
  students     | "sheets"    | "Student"   | "sets.csv"
  spares       | "spares"    | "Spare"     | "spares.csv"
}

pub fn Sheet.for_student(student: Student, pile: Pile) -> Sheet {
  number = student.number
  sets: List<SetName> = if student.set is some(set) { [set] } else { [] }
  Sheet {
    name: "{pile.folder}/{number}",
    byline: "{pile.holder} {number}",
    student: one_each(number),
    sets,
  }
}

// A key has no student number, so it can't be taken for anyone's sheet.
pub fn Sheet.key(exam: Exam, key: Size) -> Sheet {
  require key < exam.key_count()

  answers = exam.questions.map(asked => asked.keys[key])
  sheet = Sheet { name: "key", byline: "ANSWER KEY", answers }
  set = exam.sets.get(key) else return sheet
  Sheet { ..sheet, name: "key-{set}", sets: [set] }
}

pub fn Sheet.filling_of(self, shown: Block, page: Int) -> Filling {
  blank: Filling = List.filled(shown.groups.size, [])
  match shown.field {
    :student => @student else blank
    :page => one_each((page + 1).zero_pad(shown.groups.size))
    :exam(code) => one_each(code)
    :set => [@sets.map(name => name[0])]
    :question(number) => if @answers is some(answers) { answers[number - 1] } else { blank }
  }
}

pub fn is_filled(bubble: Bubble, filling: Filling) -> Bool {
  filling[bubble.group].has(bubble.symbol)
}

// On any page, a student's sheet has the bubble for each digit of that number filled, and no
// answer.
pub proof fn only_the_number_is_filled(
  student: Student,
  pile: Pile,
  shown: Block,
  bubble: Bubble,
  page: Int,
) {
  spec number = student.number

  require bubble.group < shown.groups.size

  claim if Sheet.for_student(student, pile) returns sheet
      and sheet.filling_of(shown, page) returns filling {
    if shown.field == :student and shown.groups.size == number.size {
      is_filled(bubble, filling) == (bubble.symbol == number[bubble.group])
    } else if shown.field is :question(_) {
      not is_filled(bubble, filling)
    }
  }
}

// Whether the bubbles that are filled in this one of the block's groups are just these symbols'.
spec fn shows(shown: Block, filling: Filling, group: Int, symbols: [u8]) -> Bool {
  filling.size == shown.groups.size and every symbol: u8 {
    symbols.has(symbol) == any bubble in shown.bubbles {
      bubble.group == group and bubble.symbol == symbol and is_filled(bubble, filling)
    }
  }
}

proof fn digit_has_a_bubble(group: Group, digit: u8) {
  require group.runs_from('0', 10), digit is '0'..='9'

  claim group.symbols.has(digit)

  prove group.symbols[digit - '0'] == digit
}

pub proof fn the_whole_student_number_is_shown(
  exam: Exam,
  layout: Layout,
  student: Student,
  pile: Pile,
  page: Int,
) {
  spec number = student.number
  spec shown = layout.template.student

  require layout.is_of(exam), is_number(number, exam.student_digits)

  claim if Sheet.for_student(student, pile) returns sheet
      and sheet.filling_of(shown, page) returns filling {
    every at, digit in number.bytes { shows(shown, filling, at, [digit]) }
  }

  prove every at, digit in number.bytes { shown.groups[at].symbols.has(digit) } by {
    digit_has_a_bubble(shown.groups[at], digit)
  }
}

pub proof fn the_whole_page_number_is_shown(layout: Layout, sheet: Sheet, page: Size) {
  spec shown = layout.template.page_number
  spec number = zero_padded(page + 1, shown.groups.size)

  require layout.can_number(page + 1)

  claim if sheet.filling_of(shown, page) returns filling {
    every at, digit in number { shows(shown, filling, at, [digit]) }
  }

  prove every at, digit in number { shown.groups[at].symbols.has(digit) } by {
    digit_has_a_bubble(shown.groups[at], digit)
  }
}

// This holds for any sheet at all, so for the keys and samples too.
pub proof fn the_whole_code_is_shown(
  exam: Exam,
  layout: Layout,
  code: Code,
  sheet: Sheet,
  page: Int,
) {
  require layout.is_of(exam), exam.code == code

  claim layout.template.tags.code is some(shown)
    and layout.blocks_on(page).has(shown)
    and shown.field is :exam(_)
  claim if layout.template.tags.code is some(shown)
      and sheet.filling_of(shown, page) returns filling {
    filling.size == code.size
      and every at, digit in code.bytes { shows(shown, filling, at, [digit]) }
  }

  if layout.template.tags.code is some(shown) {
    prove every at, digit in code.bytes { shown.groups[at].symbols.has(digit) } by {
      digit_has_a_bubble(shown.groups[at], digit)
    }
  }
}

pub proof fn just_the_students_set_is_shown(
  exam: Exam,
  layout: Layout,
  student: Student,
  pile: Pile,
  page: Int,
) {
  require layout.is_of(exam), not exam.sets.is_empty(), roster.is_among(student.set, exam.sets)

  claim layout.template.tags.set is some(shown)
    and layout.blocks_on(page).has(shown)
    and shown.field == :set
  claim if layout.template.tags.set is some(shown)
      and Sheet.for_student(student, pile) returns sheet
      and sheet.filling_of(shown, page) returns filling {
    student.set is some(set) and shows(shown, filling, 0, set)
  }
}

// A scanner can't tell which pile a sheet is from.
pub proof fn a_spare_is_filled_as_a_students_sheet(spare: Student, shown: Block, page: Int) {
  claim if Sheet.for_student(spare, :spares) returns sheet
      and sheet.filling_of(shown, page) returns filling
      and Sheet.for_student(spare, :students) returns usual
      and usual.filling_of(shown, page) returns usual_filling {
    filling == usual_filling
  }
}

// The next proof shows that the same sheet has this set's answers.
pub proof fn just_the_keys_set_is_shown(exam: Exam, layout: Layout, key: Size, page: Int) {
  require layout.is_of(exam), key < exam.sets.size

  claim layout.template.tags.set is some(shown)
    and layout.blocks_on(page).has(shown)
    and shown.field == :set
  claim if layout.template.tags.set is some(shown)
      and Sheet.key(exam, key) returns sheet
      and sheet.filling_of(shown, page) returns filling {
    shows(shown, filling, 0, exam.sets[key])
  }
}

pub proof fn the_whole_answer_is_shown(exam: Exam, layout: Layout, key: Size, at: Size, page: Int) {
  require layout.is_of(exam), key < exam.key_count(), at < exam.questions.size

  spec shown = layout.questions[at].block

  claim if Sheet.key(exam, key) returns sheet and sheet.filling_of(shown, page) returns filling {
    every group, symbols in exam.questions[at].keys[key] { shows(shown, filling, group, symbols) }
  }
}

data Reading is Json { filled: List<Text> }

// Returns what a scanner should read from this sheet, as JSON: the ids of the filled bubbles.
pub fn Sheet.expected_reading(self, layout: Layout) -> Text {
  var filled = List<Text>()
  for page in 0..layout.page_count() {
    for shown in layout.blocks_on(page) {
      filling = @filling_of(shown, page)
      for bubble in shown.bubbles {
        if is_filled(bubble, filling) { filled.push(shown.id_of(bubble, page)) }
      }
    }
  }

  json.pretty(json.encode(Reading { filled })) + "\n"
}
