// Reads an exam's description, and checks each answer against its question's bubbles.
import json { Json }
import scan
import ./answer
import ./geometry { Paper, Scanner, units_per_mm }
import ./question {
  ChoiceCount, DecimalCount, DigitCount, Filling, Group, MatchCount, RowCount, Shape,
}
import ./refusal { Refusal }

pub type Code = Text
  where 1 <= it.size <= 6 and it.bytes.all(byte => byte is '0'..='9'), "must be 1 to 6 digits"

pub type Exam {
  pub readonly title: Text,
  pub readonly code: Code?,
  pub readonly paper: Paper,
  pub readonly scanner: Scanner,
  pub readonly student_digits: DigitCount,
  pub readonly questions: List<Question>,
}
  // Questions are numbered from 1, straight through the sections.
  claim are_numbered(@questions)

spec fn are_numbered(questions: [Question]) -> Bool {
  every at, asked in questions { asked.number == at + 1 }
}

pub type Question {
  pub readonly number: Int,
  pub readonly section: Text,
  pub readonly starts_section: Bool,
  pub readonly shape: Shape,
  pub readonly key: Filling,
}
  claim every groups: List<Group> {
    if @shape.has_groups(groups) { answer.fits(@key, groups) }
  }

// The rest of these types are the file as staff write it.

type Millimeters = Decimal(1)

// Ten meters is beyond any printer, and keeps the layout's arithmetic far from overflow.
type Gap = Millimeters where 0 <= it <= 10_000
type Width = Millimeters where 1 <= it <= 10_000

type Title = Text where not it.is_blank(), "can't be blank"
type QuestionCount = Int where it >= 1

data ExamFile {
  title: Title,
  code: Code?,
  paper: Text,
  scanner: ScannerLimits,
  student_digits: DigitCount,
  sections: List<Section>,
} where sections.size > 0, "an exam needs a section"

ExamFile is Json { null_is_none = false }

data ScannerLimits { bubble_mm: Width, clearance_mm: Gap, margin_mm: Gap, mark_mm: Width }

data Section { title: Title, questions: List<Run> }
  where questions.size > 0, "a section needs questions"

// Consecutive questions of one shape.
type Run = single(ChoiceRun) | multiple(ChoiceRun) | matching(MatchingRun) | numeric(NumericRun)

Run is Json { tag = :member("type") }

data ChoiceRun { count: QuestionCount, options: ChoiceCount, answers: List<Text> }
data MatchingRun { count: QuestionCount, rows: RowCount, options: MatchCount, answers: List<Text> }

data NumericRun {
  count: QuestionCount,
  digits: DigitCount,
  decimals: DecimalCount = 0,
  answers: List<Text>,
}

// The file has tenths of a millimeter, so half of any length in it is still a whole number of
// units.
fn to_units(length: Millimeters) -> Int { length.units * (units_per_mm / 10) }

table NamedPaper | width: Width | height: Width {
  a3             | 297          | 420
  a4             | 210          | 297
  a5             | 148          | 210
  letter         | 215.9        | 279.4
  legal          | 215.9        | 355.6
}

fn read_width(text: Str) -> Int? { to_units(try Width.of(try Millimeters.read(text))) }

// Reads a name such as "A4", or millimeters such as "297x210".
fn read_paper(text: Str) -> Paper? {
  if NamedPaper.from_name(text.lower_ascii()) is some(named) {
    return Paper { width: to_units(named.width), height: to_units(named.height) }
  }

  (width, height) = text.cut('x')
  Paper { width: try read_width(width), height: try read_width(try height) }
}

// The file has tenths of a millimeter, and a Scanner has hundredths.
spec fn ScannerLimits.are_kept_by(self, scanner: Scanner) -> Bool {
  2 * scanner.radius == 10 * @bubble_mm.units
    and scanner.clearance == 10 * @clearance_mm.units
    and scanner.margin == 10 * @margin_mm.units
    and scanner.mark_size == 10 * @mark_mm.units
}

fn ScannerLimits.in_units(self) -> Scanner {
  Scanner {
    radius: to_units(@bubble_mm) / 2,
    clearance: to_units(@clearance_mm),
    margin: to_units(@margin_mm),
    mark_size: to_units(@mark_mm),
  }
}

fn Run.parts(self) -> (Shape, QuestionCount, [Text]) {
  claim written_as(result.0, result.2) == @written()

  match self {
    :single(run) => (:single(run.options), run.count, run.answers)
    :multiple(run) => (:multiple(run.options), run.count, run.answers)
    :matching(run) => (:matching(run.rows, run.options), run.count, run.answers)
    :numeric(run) => (:numeric(run.digits, run.decimals), run.count, run.answers)
  }
}

// One question, as the file has it.
spec data Written { shape: Shape, answer: Text }

spec fn written_as(shape: Shape, answers: [Text]) -> [Written] {
  answers.map(text => Written { shape, answer: text })
}

spec fn Run.written(self) -> [Written] {
  match self {
    :single(run) => written_as(:single(run.options), run.answers)
    :multiple(run) => written_as(:multiple(run.options), run.answers)
    :matching(run) => written_as(:matching(run.rows, run.options), run.answers)
    :numeric(run) => written_as(:numeric(run.digits, run.decimals), run.answers)
  }
}

spec fn Section.written(self) -> [Written] { @questions.flat_map(run => run.written()) }

spec fn are_as_written(questions: [Question], written: [Written]) -> Bool {
  questions.size == written.size and every at, asked in questions {
    asked.shape == written[at].shape and answer.says(asked.key, written[at].answer, asked.shape)
  }
}

fn add_questions(edit questions: List<Question>, section: Section) {
  proved require are_numbered(questions)

  claim (old questions).is_prefix_of(questions) and are_numbered(questions)
  claim if succeeds {
    are_as_written(questions[old questions.size..], section.written())
  }

  first_number = questions.size + 1
  for run_at, run in section.questions {
    spec earlier = section.questions[..run_at].flat_map(done => done.written())

    invariant are_as_written(questions[old questions.size..], earlier)

    (shape, count, answers) = run.parts()

    // One answer left out would shift the key of every question after it.
    if answers.size != count {
      fail Refusal {
        reason: "{section.title}, from question {questions.size + 1}: "
          + "the count is {count}, but the list has {answers.size.with_noun("answer", "answers")}",
      }
    }

    for at, written in answers {
      invariant are_as_written(
        questions[old questions.size..],
        earlier + written_as(shape, answers[..at]),
      )

      number = questions.size + 1
      key = answer.fill(shape, written) catch problem {
        fail Refusal {
          reason: "{section.title}, question {number}: "
            + "its bubbles can't express {json.quote(written)}: {answer.explain(problem)}",
        }
      }

      starts_section = number == first_number
      questions.push(Question { number, section: section.title, starts_section, shape, key })
    }
  }
}

// Only some of the reader's messages say which line they're about.
fn with_line(error: json.Error, text: Str) -> Text {
  message = "{error}"
  offset = error.offset else return message
  line = "line {scan.position(text, offset).line}"
  if message.contains(line) { message } else { "{line}: {message}" }
}

pub fn read(text: Str) -> Exam {
  // No question is dropped, added or moved, and each one's key says its own answer.
  claim if succeeds and json.decode_strict<ExamFile>(text) returns decoded {
    are_as_written(result.questions, decoded.sections.flat_map(section => section.written()))
  }

  claim if succeeds and json.decode_strict<ExamFile>(text) returns decoded {
    decoded.scanner.are_kept_by(result.scanner) and result.student_digits == decoded.student_digits
  }

  file = json.decode_strict<ExamFile>(text) catch e { fail Refusal { reason: with_line(e, text) } }

  paper = read_paper(file.paper) else fail Refusal {
    reason: `"paper" must be A3, A4, A5, Letter, Legal, or millimeters as in "297x210"`,
  }

  var questions = List<Question>()
  for section in file.sections { add_questions(edit questions, section) }

  Exam {
    title: file.title,
    code: file.code,
    paper,
    scanner: file.scanner.in_units(),
    student_digits: file.student_digits,
    questions,
  }
}
