// Reads an exam's description, and checks each answer against its question's bubbles.
import json { Json }
import scan
import ./answer
import ./geometry { Paper, Scanner, units_per_mm }
import ./question {
  ChoiceCount, DecimalCount, DigitCount, Filling, Group, MatchCount, RowCount, Shape,
}
import ./refusal { Refusal }
import ./titles

pub type Code = Text
  where 1 <= it.size <= 6 and it.bytes.all(byte => byte is '0'..='9'), "must be 1 to 6 digits"

// The letter of one shuffling of the question booklet.
pub type SetName = Text where it.size == 1 and it[0] is 'A'..='Z', "must be one capital letter"

pub type Exam {
  pub readonly title: Text,
  pub readonly code: Code?,
  pub readonly sets: List<SetName>,  // This is empty if all the booklets are alike.
  pub readonly paper: Paper,
  pub readonly scanner: Scanner,
  pub readonly student_digits: DigitCount,
  pub readonly questions: List<Question>,
}
  // Questions are numbered from 1, straight through the sections.
  claim are_numbered(@questions)
  claim have_keys(@questions, @sets)

pub fn Exam.key_count(self) -> Size {
  if @sets.is_empty() { 1 } else { @sets.size }
}

// Whether two exams differ in nothing but their titles and their answers.
pub spec fn Exam.is_shaped_like(self, other: Exam) -> Bool {
  @code == other.code
    and @sets == other.sets
    and @paper == other.paper
    and @scanner == other.scanner
    and @student_digits == other.student_digits
    and @questions.size == other.questions.size
    and every at, asked in @questions {
      asked.shape == other.questions[at].shape
        and asked.starts_section == other.questions[at].starts_section
    }
}

spec fn have_keys(questions: [Question], sets: [SetName]) -> Bool {
  every asked in questions { asked.keys.size == max(sets.size, 1) }
}

spec fn are_numbered(questions: [Question]) -> Bool {
  every at, asked in questions { asked.number == at + 1 }
}

pub type Question {
  pub readonly number: Int,
  pub readonly section: Text,
  pub readonly starts_section: Bool,
  pub readonly shape: Shape,
  pub readonly keys: List<Filling>,  // One for each of the exam's sets, in order, or else just one.
}
  claim every groups: List<Group> {
    if @shape.has_groups(groups) {
      every key in @keys { answer.fits(key, groups) }
    }
  }

// The rest of these types are the file as staff write it.

type Millimeters = Decimal(1)

// Ten meters is beyond any printer, and keeps the layout's arithmetic far from overflow.
type Gap = Millimeters where 0 <= it <= 10_000
type Width = Millimeters where 1 <= it <= 10_000

type Title = Text
  where not it.is_blank(), "can't be blank",
    it.char_list().all(titles.can_print), "can't have a control character, U+FFFE or U+FFFF"

type QuestionCount = Int where it >= 1

type SetNames = List<SetName>
  where 2 <= it.size <= 8 and it.all(name => it.count(other => other == name) == 1),
    "must be 2 to 8 different letters"

data ExamFile {
  title: Title,
  code: Code?,
  sets: SetNames?,
  paper: Text,
  scanner: ScannerLimits,
  student_digits: DigitCount,
  sections: List<Section>,
} where sections.size > 0, "an exam needs a section"

ExamFile is Json { null_is_none = false }

data ScannerLimits { bubble_mm: Width, clearance_mm: Gap, margin_mm: Gap, mark_mm: Width }

data Section { title: Title, questions: List<Run> }
  where questions.size > 0, "a section needs questions"

// Consecutive questions of one shape.
type Run = single(ChoiceRun) | multiple(ChoiceRun) | matching(MatchingRun) | numeric(NumericRun)

Run is Json { tag = :member("type") }

type Answers = plain(List<Text>) | by_set(Map<Text, List<Text>>)

Answers is Json { tag = :untagged }

data ChoiceRun { count: QuestionCount, options: ChoiceCount, answers: Answers }
data MatchingRun { count: QuestionCount, rows: RowCount, options: MatchCount, answers: Answers }

data NumericRun {
  count: QuestionCount,
  digits: DigitCount,
  decimals: DecimalCount = 0,
  answers: Answers,
}

// The file has tenths of a millimeter, so half of any length in it is still a whole number of
// units.
fn to_units(length: Millimeters) -> Int { length.units * (units_per_mm / 10) }

table NamedPaper | width: Width | height: Width {
  a3             | 297          | 420
  a4             | 210          | 297
  a5             | 148          | 210
  letter         | 215.9        | 279.4
  legal          | 215.9        | 355.6
}

fn read_width(text: Str) -> Int? { to_units(try Width.of(try Millimeters.read(text))) }

// Reads a name such as "A4", or millimeters such as "297x210".
fn read_paper(text: Str) -> Paper? {
  if NamedPaper.from_name(text.lower_ascii()) is some(named) {
    return Paper { width: to_units(named.width), height: to_units(named.height) }
  }

  (width, height) = text.cut('x')
  Paper { width: try read_width(width), height: try read_width(try height) }
}

// The file has tenths of a millimeter, and a Scanner has hundredths.
spec fn ScannerLimits.are_kept_by(self, scanner: Scanner) -> Bool {
  2 * scanner.radius == 10 * @bubble_mm.units
    and scanner.clearance == 10 * @clearance_mm.units
    and scanner.margin == 10 * @margin_mm.units
    and scanner.mark_size == 10 * @mark_mm.units
}

fn ScannerLimits.in_units(self) -> Scanner {
  Scanner {
    radius: to_units(@bubble_mm) / 2,
    clearance: to_units(@clearance_mm),
    margin: to_units(@margin_mm),
    mark_size: to_units(@mark_mm),
  }
}

fn Run.parts(self) -> (Shape, QuestionCount, Answers) {
  claim written_as(result.0, result.1, result.2) == @written()

  match self {
    :single(run) => (:single(run.options), run.count, run.answers)
    :multiple(run) => (:multiple(run.options), run.count, run.answers)
    :matching(run) => (:matching(run.rows, run.options), run.count, run.answers)
    :numeric(run) => (:numeric(run.digits, run.decimals), run.count, run.answers)
  }
}

// One question, as the file has it. Its answers are at this place in each of its run's lists.
spec data Written { shape: Shape, count: Int, answers: Answers, place: Int }

spec fn written_as(shape: Shape, count: Int, answers: Answers) -> [Written] {
  range_list(0, count).map(place => Written { shape, count, answers, place })
}

spec fn Run.written(self) -> [Written] {
  match self {
    :single(run) => written_as(:single(run.options), run.count, run.answers)
    :multiple(run) => written_as(:multiple(run.options), run.count, run.answers)
    :matching(run) => written_as(:matching(run.rows, run.options), run.count, run.answers)
    :numeric(run) => written_as(:numeric(run.digits, run.decimals), run.count, run.answers)
  }
}

spec fn Section.written(self) -> [Written] { @questions.flat_map(run => run.written()) }

// The list that's written for this one of the exam's keys, which is empty if there's none.
spec fn Answers.written_for(self, sets: [SetName], key: Int) -> [Text] {
  match self {
    :plain(list) => if sets.is_empty() { list } else { [] }
    :by_set(lists) => if sets.get(key) is some(set) and lists.get(set) is some(list) {
      list
    } else {
      []
    }
  }
}

spec fn is_as_written(asked: Question, written: Written, sets: [SetName]) -> Bool {
  asked.shape == written.shape and every at, key in asked.keys {
    list = written.answers.written_for(sets, at)
    list.size == written.count
      and 0 <= written.place < list.size
      and answer.says(key, list[written.place], asked.shape)
  }
}

spec fn are_as_written(questions: [Question], written: [Written], sets: [SetName]) -> Bool {
  questions.size == written.size
    and every at, asked in questions { is_as_written(asked, written[at], sets) }
}

// Returns a list for each key, in the order of `sets`. A refusal begins with `place`.
fn Answers.lists(self, sets: [SetName], place: Str) -> List<List<Text>> {
  match self {
    :plain(list) if sets.is_empty() => [list]
    :plain(_) => fail Refusal {
      reason: "{place}: the answers need a list for each of the sets {sets.join(", ")}",
    }
    :by_set(_) if sets.is_empty() => fail Refusal {
      reason: "{place}: the answers have to be one list, since the exam has no sets",
    }
    :by_set(named) => {
      var lists = List<List<Text>>()
      for set in sets {
        lists.push(named.get(set) else fail Refusal { reason: "{place}: set {set} has no answers" })
      }

      if named.keys().first_where(name => not sets.any(set => set == name)) is some(unknown) {
        fail Refusal { reason: "{place}: the exam has no set {json.quote(unknown)}" }
      }

      lists
    }
  }
}

fn naming(set: SetName?) -> Text {
  if set is some(name) { ", set {name}" } else { "" }
}

fn read_key(section: Str, number: Int, set: SetName?, shape: Shape, written: Str) -> Filling {
  answer.fill(shape, written) catch problem {
    fail Refusal {
      reason: "{section}, question {number}{naming(set)}: "
        + "its bubbles can't express {json.quote(written)}: {answer.explain(problem)}",
    }
  }
}

fn add_questions(edit questions: List<Question>, section: Section, sets: [SetName]) {
  proved require are_numbered(questions) and have_keys(questions, sets)

  claim (old questions).is_prefix_of(questions) and are_numbered(questions)
  claim have_keys(questions, sets)
  claim if succeeds {
    are_as_written(questions[old questions.size..], section.written(), sets)
  }

  first_number = questions.size + 1
  for run_at, run in section.questions {
    spec earlier = section.questions[..run_at].flat_map(done => done.written())

    invariant are_as_written(questions[old questions.size..], earlier, sets)

    (shape, count, answers) = run.parts()
    place = "{section.title}, from question {questions.size + 1}"
    lists = answers.lists(sets, place)

    // One answer left out would shift the key of every question after it.
    if lists.find_where(list => list.size != count) is some(key) {
      fail Refusal {
        reason: "{place}{naming(sets.get(key))}: the count is {count}, "
          + "but the list has {lists[key].size.with_noun("answer", "answers")}",
      }
    }

    for at in 0..count {
      invariant are_as_written(
        questions[old questions.size..],
        earlier + written_as(shape, count, answers)[..at],
        sets,
      )

      number = questions.size + 1
      var keys = List<Filling>()
      for key, list in lists {
        keys.push(read_key(section.title, number, sets.get(key), shape, list[at]))
      }

      starts_section = number == first_number
      questions.push(Question { number, section: section.title, starts_section, shape, keys })
    }
  }
}

fn describe(error: json.Error, text: Str) -> Text {
  // The reader's usual message has a star in place of a set's name.
  if error.logged_path().contains(".answers.*") { return error.public_message() }

  // An object of answers is only worth suggesting for an exam that has sets.
  message: Text = "{error}"
  has_sets = json.parse(text).at("sets").has_value() catch _ { false }
  if has_sets { message } else { message.trim_suffix(" or an object") }
}

// Only some of the reader's messages say which line they're about.
fn with_line(error: json.Error, text: Str) -> Text {
  message = describe(error, text)
  offset = error.offset else return message
  line = "line {scan.position(text, offset).line}"
  if message.contains(line) { message } else { "{line}: {message}" }
}

pub fn read(text: Str) -> Exam {
  // No question is dropped, added or moved, and each of its keys says that set's answer to it.
  claim if succeeds and json.decode_strict<ExamFile>(text) returns decoded {
    are_as_written(
      result.questions,
      decoded.sections.flat_map(section => section.written()),
      result.sets,
    )
  }

  claim if succeeds and json.decode_strict<ExamFile>(text) returns decoded {
    decoded.scanner.are_kept_by(result.scanner) and result.student_digits == decoded.student_digits
  }

  claim if succeeds and json.decode_strict<ExamFile>(text) returns decoded {
    result.code == decoded.code and result.sets == (decoded.sets else [])
  }

  file = json.decode_strict<ExamFile>(text) catch e { fail Refusal { reason: with_line(e, text) } }

  paper = read_paper(file.paper) else fail Refusal {
    reason: `"paper" must be A3, A4, A5, Letter, Legal, or millimeters as in "297x210"`,
  }

  sets: List<SetName> = if file.sets is some(names) { names } else { [] }
  var questions = List<Question>()
  for section in file.sections { add_questions(edit questions, section, sets) }

  Exam {
    title: file.title,
    code: file.code,
    sets,
    paper,
    scanner: file.scanner.in_units(),
    student_digits: file.student_digits,
    questions,
  }
}
