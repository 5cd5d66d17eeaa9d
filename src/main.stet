// bubblesheet EXAM [--students FILE] [--spares N] [--samples N] --out FOLDER
//
// This is the only module that touches files. Every input is checked before anything is written.
import big
import cli
import file_trees { TreeWriter }
import io
import sockets
import system
import ./bubble_map
import ./counts { SampleCount, SpareCount }
import ./exam { Exam }
import ./layout { Layout }
import ./roster { Student }
import ./samples
import ./sheet { Pile, Sheet }
import ./spares
import ./student_number { is_number }
import ./svg

// How long a job has to remove its files after Ctrl-C. There may be thousands, on a slow disk.
const cleanup_time = 60s

// Makes machine-readable answer sheets from the description of an exam.
data Options {
  exam: cli.File,            // the exam's description, in JSON
  students: cli.File?,       // the students, one on each line, as in 103 or 103,C
  spares: SpareCount?,       // how many numbered sheets to make for walk-ins, up to 10,000
  samples: SampleCount = 3,  // how many randomly filled samples to make, up to 10,000
  out: cli.File,             // the folder to make, which must be new or empty
}

Options is cli.Cli {
  exam as "EXAM", students as "--students FILE", spares as "--spares N", out as "--out FOLDER"
}

table Exit   | code: u8 {
  refused    | 1
  unreadable | 2
  unwritable | 3
}

data Failure { exit: Exit, message: Text }

// No two sheets share a number, and no count fills the disk. The other claims are what the proofs
// in sheet.stet require.
type Job {
  exam: Exam,
  layout: Layout,
  students: List<Student>,
  spares: List<Student>,
  random_samples: Size,
}
  claim (@students + @spares).all_distinct(student => student.number)
  claim @spares.size <= 10_000 and @random_samples <= 10_000
  claim @layout.is_of(@exam)
  claim every number in 1..=@layout.page_count() { @layout.can_number(number) }
  claim every student in @students + @spares { is_number(student.number, @exam.student_digits) }
  claim every student in @students + @spares { roster.is_among(student.set, @exam.sets) }

fn Job.summary(self) -> Text {
  questions = @exam.questions.size.with_noun("question", "questions")
  pages = @layout.page_count().with_noun("page", "pages")
  sets: Text = if @exam.sets.is_empty() { "" } else { ", in {@exam.sets.size} sets" }
  var seated = @students.size.with_noun("student", "students")
  if not @spares.is_empty() {
    seated.add(" and {@spares.size.with_noun("spare", "spares")}")
  }

  "{questions} on {pages}{sets}, for {seated}"
}

fn read_input(file: cli.File) -> Text {
  io.read_text(file.path()) catch e { fail Failure { exit: :unreadable, message: e.unquoted() } }
}

// `source` is the file or the option that's at fault.
fn refused(source: Str, reason: Str) -> Failure {
  Failure { exit: :refused, message: "{source}: {reason}" }
}

fn add_pages(edit tree: TreeWriter, layout: Layout, sheet: Sheet) {
  // Padding the page's number makes the files sort in the order to print them.
  digits = "{layout.page_count()}".size
  for page in 0..layout.page_count() {
    name = "{sheet.name}-p{(page + 1).zero_pad(digits)}.svg"
    tree.add_file(name, add => add(svg.draw_page(layout, page, sheet)))
  }
}

fn add_pages_and_reading(edit tree: TreeWriter, layout: Layout, sheet: Sheet) {
  add_pages(edit tree, layout, sheet)
  tree.add_file("{sheet.name}.json", add => add(sheet.expected_reading(layout)))
}

fn add_pile(edit tree: TreeWriter, job: Job, pile: Pile) {
  // A pile's sheets and its list are made from the same students, so they agree on each one's set.
  spec members = if pile == :students { job.students } else { job.spares }

  claim before Sheet.for_student(student, drawn_for) { members.has(student) and drawn_for == pile }
  claim before roster.encode(encoded) { encoded == members }

  // Without sets, a list of the students would only repeat the one that was given.
  (seated, needs_list) = match pile {
    :students => (job.students[..], not job.exam.sets.is_empty())
    :spares => (job.spares[..], true)
  }

  for student in seated {
    add_pages(edit tree, job.layout, Sheet.for_student(student, pile))
  }

  if needs_list and not seated.is_empty() {
    tree.add_file(pile.list_name, add => add(roster.encode(seated)))
  }
}

fn add_job(edit tree: TreeWriter, job: Job) {
  // The random samples keep off all of the job's students' and spares' numbers, and no others.
  claim before samples.guessed(_, _, avoided) {
    (every student in job.students + job.spares { avoided.has(student.number) })
      and every number in avoided {
        any student in job.students + job.spares { student.number == number }
      }
  }

  tree.add_file("map.json", add => add(bubble_map.encode(job.exam.title, job.layout)))
  for key in 0..job.exam.key_count() {
    add_pages_and_reading(edit tree, job.layout, Sheet.key(job.exam, key))
  }

  for pile in Pile.all { add_pile(edit tree, job, pile) }
  add_pages_and_reading(edit tree, job.layout, samples.blank(job.exam))
  add_pages_and_reading(edit tree, job.layout, samples.full(job.exam))

  taken = roster.numbers_of(job.students + job.spares)
  for position in 1..=job.random_samples {
    add_pages_and_reading(edit tree, job.layout, samples.guessed(job.exam, position, taken))
  }
}

// The folder appears whole or not at all, and never mixes with an earlier job's files.
fn save(out: cli.File, job: Job) {
  options = system.TreeOptions {
    max_total_bytes: Size.largest(),
    max_entries: Size.largest(),
    mode: 0o666,
    allow_empty_target: true,
  }

  file_trees.save_tree_with(out.path(), options, tree => add_job(edit tree, job)) catch e {
    fail Failure { exit: :unwritable, message: "can't make {out.text()}: {e}" }
  }
}

fn plan(options: Options) -> Job {
  // The job has just the exam and the students that were accepted, so no refusal is passed over.
  claim if succeeds { exam.read returned result.exam }
  claim if succeeds and options.students is not none {
    roster.read(sets: result.exam.sets) returned result.students
  }

  claim if succeeds { result.random_samples == options.samples }

  // It has as many spares as were asked for, and they sit behind those students.
  claim if succeeds {
    if options.spares is some(asked) {
      asked.to_u64() == u64(result.spares.size)
    } else {
      result.spares.is_empty()
    }
  }

  claim if succeeds {
    spares.seat(sets: result.exam.sets, students: result.students) returned result.spares
  }

  text = read_input(options.exam)
  described = exam.read(text) catch e { fail refused(options.exam.text(), e.reason) }
  layout = Layout(described) catch e { fail refused(options.exam.text(), e.reason) }
  students: List<Student> = if options.students is some(file) {
    listed = read_input(file)
    roster.read(listed, described.student_digits, described.sets) catch e {
      fail refused(file.text(), e.reason)
    }
  } else {
    []
  }

  walk_ins = {
    count = counts.within_limit(options.spares else big.Nat.zero())
    spares.seat(count, described.student_digits, described.sets, students)
  } catch e {
    fail refused("--spares", e.reason)
  }

  random_samples = counts.within_limit(big.Nat.from_u64(u64(options.samples))) catch e {
    fail refused("--samples", e.reason)
  }

  Job { exam: described, layout, students, spares: walk_ins, random_samples }
}

fn run(options: Options) {
  // A job that's refused writes nothing, and one that's accepted is saved as it is.
  claim before save(_, saved) { plan returned saved }
  claim never uses files except [io.read_text, save]

  job = plan(options)

  // A signal cancels the save, which then removes its unfinished files. The key is among them.
  (_, received) =
    sockets.until_signal([:int, :term, :hup], cleanup_time, () => save(options.out, job))
  if received is some(signal) { Signals.exit_with_signal(signal) }

  Console.print(job.summary())
}

fn main() -> u8 {
  options = cli.read<Options>("bubblesheet", reject_repeats: true) catch e {
    return cli.report(counts.mention_limit("bubblesheet", e))
  }

  run(options) catch failure {
    return io.report(failure.exit.code, "bubblesheet: {system.unquoted_line(failure.message)}")
  }

  0
}
