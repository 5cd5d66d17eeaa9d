// bubblesheet EXAM --out FOLDER
//
// This is the only module that touches files. Every input is checked before anything is written.
import cli
import file_trees
import io
import system
import ./bubble_map
import ./exam
import ./layout { Layout }

// Makes machine-readable answer sheets from the description of an exam.
data Options {
  exam: cli.File,  // the exam's description, in JSON
  out: cli.File,   // the folder to make, which must be new or empty
}

Options is cli.Cli { exam as "EXAM", out as "--out FOLDER" }

table Exit   | code: u8 {
  refused    | 1
  unreadable | 2
  unwritable | 3
}

data Failure { exit: Exit, message: Text }

fn read_input(file: cli.File) -> Text {
  io.read_text(file.path()) catch e { fail Failure { exit: :unreadable, message: e.unquoted() } }
}

fn refused(file: cli.File, reason: Str) -> Failure {
  Failure { exit: :refused, message: "{file.text()}: {reason}" }
}

// The folder appears whole or not at all, and never mixes with an earlier job's files.
fn save(out: cli.File, map: Str) {
  options = system.TreeOptions {
    max_total_bytes: Size.largest(),
    max_entries: Size.largest(),
    mode: 0o666,
    allow_empty_target: true,
  }

  file_trees.save_tree_with(out.path(), options, tree => {
    tree.add_file("map.json", add => add(map))
  }) catch e {
    fail Failure { exit: :unwritable, message: "can't make {out.text()}: {e}" }
  }
}

fn run(options: Options) {
  text = read_input(options.exam)
  described = exam.read(text) catch e { fail refused(options.exam, e.reason) }
  layout = Layout(described) catch e { fail refused(options.exam, e.reason) }
  save(options.out, bubble_map.encode(described.title, layout))
}

fn main() -> u8 {
  options = cli.read<Options>("bubblesheet") catch e { return cli.report(e) }
  run(options) catch failure {
    return io.report(failure.exit.code, "bubblesheet: {system.unquoted_line(failure.message)}")
  }

  0
}
