// These tests run the real main on a simulated machine. This file has those of the command line and
// the output folder. Each other topic has a file in jobs/, and jobs/output.tests has their helpers.
import server/scenarios {
  check_all_or_nothing, check_concurrent, read_file, run_command, write_file,
}
import ./fixtures { Quiz, Section, example, small_quiz }
import ./jobs/output { stopped }

// Plays the scene on a machine that has this exam in exam.json, and any students in class.txt.
pub fn with_tool(exam: Str, students: Str? = none, scene: fn()) {
  scenarios.run(main, autostart: false, files: [("exam.json", exam)], () => {
    if students is some(list) { write_file("class.txt", list) }
    scene()
  })
}

test "a missing input or option is reported" with scenarios {
  with_tool(example, () => {
    expect run_command("x --out o") == stopped(2, "x: no such file or folder")
    expect run_command("exam.json").exit_code == 2
    expect run_command("--help").stdout.contains("usage")
  })
}

test "an option that's given twice stops the job" with scenarios {
  (option, first, second) = each(
    ("--students", "morning.txt", "evening.txt"),
    ("--spares", "1", "1"),
    ("--samples", "1", "2"),
    ("--out", "a", "b"),
  )
  with_tool(small_quiz.json(), () => {
    write_file("morning.txt", "07\n")
    write_file("evening.txt", "93\n")
    expect run_command("exam.json {option} {first} {option} {second} --out o")
      == stopped(2, "{option} was given twice (see --help)")
    expect read_file("o/map.json") is none
  })
}

test "an earlier job's folder is left alone" with scenarios {
  with_tool(small_quiz.json(), () => {
    expect run_command("exam.json --out o").exit_code == 0
    before = read_file("o/map.json")
    write_file("other.json", example)
    expect run_command("other.json --out o") == stopped(3, "can't make o: it already exists")
    expect read_file("o/map.json") == before
  })
}

test "two jobs at once never mix their files" with scenarios {
  with_tool(small_quiz.json(), () => {
    other = Quiz { ..small_quiz, paper: "A4", sections: [Section { answers: ["C"] }] }
    write_file("other.json", other.json())
    check_concurrent("exam.json --out o", "other.json --out o", busy: ["busy"])
  })
}

test "whatever fails, the folder is whole or absent" with scenarios {
  with_tool(small_quiz.json(), () => check_all_or_nothing("exam.json --out o"))
}
