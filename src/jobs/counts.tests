// How the counts of `--spares` and `--samples` are read, and their limit.
import server/scenarios { read_file, run_command }
import ../fixtures { Quiz, small_quiz }
import ../main { with_tool }
import ./output { stopped }

test "a count over 10,000 stops the job" with scenarios {
  option = each("--spares", "--samples")
  count = each(10_001, 2_700_141)
  with_tool(Quiz { student_digits: 7 }.json(), () => {
    expect run_command("exam.json {option} {count} --out o")
      == stopped(1, "{option}: {count} is over the limit of 10,000")
    expect read_file("o/map.json") is none
  })
}

test "a count too large for the machine gets the limit too, with its own exit code" with scenarios {
  huge = "9".repeat(20)
  (options, outcome) = each(
    ("--spares {huge}", stopped(1, "--spares: {huge} is over the limit of 10,000")),
    (
      "--samples 72057594037927936",
      stopped(1, "--samples: 72057594037927936 is over the limit of 10,000"),
    ),
    (
      "--samples 72057594037927937",
      stopped(2, "--samples must be a whole number from 0 to 10,000 (see --help)"),
    ),
    (
      "--samples {huge}",
      stopped(2, "--samples must be a whole number from 0 to 10,000 (see --help)"),
    ),
  )

  with_tool(small_quiz.json(), () => {
    expect run_command("exam.json {options} --out o") == outcome
    expect read_file("o/map.json") is none
  })
}

test "a count of spares has to be a whole number from 0 up" with scenarios {
  count = each("two", "-1", "+1", "1.5", "1e2")
  with_tool(small_quiz.json(), () => {
    expect run_command("exam.json --spares {count} --out o")
      == stopped(2, "--spares must be a whole number from 0 to 10,000 (see --help)")
    expect read_file("o/map.json") is none
  })
}

test "so does a count of samples, though it may have a plus sign" with scenarios {
  with_tool(small_quiz.json(), () => {
    expect run_command("exam.json --samples -1 --out o")
      == stopped(2, "--samples must be a whole number from 0 to 10,000 (see --help)")
    expect run_command("exam.json --samples 1.5 --out o")
      == stopped(2, "--samples has to be an integer (see --help)")
    expect run_command("exam.json --samples +1 --out o").exit_code == 0
  })
}
