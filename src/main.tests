// These tests run the real main on a simulated machine, and so do those in jobs/.
import server/scenarios {
  check_all_or_nothing, check_concurrent, read_file, run_command, write_file,
}
import ./fixtures {
  Quiz, Section, example, example_with, quiz_in_sets, seating, small_quiz, two_pages_in_sets,
  with_members,
}
import ./jobs/output {
  byline_of, filled_in, made, place_of, places_in, stopped, text_of, titles_in, values_in,
}

// Plays the scene on a machine that has this exam in exam.json, and any students in class.txt.
pub fn with_tool(exam: Str, students: Str? = none, scene: fn()) {
  scenarios.run(main, autostart: false, files: [("exam.json", exam)], () => {
    if students is some(list) { write_file("class.txt", list) }
    scene()
  })
}

test "spares count down from the top, and take the sets after the last student's" with scenarios {
  with_tool(quiz_in_sets, students: seating, () => {
    expect run_command("exam.json --students class.txt --spares 4 --out o")
      == made("5 questions on 1 page, in 3 sets, for 6 students and 4 spares")
    expect read_file("o/spares.csv") == "999,B\n998,C\n997,A\n996,B\n"
    expect byline_of("o/spares/998-p1.svg") == "Spare 998 · Set C · Page 1 of 1"
    expect filled_in("o/spares/998-p1.svg").map(id => id.trim_prefix("p1-")).join(" ")
      == "student-digit1-9 student-digit2-9 student-digit3-8 page-digit1-1 "
        + "exam-digit1-0 exam-digit2-2 exam-digit3-1 exam-digit4-4 set-choice-C"

    expect run_command("exam.json --students class.txt --spares 0 --out none")
      == made("5 questions on 1 page, in 3 sets, for 6 students")
    expect read_file("none/spares.csv") is none
    for name in [
      "map.json", "sets.csv", "key-B-p1.svg", "sheets/104-p1.svg", "samples/blank-p1.svg",
    ] {
      expect text_of("none/{name}") == text_of("o/{name}")
    }
  })
}

test "a spare has its number and set on every page, and no answers" with scenarios {
  with_tool(two_pages_in_sets.json(), students: "001\n002\n003\n", () => {
    expect run_command("exam.json --students class.txt --spares 1 --out o")
      == made("120 questions on 2 pages, in 2 sets, for 3 students and 1 spare")

    for page in ["o/spares/999-p1.svg", "o/spares/999-p2.svg"] {
      expect ["student", "set", "q"].map(field => values_in(page, field)) == ["999", "W", ""]
    }
  })
}

test "without sets, spares.csv has just the numbers" with scenarios {
  with_tool(Quiz { code: "7" }.json(), students: "001\n", () => {
    expect run_command("exam.json --students class.txt --spares 2 --out o")
      == made("2 questions on 1 page, for 1 student and 2 spares")
    expect read_file("o/spares.csv") == "999\n998\n" and read_file("o/sets.csv") is none
    expect byline_of("o/spares/999-p1.svg") == "Spare 999 · Page 1 of 1"
  })
}

test "with no list, the spares can take every number" with scenarios {
  with_tool(quiz_in_sets.replace(`"student_digits": 3`, `"student_digits": 2`), () => {
    expect run_command("exam.json --spares 100 --samples 0 --out o")
      == made("5 questions on 1 page, in 3 sets, for 0 students and 100 spares")

    lines = List.filled_by(100, at => "{(99 - at).zero_pad(2)},{["A", "B", "C"][at % 3]}")
    expect read_file("o/spares.csv") == lines.join("\n") + "\n" and read_file("o/sets.csv") is none
    for line in lines {
      page = "o/spares/{line.first_bytes(2)}-p1.svg"
      expect "{values_in(page, "student")},{values_in(page, "set")}" == line
    }
  })
}

test "too many spares stop the job" with scenarios {
  (options, shortage) = each(
    ("101", "2-digit numbers for 101 spares, with 100 free"),
    ("99 --students class.txt", "2-digit numbers for 99 spares, with 98 free"),
  )
  with_tool(small_quiz.json(), students: "07\n93\n", () => {
    expect run_command("exam.json --spares {options} --out o")
      == stopped(1, "--spares: there aren't enough {shortage}")
    expect read_file("o/map.json") is none
  })
}

test "a count over 10,000 stops the job" with scenarios {
  option = each("--spares", "--samples")
  count = each(10_001, 2_700_141)
  with_tool(Quiz { student_digits: 7 }.json(), () => {
    expect run_command("exam.json {option} {count} --out o")
      == stopped(1, "{option}: {count} is over the limit of 10,000")
    expect read_file("o/map.json") is none
  })
}

test "a count too large for the machine gets the limit too, with its own exit code" with scenarios {
  huge = "9".repeat(20)
  (options, outcome) = each(
    ("--spares {huge}", stopped(1, "--spares: {huge} is over the limit of 10,000")),
    (
      "--samples 72057594037927936",
      stopped(1, "--samples: 72057594037927936 is over the limit of 10,000"),
    ),
    (
      "--samples 72057594037927937",
      stopped(2, "--samples must be a whole number from 0 to 10,000 (see --help)"),
    ),
    (
      "--samples {huge}",
      stopped(2, "--samples must be a whole number from 0 to 10,000 (see --help)"),
    ),
  )

  with_tool(small_quiz.json(), () => {
    expect run_command("exam.json {options} --out o") == outcome
    expect read_file("o/map.json") is none
  })
}

test "a count of spares has to be a whole number from 0 up" with scenarios {
  count = each("two", "-1", "1.5", "1e2")
  with_tool(small_quiz.json(), () => {
    outcome = run_command("exam.json --spares {count} --out o")
    expect outcome.exit_code == 2 and outcome.stderr.contains("--spares")
    expect read_file("o/map.json") is none
  })
}

test "a reprint with reworded titles is read by the first job's map" with scenarios {
  title = "JEE Advanced Practice Test 14"
  longer = "{title} (Paper 1), Morning Batch"
  first = with_members(example, `"code": "0214"`)
  edited = first
    .replace(title, longer)
    .replace("Physics", "Physics (Paper 1)")
    .replace("Chemistry", "Chemistry: Physical and Inorganic")

  with_tool(first, students: "2700141\n", () => {
    write_file("edited.json", edited)
    for job in ["exam.json --out o", "edited.json --out again"] {
      expect run_command("{job} --students class.txt")
        == made("39 questions on 1 page, for 1 student")
    }

    expect places_in("o/map.json").size == 534
    expect place_of("p1-q1-choice-A", "o/map.json") == (1738, 10_180)
    expect place_of("p1-q15-choice-A", "o/map.json") == (5634, 15_940)
    expect read_file("again/map.json") == text_of("o/map.json").replace(title, longer)
    expect read_file("again/key.json") == read_file("o/key.json")

    for name in ["key", "sheets/2700141", "samples/blank", "samples/full", "samples/random1"] {
      expect titles_in("again/{name}-p1.svg")
        == [longer, "Physics (Paper 1)", "Chemistry: Physical and", "Inorganic", "Mathematics"]
    }
  })
}

fn two_sections(first: Str, second: Str) -> List<Section> {
  [Section { title: first, count: 12 }, Section { title: second, count: 4 }]
}

const titled = Quiz { student_digits: 7, sections: two_sections("Physics", "Chemistry") }

test "a title that doesn't fit at half size stops the job" with scenarios {
  long = "Chemistry: this section has four questions on chemical bonding and thermodynamics, "
    + "each with one correct option, and a wrong answer loses one mark"
  (quiz, fault) = each(
    (
      Quiz { ..titled, sections: two_sections("Physics", long) },
      "the title of section 2, \"{long}\", is too long for a column",
    ),
    (
      Quiz { ..titled, sections: two_sections(long, long) },
      "the title of section 1, \"{long}\", is too long for a column",
    ),
    (Quiz { ..titled, title: "{long}. {long}" }, "the exam's title is too long for this paper"),
  )

  with_tool(quiz.json(), () => {
    expect run_command("exam.json --out o")
      == stopped(1, "exam.json: {fault}, even on two lines at half size")
    expect read_file("o/map.json") is none
  })
}

test "a line break in a title prints as a space" with scenarios {
  spaces = Quiz { ..titled, sections: two_sections("Physics Paper 1", "Part Two") }.json()
  pasted = spaces.replace(" Paper", `\u000bPaper`).replace(" Two", `\u2028Two`)
  with_tool(pasted, () => {
    write_file("spaces.json", spaces)
    for job in ["exam.json --out o", "spaces.json --out spaces"] {
      expect run_command(job) == made("16 questions on 1 page, for 0 students")
    }

    expect titles_in("o/key-p1.svg") == ["Quiz", "Physics Paper 1", "Part Two"]
    expect place_of("p1-q1-choice-A", "o/map.json") == (1738, 10_180)
    expect read_file("o/map.json") == read_file("spaces/map.json")

    samples = ["blank", "full", "random1", "random2", "random3"].map(name => "samples/{name}")
    for sheet in samples + ["key"] {
      for name in ["{sheet}-p1.svg", "{sheet}.json"] {
        expect text_of("o/{name}") == text_of("spaces/{name}")
      }
    }
  })
}

test "a control character in a title stops the job" with scenarios {
  (quiz, place) = each(
    (titled.json().replace("Quiz", `Quiz\u0001One`), "title"),
    (titled.json().replace("Chemistry", `Chemistry\uffff`), "sections[1].title"),
  )

  with_tool(quiz, () => {
    expect run_command("exam.json --out o") == stopped(
      1,
      "exam.json: line 1: \"{place}\": can't have a control character, U+FFFE or U+FFFF",
    )
    expect read_file("o/map.json") is none
  })
}

test "a title can't add markup to a sheet" with scenarios {
  with_tool(example_with("Physics", "<i>&"), () => {
    expect run_command("exam.json --out o").exit_code == 0
    expect text_of("o/key-p1.svg").contains(">&lt;i&gt;&amp;<")
  })
}

test "a missing input or option is reported" with scenarios {
  with_tool(example, () => {
    expect run_command("x --out o") == stopped(2, "x: no such file or folder")
    expect run_command("exam.json").exit_code == 2
    expect run_command("--help").stdout.contains("usage")
  })
}

test "an option that's given twice stops the job" with scenarios {
  (option, first, second) = each(
    ("--students", "morning.txt", "evening.txt"),
    ("--spares", "1", "1"),
    ("--samples", "1", "2"),
    ("--out", "a", "b"),
  )
  with_tool(small_quiz.json(), () => {
    write_file("morning.txt", "07\n")
    write_file("evening.txt", "93\n")
    expect run_command("exam.json {option} {first} {option} {second} --out o")
      == stopped(2, "{option} was given twice (see --help)")
    expect read_file("o/map.json") is none
  })
}

test "an earlier job's folder is left alone" with scenarios {
  with_tool(small_quiz.json(), () => {
    expect run_command("exam.json --out o").exit_code == 0
    before = read_file("o/map.json")
    write_file("other.json", example)
    expect run_command("other.json --out o") == stopped(3, "can't make o: it already exists")
    expect read_file("o/map.json") == before
  })
}

test "two jobs at once never mix their files" with scenarios {
  with_tool(small_quiz.json(), () => {
    other = Quiz { ..small_quiz, paper: "A4", sections: [Section { answers: ["C"] }] }
    write_file("other.json", other.json())
    check_concurrent("exam.json --out o", "other.json --out o", busy: ["busy"])
  })
}

test "whatever fails, the folder is whole or absent" with scenarios {
  with_tool(small_quiz.json(), () => check_all_or_nothing("exam.json --out o"))
}
