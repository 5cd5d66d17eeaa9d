// These tests run the real main on a simulated machine.
import json
import server/scenarios {
  check_all_or_nothing, check_concurrent, read_file, run_command, write_file,
}
import ./fixtures { Quiz, Section, example, example_with, quiz_in_sets, small_quiz, with_members }
import ./jobs/output {
  byline_of, filled_in, ids_in, made, place_of, places_in, stopped, text_of, titles_in, values_in,
}

// Plays the scene on a machine that has this exam in exam.json, and any students in class.txt.
pub fn with_tool(exam: Str, students: Str? = none, scene: fn()) {
  scenarios.run(main, autostart: false, files: [("exam.json", exam)], () => {
    if students is some(list) { write_file("class.txt", list) }
    scene()
  })
}

test "the map lists the student's, the page's and the questions' bubbles" with scenarios {
  with_tool(small_quiz.json(), () => {
    expect run_command("exam.json --out o").exit_code == 0
    entries = json.parse(text_of("o/map.json")).at("bubbles").list(entry => entry.json())
    expect entries.size == 20 + 10 + 4
    expect entries[31]
      == `{"id":"p1-q1-choice-B","page":1,"field":"q1","group":"choice","value":"B","x":2210,"y":11800}`
  })
}

test "the key has its answers and its page's number filled, and no student's" with scenarios {
  shape = `"type": "numeric", "digits": 2, "decimals": 1`
  quiz = Quiz { ..small_quiz, sections: [Section { count: 1, shape, answers: ["-3.5"] }] }
  with_tool(quiz.json(), () => {
    expect run_command("exam.json --out o").exit_code == 0
    expect filled_in("o/key-p1.svg").join(" ")
      == "p1-page-digit1-1 p1-q1-sign-minus p1-q1-digit1-0 p1-q1-digit2-3 p1-q1-decimal1-5"

    expect ids_in("o/key.json") == filled_in("o/key-p1.svg")
  })
}

test "every page of a student's sheet has that number, and no answers" with scenarios {
  quiz = Quiz { ..small_quiz, paper: "120x160", sections: [Section { count: 60 }] }
  with_tool(quiz.json(), students: "07\n93\n", () => {
    expect run_command("exam.json --students class.txt --out o")
      == made("60 questions on 2 pages, for 2 students")
    expect filled_in("o/sheets/07-p1.svg")
      == ["p1-student-digit1-0", "p1-student-digit2-7", "p1-page-digit1-1"]
    expect filled_in("o/sheets/93-p2.svg")
      == ["p2-student-digit1-9", "p2-student-digit2-3", "p2-page-digit1-2"]
  })
}

test "the eleventh page isn't numbered as the first" with scenarios {
  quiz = Quiz { ..small_quiz, paper: "120x160", sections: [Section { count: 230 }] }
  with_tool(quiz.json(), () => {
    expect run_command("exam.json --samples 0 --out o")
      == made("230 questions on 11 pages, for 0 students")
    expect filled_in("o/samples/blank-p01.svg") == ["p1-page-digit1-0", "p1-page-digit2-1"]
    expect filled_in("o/samples/blank-p10.svg") == ["p10-page-digit1-1", "p10-page-digit2-0"]
    expect filled_in("o/samples/blank-p11.svg") == ["p11-page-digit1-1", "p11-page-digit2-1"]
  })
}

test "a bad student number stops the job" with scenarios {
  with_tool(small_quiz.json(), students: "07\n..\n", () => {
    expect run_command("exam.json --students class.txt --out o")
      == stopped(1, `class.txt: line 2: ".." isn't a 2-digit number`)
    expect read_file("o/sheets/07-p1.svg") is none
  })
}

test "each sample comes with the reading that its drawing shows" with scenarios {
  with_tool(small_quiz.json(), () => {
    expect run_command("exam.json --samples 1 --out o").exit_code == 0
    for (name, count) in [("blank", 1), ("full", 25), ("random1", 4)] {
      filled = filled_in("o/samples/{name}-p1.svg")
      expect ids_in("o/samples/{name}.json") == filled
      expect filled.size == count
    }

    expect read_file("o/samples/random2.json") is none
  })
}

fn numbers_between(first: Int, last: Int, digits: Int) -> Text {
  List.filled_by(last - first + 1, at => "{(first + at).zero_pad(digits)}\n").join("")
}

// Runs a job with no list and then with this one. Its random samples have to carry these numbers on
// every page, and be otherwise the same.
fn check_samples(quiz: Quiz, students: Str, pages: Int, summary: Str, numbers: [Str]) {
  with_tool(quiz.json(), students, () => {
    expect run_command("exam.json --out plain").exit_code == 0
    expect run_command("exam.json --students class.txt --out o") == made(summary)

    for at, number in numbers {
      name = "samples/random{at + 1}"
      var on_all_pages = List<Text>()
      for page in 1..=pages {
        filled = filled_in("o/{name}-p{page}.svg")
        student = List.filled_by(number.size, i => "p{page}-student-digit{i + 1}-{Char(number[i])}")
        others = filled_in("plain/{name}-p{page}.svg").filter(id => not id.contains("-student-"))
        expect filled == student + others
        on_all_pages.extend(filled)
      }

      expect ids_in("o/{name}.json") == on_all_pages
    }
  })
}

test "with no list, the random samples keep the numbers that they drew" with scenarios {
  with_tool(Quiz {}.json(), () => {
    expect run_command("exam.json --out o") == made("2 questions on 1 page, for 0 students")
    for at, number in ["755", "171", "662"] {
      expect values_in("o/samples/random{at + 1}-p1.svg", "student") == number
    }
  })
}

test "a random sample passes over a whole class" with scenarios {
  check_samples(
    Quiz {},
    students: numbers_between(1, 600, digits: 3),
    pages: 1,
    summary: "2 questions on 1 page, for 600 students",
    numbers: ["755", "601", "662"],
  )
}

test "a random sample takes the first gap in an unsorted list, on every page" with scenarios {
  check_samples(
    Quiz { paper: "A5", sections: [Section { count: 120 }] },
    students: "174\n172\n171\n",
    pages: 2,
    summary: "120 questions on 2 pages, for 3 students",
    numbers: ["755", "173", "662"],
  )
}

test "a random sample's number goes round from all nines to all zeros" with scenarios {
  check_samples(
    Quiz { student_digits: 2 },
    students: "00\n" + numbers_between(75, 99, digits: 2),
    pages: 1,
    summary: "2 questions on 1 page, for 26 students",
    numbers: ["01", "17", "66"],
  )
}

test "random samples share the only number that's left" with scenarios {
  check_samples(
    Quiz { student_digits: 1 },
    students: numbers_between(0, 3, digits: 1) + numbers_between(5, 9, digits: 1),
    pages: 1,
    summary: "2 questions on 1 page, for 9 students",
    numbers: ["4", "4", "4"],
  )
}

test "if every number is listed, a random sample has answers but no number" with scenarios {
  check_samples(
    Quiz { student_digits: 1 },
    students: numbers_between(0, 9, digits: 1),
    pages: 1,
    summary: "2 questions on 1 page, for 10 students",
    numbers: ["", "", ""],
  )
}

test "every sheet has just the exam's code filled, even the blank and the full one" with scenarios {
  with_tool(Quiz { code: "7" }.json(), students: "001\n", () => {
    expect run_command("exam.json --students class.txt --out o")
      == made("2 questions on 1 page, for 1 student")
    for name in ["key", "sheets/001", "samples/blank", "samples/full", "samples/random1"] {
      expect filled_in("o/{name}-p1.svg").filter(id => id.contains("-exam-"))
        == ["p1-exam-digit1-7"]
    }

    expect text_of("o/key.json").contains("p1-exam-digit1-7")
    expect not text_of("o/map.json").contains(`"set"`)
    expect read_file("o/sets.csv") is none
    expect byline_of("o/samples/blank-p1.svg") == "Fill in your number · Page 1 of 1"
  })
}

test "each set has a key, in place of the only one" with scenarios {
  with_tool(quiz_in_sets, () => {
    expect run_command("exam.json --out o")
      == made("5 questions on 1 page, in 3 sets, for 0 students")
    expect filled_in("o/key-B-p1.svg").map(id => id.trim_prefix("p1-")).join(" ")
      == "page-digit1-1 exam-digit1-0 exam-digit2-2 exam-digit3-1 exam-digit4-4 set-choice-B "
        + "q1-choice-D q2-choice-B q3-choice-B q3-choice-D q4-rowA-R q4-rowB-P q4-rowB-Q "
        + "q5-sign-plus q5-digit1-0 q5-digit2-3 q5-decimal1-0"

    for set in ["A", "B", "C"] {
      expect ids_in("o/key-{set}.json") == filled_in("o/key-{set}-p1.svg")
      expect byline_of("o/key-{set}-p1.svg") == "ANSWER KEY · Set {set} · Page 1 of 1"
    }

    for name in ["key.json", "key-p1.svg", "sets.csv"] { expect read_file("o/{name}") is none }
  })
}

test "a fault in a set's answers stops the job, even if nobody gets that set" with scenarios {
  with_tool(quiz_in_sets.replace(`"0.5"`, `"0.25"`), students: "101\n", () => {
    expect run_command("exam.json --students class.txt --out o") == stopped(
      1,
      `exam.json: Physics, question 5, set C: its bubbles can't express "0.25": `
        + "it has too many digits after the point",
    )

    write_file("exam.json", quiz_in_sets.replace(`, "B": ["BD"]`, ""))
    expect run_command("exam.json --students class.txt --out o")
      == stopped(1, "exam.json: Physics, from question 3: set B has no answers")
    expect read_file("o/map.json") is none
  })
}

const seating = "105\n101\n103 , A\n\n171\n102\n104\n"

test "each student's sheet has the set that sets.csv gives, which reprints it" with scenarios {
  with_tool(quiz_in_sets, students: seating, () => {
    for options in ["--students class.txt --out o", "--students o/sets.csv --out again"] {
      expect run_command("exam.json {options}")
        == made("5 questions on 1 page, in 3 sets, for 6 students")
    }

    handout = "105,A\n101,B\n103,A\n171,B\n102,C\n104,A\n"
    expect read_file("o/sets.csv") == handout and read_file("again/sets.csv") == handout
    for line in handout.lines() {
      (number, set) = (line.first_bytes(3), line.last_bytes(1))
      page = "sheets/{number}-p1.svg"
      expect values_in("o/{page}", "set") == set
      expect byline_of("o/{page}") == "Student {number} · Set {set} · Page 1 of 1"
      expect read_file("again/{page}") == read_file("o/{page}")
    }
  })
}

test "a student in an unknown set stops the job" with scenarios {
  with_tool(quiz_in_sets, students: "101,A\n102,D\n", () => {
    expect run_command("exam.json --students class.txt --out o")
      == stopped(1, `class.txt: line 2: "D" isn't one of the sets A, B, C`)
    expect read_file("o/map.json") is none
  })
}

test "the blank sample has no set, the full one has all, and a random one has one" with scenarios {
  with_tool(quiz_in_sets, students: seating, () => {
    expect run_command("exam.json --students class.txt --out o").exit_code == 0
    expected: List<(Str, Text, Str, Str)> = [
      ("blank", "", "", "Fill in your number and set"),
      ("full", "0123456789".repeat(3), "ABC", "SAMPLE full"),
      ("random1", "755", "A", "SAMPLE random1 · Set A"),
      ("random2", "172", "B", "SAMPLE random2 · Set B"),
      ("random3", "662", "C", "SAMPLE random3 · Set C"),
    ]

    for (name, number, sets, byline) in expected {
      page = "o/samples/{name}-p1.svg"
      expect ["student", "set", "exam"].map(field => values_in(page, field))
        == [number, sets, "0214"]
      expect byline_of(page) == "{byline} · Page 1 of 1"
    }
  })
}

test "180 questions stay on one page, with a code and four sets" with scenarios {
  subjects = ["Physics", "Chemistry", "Botany", "Zoology"]
  sets: List<Text> = ["P", "Q", "R", "S"]
  letters: List<Text> = ["A", "B", "C", "D"]
  sections = List.filled_by(4, subject => Section {
    title: subjects[subject],
    count: 45,
    answers_by_set: List.filled_by(4, key => {
      (sets[key], List.filled_by(4, at => letters[(subject + key + at) % 4]))
    }),
  })

  quiz = Quiz { title: "NEET Practice Test 14", code: "2714", sets, student_digits: 8, sections }

  with_tool(quiz.json(), students: numbers_between(27_000_001, 27_000_005, digits: 8), () => {
    expect run_command("exam.json --students class.txt --out o")
      == made("180 questions on 1 page, in 4 sets, for 5 students")
    expect List.filled_by(5, at => values_in("o/sheets/2700000{at + 1}-p1.svg", "set"))
      == ["P", "Q", "R", "S", "P"]

    expect places_in("o/map.json").size == 854
  })
}

// Its answers aren't written in the order of its sets.
const two_pages_in_sets = Quiz {
  sets: ["X", "W"],
  paper: "A5",
  sections: [Section { count: 120, answers_by_set: [("W", ["D"]), ("X", ["A"])] }],
}

test "the set is on every page, and needs no code" with scenarios {
  with_tool(two_pages_in_sets.json(), students: "001\n002\n003\n", () => {
    expect run_command("exam.json --students class.txt --out o")
      == made("120 questions on 2 pages, in 2 sets, for 3 students")
    expect not text_of("o/map.json").contains(`"exam"`)

    for at, set in ["X", "W", "X"] {
      for page in 1..=2 {
        expect values_in("o/sheets/00{at + 1}-p{page}.svg", "set") == set
        expect values_in("o/samples/random{at + 1}-p{page}.svg", "set") == set
      }
    }

    for (set, answer) in [("X", "A"), ("W", "D")] {
      pages = [1, 2].map(page => "o/key-{set}-p{page}.svg")
      expect pages.all(page => values_in(page, "set") == set)
      expect pages.map(page => values_in(page, "q")).join("") == answer.repeat(120)
    }
  })
}

test "spares count down from the top, and take the sets after the last student's" with scenarios {
  with_tool(quiz_in_sets, students: seating, () => {
    expect run_command("exam.json --students class.txt --spares 4 --out o")
      == made("5 questions on 1 page, in 3 sets, for 6 students and 4 spares")
    expect read_file("o/spares.csv") == "999,B\n998,C\n997,A\n996,B\n"
    expect byline_of("o/spares/998-p1.svg") == "Spare 998 · Set C · Page 1 of 1"
    expect filled_in("o/spares/998-p1.svg").map(id => id.trim_prefix("p1-")).join(" ")
      == "student-digit1-9 student-digit2-9 student-digit3-8 page-digit1-1 "
        + "exam-digit1-0 exam-digit2-2 exam-digit3-1 exam-digit4-4 set-choice-C"

    expect run_command("exam.json --students class.txt --spares 0 --out none")
      == made("5 questions on 1 page, in 3 sets, for 6 students")
    expect read_file("none/spares.csv") is none
    for name in [
      "map.json", "sets.csv", "key-B-p1.svg", "sheets/104-p1.svg", "samples/blank-p1.svg",
    ] {
      expect text_of("none/{name}") == text_of("o/{name}")
    }
  })
}

test "a spare has its number and set on every page, and no answers" with scenarios {
  with_tool(two_pages_in_sets.json(), students: "001\n002\n003\n", () => {
    expect run_command("exam.json --students class.txt --spares 1 --out o")
      == made("120 questions on 2 pages, in 2 sets, for 3 students and 1 spare")

    for page in ["o/spares/999-p1.svg", "o/spares/999-p2.svg"] {
      expect ["student", "set", "q"].map(field => values_in(page, field)) == ["999", "W", ""]
    }
  })
}

test "without sets, spares.csv has just the numbers" with scenarios {
  with_tool(Quiz { code: "7" }.json(), students: "001\n", () => {
    expect run_command("exam.json --students class.txt --spares 2 --out o")
      == made("2 questions on 1 page, for 1 student and 2 spares")
    expect read_file("o/spares.csv") == "999\n998\n" and read_file("o/sets.csv") is none
    expect byline_of("o/spares/999-p1.svg") == "Spare 999 · Page 1 of 1"
  })
}

test "with no list, the spares can take every number" with scenarios {
  with_tool(quiz_in_sets.replace(`"student_digits": 3`, `"student_digits": 2`), () => {
    expect run_command("exam.json --spares 100 --samples 0 --out o")
      == made("5 questions on 1 page, in 3 sets, for 0 students and 100 spares")

    lines = List.filled_by(100, at => "{(99 - at).zero_pad(2)},{["A", "B", "C"][at % 3]}")
    expect read_file("o/spares.csv") == lines.join("\n") + "\n" and read_file("o/sets.csv") is none
    for line in lines {
      page = "o/spares/{line.first_bytes(2)}-p1.svg"
      expect "{values_in(page, "student")},{values_in(page, "set")}" == line
    }
  })
}

// The samples draw 75, 17 and 66.
test "a random sample keeps off the spares' numbers, or goes without one" with scenarios {
  (count, numbers) = each((23, ["75", "17", "66"]), (24, ["01", "17", "66"]), (98, ["", "", ""]))
  with_tool(small_quiz.json(), students: "99\n00\n", () => {
    expect run_command("exam.json --students class.txt --spares {count} --out o").exit_code == 0
    expect read_file("o/spares/99-p1.svg") is none
    for at, number in numbers {
      expect values_in("o/samples/random{at + 1}-p1.svg", "student") == number
    }
  })
}

test "too many spares stop the job" with scenarios {
  (options, shortage) = each(
    ("101", "2-digit numbers for 101 spares, with 100 free"),
    ("99 --students class.txt", "2-digit numbers for 99 spares, with 98 free"),
  )
  with_tool(small_quiz.json(), students: "07\n93\n", () => {
    expect run_command("exam.json --spares {options} --out o")
      == stopped(1, "--spares: there aren't enough {shortage}")
    expect read_file("o/map.json") is none
  })
}

test "a count over 10,000 stops the job" with scenarios {
  option = each("--spares", "--samples")
  count = each(10_001, 2_700_141)
  with_tool(Quiz { student_digits: 7 }.json(), () => {
    expect run_command("exam.json {option} {count} --out o")
      == stopped(1, "{option}: {count} is over the limit of 10,000")
    expect read_file("o/map.json") is none
  })
}

test "a count too large for the machine gets the limit too, with its own exit code" with scenarios {
  huge = "9".repeat(20)
  (options, outcome) = each(
    ("--spares {huge}", stopped(1, "--spares: {huge} is over the limit of 10,000")),
    (
      "--samples 72057594037927936",
      stopped(1, "--samples: 72057594037927936 is over the limit of 10,000"),
    ),
    (
      "--samples 72057594037927937",
      stopped(2, "--samples must be a whole number from 0 to 10,000 (see --help)"),
    ),
    (
      "--samples {huge}",
      stopped(2, "--samples must be a whole number from 0 to 10,000 (see --help)"),
    ),
  )

  with_tool(small_quiz.json(), () => {
    expect run_command("exam.json {options} --out o") == outcome
    expect read_file("o/map.json") is none
  })
}

test "a count of spares has to be a whole number from 0 up" with scenarios {
  count = each("two", "-1", "1.5", "1e2")
  with_tool(small_quiz.json(), () => {
    outcome = run_command("exam.json --spares {count} --out o")
    expect outcome.exit_code == 2 and outcome.stderr.contains("--spares")
    expect read_file("o/map.json") is none
  })
}

test "a reprint with reworded titles is read by the first job's map" with scenarios {
  title = "JEE Advanced Practice Test 14"
  longer = "{title} (Paper 1), Morning Batch"
  first = with_members(example, `"code": "0214"`)
  edited = first
    .replace(title, longer)
    .replace("Physics", "Physics (Paper 1)")
    .replace("Chemistry", "Chemistry: Physical and Inorganic")

  with_tool(first, students: "2700141\n", () => {
    write_file("edited.json", edited)
    for job in ["exam.json --out o", "edited.json --out again"] {
      expect run_command("{job} --students class.txt")
        == made("39 questions on 1 page, for 1 student")
    }

    expect places_in("o/map.json").size == 534
    expect place_of("p1-q1-choice-A", "o/map.json") == (1738, 10_180)
    expect place_of("p1-q15-choice-A", "o/map.json") == (5634, 15_940)
    expect read_file("again/map.json") == text_of("o/map.json").replace(title, longer)
    expect read_file("again/key.json") == read_file("o/key.json")

    for name in ["key", "sheets/2700141", "samples/blank", "samples/full", "samples/random1"] {
      expect titles_in("again/{name}-p1.svg")
        == [longer, "Physics (Paper 1)", "Chemistry: Physical and", "Inorganic", "Mathematics"]
    }
  })
}

fn two_sections(first: Str, second: Str) -> List<Section> {
  [Section { title: first, count: 12 }, Section { title: second, count: 4 }]
}

const titled = Quiz { student_digits: 7, sections: two_sections("Physics", "Chemistry") }

test "a title that doesn't fit at half size stops the job" with scenarios {
  long = "Chemistry: this section has four questions on chemical bonding and thermodynamics, "
    + "each with one correct option, and a wrong answer loses one mark"
  (quiz, fault) = each(
    (
      Quiz { ..titled, sections: two_sections("Physics", long) },
      "the title of section 2, \"{long}\", is too long for a column",
    ),
    (
      Quiz { ..titled, sections: two_sections(long, long) },
      "the title of section 1, \"{long}\", is too long for a column",
    ),
    (Quiz { ..titled, title: "{long}. {long}" }, "the exam's title is too long for this paper"),
  )

  with_tool(quiz.json(), () => {
    expect run_command("exam.json --out o")
      == stopped(1, "exam.json: {fault}, even on two lines at half size")
    expect read_file("o/map.json") is none
  })
}

test "a line break in a title prints as a space" with scenarios {
  spaces = Quiz { ..titled, sections: two_sections("Physics Paper 1", "Part Two") }.json()
  pasted = spaces.replace(" Paper", `\u000bPaper`).replace(" Two", `\u2028Two`)
  with_tool(pasted, () => {
    write_file("spaces.json", spaces)
    for job in ["exam.json --out o", "spaces.json --out spaces"] {
      expect run_command(job) == made("16 questions on 1 page, for 0 students")
    }

    expect titles_in("o/key-p1.svg") == ["Quiz", "Physics Paper 1", "Part Two"]
    expect place_of("p1-q1-choice-A", "o/map.json") == (1738, 10_180)
    expect read_file("o/map.json") == read_file("spaces/map.json")

    samples = ["blank", "full", "random1", "random2", "random3"].map(name => "samples/{name}")
    for sheet in samples + ["key"] {
      for name in ["{sheet}-p1.svg", "{sheet}.json"] {
        expect text_of("o/{name}") == text_of("spaces/{name}")
      }
    }
  })
}

test "a control character in a title stops the job" with scenarios {
  (quiz, place) = each(
    (titled.json().replace("Quiz", `Quiz\u0001One`), "title"),
    (titled.json().replace("Chemistry", `Chemistry\uffff`), "sections[1].title"),
  )

  with_tool(quiz, () => {
    expect run_command("exam.json --out o") == stopped(
      1,
      "exam.json: line 1: \"{place}\": can't have a control character, U+FFFE or U+FFFF",
    )
    expect read_file("o/map.json") is none
  })
}

test "a title can't add markup to a sheet" with scenarios {
  with_tool(example_with("Physics", "<i>&"), () => {
    expect run_command("exam.json --out o").exit_code == 0
    expect text_of("o/key-p1.svg").contains(">&lt;i&gt;&amp;<")
  })
}

test "an answer that can't be expressed stops the job" with scenarios {
  with_tool(example_with("-0.75", "-100"), () => {
    expect run_command("exam.json --out o") == stopped(
      1,
      `exam.json: Mathematics, question 39: its bubbles can't express "-100": `
        + "it has too many digits before the point",
    )
    expect read_file("o/map.json") is none
  })
}

test "a missing input or option is reported" with scenarios {
  with_tool(example, () => {
    expect run_command("x --out o") == stopped(2, "x: no such file or folder")
    expect run_command("exam.json").exit_code == 2
    expect run_command("--help").stdout.contains("usage")
  })
}

test "an option that's given twice stops the job" with scenarios {
  (option, first, second) = each(
    ("--students", "morning.txt", "evening.txt"),
    ("--spares", "1", "1"),
    ("--samples", "1", "2"),
    ("--out", "a", "b"),
  )
  with_tool(small_quiz.json(), () => {
    write_file("morning.txt", "07\n")
    write_file("evening.txt", "93\n")
    expect run_command("exam.json {option} {first} {option} {second} --out o")
      == stopped(2, "{option} was given twice (see --help)")
    expect read_file("o/map.json") is none
  })
}

test "an earlier job's folder is left alone" with scenarios {
  with_tool(small_quiz.json(), () => {
    expect run_command("exam.json --out o").exit_code == 0
    before = read_file("o/map.json")
    write_file("other.json", example)
    expect run_command("other.json --out o") == stopped(3, "can't make o: it already exists")
    expect read_file("o/map.json") == before
  })
}

test "two jobs at once never mix their files" with scenarios {
  with_tool(small_quiz.json(), () => {
    other = Quiz { ..small_quiz, paper: "A4", sections: [Section { answers: ["C"] }] }
    write_file("other.json", other.json())
    check_concurrent("exam.json --out o", "other.json --out o", busy: ["busy"])
  })
}

test "whatever fails, the folder is whole or absent" with scenarios {
  with_tool(small_quiz.json(), () => check_all_or_nothing("exam.json --out o"))
}
