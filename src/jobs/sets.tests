// Booklet sets and the exam's code.
import server/scenarios { read_file, run_command, write_file }
import ../fixtures { Quiz, Section, numbers_between, quiz_in_sets, seating, two_pages_in_sets }
import ../main { with_tool }
import ./output {
  byline_of, filled_in, ids_in, made, place_of, places_in, stopped, text_of, values_in,
}

test "every sheet has just the exam's code filled, even the blank and the full one" with scenarios {
  with_tool(Quiz { code: "7" }.json(), students: "001\n", () => {
    expect run_command("exam.json --students class.txt --out o")
      == made("2 questions on 1 page, for 1 student")
    for name in ["key", "sheets/001", "samples/blank", "samples/full", "samples/random1"] {
      expect filled_in("o/{name}-p1.svg").filter(id => id.contains("-exam-"))
        == ["p1-exam-digit1-7"]
    }

    expect text_of("o/key.json").contains("p1-exam-digit1-7")
    expect not text_of("o/map.json").contains(`"set"`)
    expect read_file("o/sets.csv") is none
    expect byline_of("o/samples/blank-p1.svg") == "Fill in your number · Page 1 of 1"
  })
}

test "each set has a key, in place of the only one" with scenarios {
  with_tool(quiz_in_sets, () => {
    expect run_command("exam.json --out o")
      == made("5 questions on 1 page, in 3 sets, for 0 students")
    expect filled_in("o/key-B-p1.svg").map(id => id.trim_prefix("p1-")).join(" ")
      == "page-digit1-1 exam-digit1-0 exam-digit2-2 exam-digit3-1 exam-digit4-4 set-choice-B "
        + "q1-choice-D q2-choice-B q3-choice-B q3-choice-D q4-rowA-R q4-rowB-P q4-rowB-Q "
        + "q5-sign-plus q5-digit1-0 q5-digit2-3 q5-decimal1-0"

    for set in ["A", "B", "C"] {
      expect ids_in("o/key-{set}.json") == filled_in("o/key-{set}-p1.svg")
      expect byline_of("o/key-{set}-p1.svg") == "ANSWER KEY · Set {set} · Page 1 of 1"
    }

    for name in ["key.json", "key-p1.svg", "sets.csv"] { expect read_file("o/{name}") is none }
  })
}

test "a fault in a set's answers stops the job, even if nobody gets that set" with scenarios {
  with_tool(quiz_in_sets.replace(`"0.5"`, `"0.25"`), students: "101\n", () => {
    expect run_command("exam.json --students class.txt --out o") == stopped(
      1,
      `exam.json: Physics, question 5, set C: its bubbles can't express "0.25": `
        + "it has too many digits after the point",
    )

    write_file("exam.json", quiz_in_sets.replace(`, "B": ["BD"]`, ""))
    expect run_command("exam.json --students class.txt --out o")
      == stopped(1, "exam.json: Physics, from question 3: set B has no answers")
    expect read_file("o/map.json") is none
  })
}

test "each student's sheet has the set that sets.csv gives, which reprints it" with scenarios {
  with_tool(quiz_in_sets, students: seating, () => {
    for options in ["--students class.txt --out o", "--students o/sets.csv --out again"] {
      expect run_command("exam.json {options}")
        == made("5 questions on 1 page, in 3 sets, for 6 students")
    }

    handout = "105,A\n101,B\n103,A\n171,B\n102,C\n104,A\n"
    expect read_file("o/sets.csv") == handout and read_file("again/sets.csv") == handout
    for line in handout.lines() {
      (number, set) = (line.first_bytes(3), line.last_bytes(1))
      page = "sheets/{number}-p1.svg"
      expect values_in("o/{page}", "set") == set
      expect byline_of("o/{page}") == "Student {number} · Set {set} · Page 1 of 1"
      expect read_file("again/{page}") == read_file("o/{page}")
    }
  })
}

test "a student in an unknown set stops the job" with scenarios {
  with_tool(quiz_in_sets, students: "101,A\n102,D\n", () => {
    expect run_command("exam.json --students class.txt --out o")
      == stopped(1, `class.txt: line 2: "D" isn't one of the sets A, B, C`)
    expect read_file("o/map.json") is none
  })
}

test "a number that's listed twice stops the job, even in another set" with scenarios {
  with_tool(quiz_in_sets, students: "101,A\n102\n\n101,B\n", () => {
    expect run_command("exam.json --students class.txt --out o")
      == stopped(1, "class.txt: line 4: 101 is already on line 1")
    expect read_file("o/map.json") is none
  })
}

test "on narrow paper, the set is beside the student's number and the code below" with scenarios {
  with_tool(quiz_in_sets.replace("A4", "100x297"), () => {
    expect run_command("exam.json --out o")
      == made("5 questions on 1 page, in 3 sets, for 0 students")
    expect place_of("p1-set-choice-A", "o/map.json") == (4480, 3340)
    expect place_of("p1-exam-digit1-0", "o/map.json") == (2265, 9100)
  })
}

test "the set is on every page, and needs no code" with scenarios {
  with_tool(two_pages_in_sets.json(), students: "001\n002\n003\n", () => {
    expect run_command("exam.json --students class.txt --out o")
      == made("120 questions on 2 pages, in 2 sets, for 3 students")
    expect not text_of("o/map.json").contains(`"exam"`)

    for at, set in ["X", "W", "X"] {
      for page in 1..=2 {
        expect values_in("o/sheets/00{at + 1}-p{page}.svg", "set") == set
        expect values_in("o/samples/random{at + 1}-p{page}.svg", "set") == set
      }
    }

    for (set, answer) in [("X", "A"), ("W", "D")] {
      pages = [1, 2].map(page => "o/key-{set}-p{page}.svg")
      expect pages.all(page => values_in(page, "set") == set)
      expect pages.map(page => values_in(page, "q")).join("") == answer.repeat(120)
    }
  })
}

test "180 questions stay on one page, with a code and four sets" with scenarios {
  subjects = ["Physics", "Chemistry", "Botany", "Zoology"]
  sets: List<Text> = ["P", "Q", "R", "S"]
  letters: List<Text> = ["A", "B", "C", "D"]
  sections = List.filled_by(4, subject => Section {
    title: subjects[subject],
    count: 45,
    answers_by_set: List.filled_by(4, key => {
      (sets[key], List.filled_by(4, at => letters[(subject + key + at) % 4]))
    }),
  })

  quiz = Quiz { title: "NEET Practice Test 14", code: "2714", sets, student_digits: 8, sections }

  with_tool(quiz.json(), students: numbers_between(27_000_001, 27_000_005, digits: 8), () => {
    expect run_command("exam.json --students class.txt --out o")
      == made("180 questions on 1 page, in 4 sets, for 5 students")
    expect List.filled_by(5, at => values_in("o/sheets/2700000{at + 1}-p1.svg", "set"))
      == ["P", "Q", "R", "S", "P"]

    expect places_in("o/map.json").size == 854
  })
}
