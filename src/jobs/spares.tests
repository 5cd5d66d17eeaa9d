// Spares for walk-ins.
import server/scenarios { read_file, run_command }
import ../fixtures { Quiz, quiz_in_sets, seating, small_quiz, two_pages_in_sets }
import ../main { with_tool }
import ./output { byline_of, filled_in, made, stopped, text_of, titles_in, values_in }

test "spares count down from the top, and take the sets after the last student's" with scenarios {
  with_tool(quiz_in_sets, students: seating, () => {
    expect run_command("exam.json --students class.txt --spares 4 --out o")
      == made("5 questions on 1 page, in 3 sets, for 6 students and 4 spares")
    expect read_file("o/spares.csv") == "999,B\n998,C\n997,A\n996,B\n"
    expect byline_of("o/spares/998-p1.svg") == "Spare 998 · Set C · Page 1 of 1"
    expect filled_in("o/spares/998-p1.svg").map(id => id.trim_prefix("p1-")).join(" ")
      == "student-digit1-9 student-digit2-9 student-digit3-8 page-digit1-1 "
        + "exam-digit1-0 exam-digit2-2 exam-digit3-1 exam-digit4-4 set-choice-C"

    expect run_command("exam.json --students class.txt --spares 0 --out none")
      == made("5 questions on 1 page, in 3 sets, for 6 students")
    expect read_file("none/spares.csv") is none
    for name in [
      "map.json", "sets.csv", "key-B-p1.svg", "sheets/104-p1.svg", "samples/blank-p1.svg",
    ] {
      expect text_of("none/{name}") == text_of("o/{name}")
    }
  })
}

test "spares pass over a listed number, and a second job leaves them alone" with scenarios {
  quiz = quiz_in_sets.replace("Physics", "Physics/Chemistry/Mathematics")
  with_tool(quiz, students: "101\n755\n999\n102\n", () => {
    expect run_command("exam.json --students class.txt --spares 2 --out o")
      == made("5 questions on 1 page, in 3 sets, for 4 students and 2 spares")
    expect run_command("exam.json --out o") == stopped(3, "can't make o: it already exists")

    expect read_file("o/spares.csv") == "998,B\n997,C\n"
    expect values_in("o/samples/random1-p1.svg", "student") == "756"
    expect titles_in("o/spares/998-p1.svg") == ["Quiz", "Physics/Chemistry/", "Mathematics"]
  })
}

test "a spare has its number and set on every page, and no answers" with scenarios {
  with_tool(two_pages_in_sets.json(), students: "001\n002\n003\n", () => {
    expect run_command("exam.json --students class.txt --spares 1 --out o")
      == made("120 questions on 2 pages, in 2 sets, for 3 students and 1 spare")

    for page in ["o/spares/999-p1.svg", "o/spares/999-p2.svg"] {
      expect ["student", "set", "q"].map(field => values_in(page, field)) == ["999", "W", ""]
    }
  })
}

test "without sets, spares.csv has just the numbers" with scenarios {
  with_tool(Quiz { code: "7" }.json(), students: "001\n", () => {
    expect run_command("exam.json --students class.txt --spares 2 --out o")
      == made("2 questions on 1 page, for 1 student and 2 spares")
    expect read_file("o/spares.csv") == "999\n998\n" and read_file("o/sets.csv") is none
    expect byline_of("o/spares/999-p1.svg") == "Spare 999 · Page 1 of 1"
  })
}

test "with no list, the spares can take every number" with scenarios {
  with_tool(quiz_in_sets.replace(`"student_digits": 3`, `"student_digits": 2`), () => {
    expect run_command("exam.json --spares 100 --samples 0 --out o")
      == made("5 questions on 1 page, in 3 sets, for 0 students and 100 spares")

    lines = List.filled_by(100, at => "{(99 - at).zero_pad(2)},{["A", "B", "C"][at % 3]}")
    expect read_file("o/spares.csv") == lines.join("\n") + "\n" and read_file("o/sets.csv") is none
    for line in lines {
      page = "o/spares/{line.first_bytes(2)}-p1.svg"
      expect "{values_in(page, "student")},{values_in(page, "set")}" == line
    }
  })
}

test "too many spares stop the job" with scenarios {
  (options, shortage) = each(
    ("101", "2-digit numbers for 101 spares, with 100 free"),
    ("99 --students class.txt", "2-digit numbers for 99 spares, with 98 free"),
  )
  with_tool(small_quiz.json(), students: "07\n93\n", () => {
    expect run_command("exam.json --spares {options} --out o")
      == stopped(1, "--spares: there aren't enough {shortage}")
    expect read_file("o/map.json") is none
  })
}
