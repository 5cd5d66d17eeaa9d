// The map, the key and the students' sheets, for an exam without a code or sets.
import json
import server/scenarios { read_file, run_command }
import ../fixtures { Quiz, Section, example_with, small_quiz }
import ../main { with_tool }
import ./output { filled_in, ids_in, made, stopped, text_of }

test "the map lists the student's, the page's and the questions' bubbles" with scenarios {
  with_tool(small_quiz.json(), () => {
    expect run_command("exam.json --out o").exit_code == 0
    entries = json.parse(text_of("o/map.json")).at("bubbles").list(entry => entry.json())
    expect entries.size == 20 + 10 + 4
    expect entries[31]
      == `{"id":"p1-q1-choice-B","page":1,"field":"q1","group":"choice","value":"B","x":2210,"y":11800}`
  })
}

test "the key has its answers and its page's number filled, and no student's" with scenarios {
  shape = `"type": "numeric", "digits": 2, "decimals": 1`
  quiz = Quiz { ..small_quiz, sections: [Section { count: 1, shape, answers: ["-3.5"] }] }
  with_tool(quiz.json(), () => {
    expect run_command("exam.json --out o").exit_code == 0
    expect filled_in("o/key-p1.svg").join(" ")
      == "p1-page-digit1-1 p1-q1-sign-minus p1-q1-digit1-0 p1-q1-digit2-3 p1-q1-decimal1-5"

    expect ids_in("o/key.json") == filled_in("o/key-p1.svg")
  })
}

test "an answer that can't be expressed stops the job" with scenarios {
  with_tool(example_with("-0.75", "-100"), () => {
    expect run_command("exam.json --out o") == stopped(
      1,
      `exam.json: Mathematics, question 39: its bubbles can't express "-100": `
        + "it has too many digits before the point",
    )
    expect read_file("o/map.json") is none
  })
}

test "a question that's too wide stops the job" with scenarios {
  wide = Section { count: 1, shape: `"type": "single", "options": 26`, answers: ["Z"] }
  with_tool(Quiz { paper: "140x210", sections: [Section {}, wide] }.json(), () => {
    expect run_command("exam.json --out o") == stopped(
      1,
      "exam.json: Physics, question 3: it's too wide for a column of this paper, and can't be split",
    )
    expect read_file("o/map.json") is none
  })
}

test "every page of a student's sheet has that number, and no answers" with scenarios {
  quiz = Quiz { ..small_quiz, paper: "120x160", sections: [Section { count: 60 }] }
  with_tool(quiz.json(), students: "07\n93\n", () => {
    expect run_command("exam.json --students class.txt --out o")
      == made("60 questions on 2 pages, for 2 students")
    expect filled_in("o/sheets/07-p1.svg")
      == ["p1-student-digit1-0", "p1-student-digit2-7", "p1-page-digit1-1"]
    expect filled_in("o/sheets/93-p2.svg")
      == ["p2-student-digit1-9", "p2-student-digit2-3", "p2-page-digit1-2"]
  })
}

test "a bad student number stops the job" with scenarios {
  with_tool(small_quiz.json(), students: "07\n..\n", () => {
    expect run_command("exam.json --students class.txt --out o")
      == stopped(1, `class.txt: line 2: ".." isn't a 2-digit number`)
    expect read_file("o/sheets/07-p1.svg") is none
  })
}

test "the eleventh page isn't numbered as the first" with scenarios {
  quiz = Quiz { ..small_quiz, paper: "120x160", sections: [Section { count: 230 }] }
  with_tool(quiz.json(), () => {
    expect run_command("exam.json --samples 0 --out o")
      == made("230 questions on 11 pages, for 0 students")
    expect filled_in("o/samples/blank-p01.svg") == ["p1-page-digit1-0", "p1-page-digit2-1"]
    expect filled_in("o/samples/blank-p10.svg") == ["p10-page-digit1-1", "p10-page-digit2-0"]
    expect filled_in("o/samples/blank-p11.svg") == ["p11-page-digit1-1", "p11-page-digit2-1"]
  })
}
