// The samples, and the student numbers that the random ones get.
import server/scenarios { read_file, run_command }
import ../fixtures { Quiz, Section, numbers_between, quiz_in_sets, seating, small_quiz }
import ../main { with_tool }
import ./output { byline_of, filled_in, ids_in, made, values_in }

// Runs a job with no list and then with this one. Its random samples have to carry these numbers on
// every page, and be otherwise the same.
fn check_samples(quiz: Quiz, students: Str, pages: Int, summary: Str, numbers: [Str]) {
  with_tool(quiz.json(), students, () => {
    expect run_command("exam.json --out plain").exit_code == 0
    expect run_command("exam.json --students class.txt --out o") == made(summary)

    for at, number in numbers {
      name = "samples/random{at + 1}"
      var on_all_pages = List<Text>()
      for page in 1..=pages {
        filled = filled_in("o/{name}-p{page}.svg")
        student = List.filled_by(number.size, i => "p{page}-student-digit{i + 1}-{Char(number[i])}")
        others = filled_in("plain/{name}-p{page}.svg").filter(id => not id.contains("-student-"))
        expect filled == student + others
        on_all_pages.extend(filled)
      }

      expect ids_in("o/{name}.json") == on_all_pages
    }
  })
}

test "each sample comes with the reading that its drawing shows" with scenarios {
  with_tool(small_quiz.json(), () => {
    expect run_command("exam.json --samples 1 --out o").exit_code == 0
    for (name, count) in [("blank", 1), ("full", 25), ("random1", 4)] {
      filled = filled_in("o/samples/{name}-p1.svg")
      expect ids_in("o/samples/{name}.json") == filled
      expect filled.size == count
    }

    expect read_file("o/samples/random2.json") is none
  })
}

test "the blank sample has no set, the full one has all, and a random one has one" with scenarios {
  with_tool(quiz_in_sets, students: seating, () => {
    expect run_command("exam.json --students class.txt --out o").exit_code == 0
    expected: List<(Str, Text, Str, Str)> = [
      ("blank", "", "", "Fill in your number and set"),
      ("full", "0123456789".repeat(3), "ABC", "SAMPLE full"),
      ("random1", "755", "A", "SAMPLE random1 · Set A"),
      ("random2", "172", "B", "SAMPLE random2 · Set B"),
      ("random3", "662", "C", "SAMPLE random3 · Set C"),
    ]

    for (name, number, sets, byline) in expected {
      page = "o/samples/{name}-p1.svg"
      expect ["student", "set", "exam"].map(field => values_in(page, field))
        == [number, sets, "0214"]
      expect byline_of(page) == "{byline} · Page 1 of 1"
    }
  })
}

test "with no list, the random samples keep the numbers that they drew" with scenarios {
  with_tool(Quiz {}.json(), () => {
    expect run_command("exam.json --out o") == made("2 questions on 1 page, for 0 students")
    for at, number in ["755", "171", "662"] {
      expect values_in("o/samples/random{at + 1}-p1.svg", "student") == number
    }
  })
}

test "a random sample passes over a whole class" with scenarios {
  check_samples(
    Quiz {},
    students: numbers_between(1, 600, digits: 3),
    pages: 1,
    summary: "2 questions on 1 page, for 600 students",
    numbers: ["755", "601", "662"],
  )
}

test "a random sample takes the first gap in an unsorted list, on every page" with scenarios {
  check_samples(
    Quiz { paper: "A5", sections: [Section { count: 120 }] },
    students: "174\n172\n171\n",
    pages: 2,
    summary: "120 questions on 2 pages, for 3 students",
    numbers: ["755", "173", "662"],
  )
}

test "a random sample's number goes round from all nines to all zeros" with scenarios {
  check_samples(
    Quiz { student_digits: 2 },
    students: "00\n" + numbers_between(75, 99, digits: 2),
    pages: 1,
    summary: "2 questions on 1 page, for 26 students",
    numbers: ["01", "17", "66"],
  )
}

test "random samples share the only number that's left" with scenarios {
  check_samples(
    Quiz { student_digits: 1 },
    students: numbers_between(0, 3, digits: 1) + numbers_between(5, 9, digits: 1),
    pages: 1,
    summary: "2 questions on 1 page, for 9 students",
    numbers: ["4", "4", "4"],
  )
}

test "if every number is listed, a random sample has answers but no number" with scenarios {
  check_samples(
    Quiz { student_digits: 1 },
    students: numbers_between(0, 9, digits: 1),
    pages: 1,
    summary: "2 questions on 1 page, for 10 students",
    numbers: ["", "", ""],
  )
}

// The samples draw 75, 17 and 66.
test "a random sample keeps off the spares' numbers, or goes without one" with scenarios {
  (count, numbers) = each((23, ["75", "17", "66"]), (24, ["01", "17", "66"]), (98, ["", "", ""]))
  with_tool(small_quiz.json(), students: "99\n00\n", () => {
    expect run_command("exam.json --students class.txt --spares {count} --out o").exit_code == 0
    expect read_file("o/spares/99-p1.svg") is none
    for at, number in numbers {
      expect values_in("o/samples/random{at + 1}-p1.svg", "student") == number
    }
  })
}
