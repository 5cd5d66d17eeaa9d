// The exam's title and the sections'.
import server/scenarios { read_file, run_command, write_file }
import ../fixtures { Quiz, Section, example, example_with, with_members }
import ../main { with_tool }
import ./output { made, place_of, places_in, stopped, text_of, titles_in }

fn two_sections(first: Str, second: Str) -> List<Section> {
  [Section { title: first, count: 12 }, Section { title: second, count: 4 }]
}

const titled = Quiz { student_digits: 7, sections: two_sections("Physics", "Chemistry") }

test "a reprint with reworded titles is read by the first job's map" with scenarios {
  title = "JEE Advanced Practice Test 14"
  longer = "{title} (Paper 1), Morning Batch"
  first = with_members(example, `"code": "0214"`)
  edited = first
    .replace(title, longer)
    .replace("Physics", "Physics (Paper 1)")
    .replace("Chemistry", "Chemistry: Physical and Inorganic")

  with_tool(first, students: "2700141\n", () => {
    write_file("edited.json", edited)
    for job in ["exam.json --out o", "edited.json --out again"] {
      expect run_command("{job} --students class.txt")
        == made("39 questions on 1 page, for 1 student")
    }

    expect places_in("o/map.json").size == 534
    expect place_of("p1-q1-choice-A", "o/map.json") == (1738, 10_180)
    expect place_of("p1-q15-choice-A", "o/map.json") == (5634, 15_940)
    expect read_file("again/map.json") == text_of("o/map.json").replace(title, longer)
    expect read_file("again/key.json") == read_file("o/key.json")

    for name in ["key", "sheets/2700141", "samples/blank", "samples/full", "samples/random1"] {
      expect titles_in("again/{name}-p1.svg")
        == [longer, "Physics (Paper 1)", "Chemistry: Physical and", "Inorganic", "Mathematics"]
    }
  })
}

test "a title that doesn't fit at half size stops the job" with scenarios {
  long = "Chemistry: this section has four questions on chemical bonding and thermodynamics, "
    + "each with one correct option, and a wrong answer loses one mark"
  (quiz, fault) = each(
    (
      Quiz { ..titled, sections: two_sections("Physics", long) },
      "the title of section 2, \"{long}\", is too long for a column",
    ),
    (
      Quiz { ..titled, sections: two_sections(long, long) },
      "the title of section 1, \"{long}\", is too long for a column",
    ),
    (Quiz { ..titled, title: "{long}. {long}" }, "the exam's title is too long for this paper"),
  )

  with_tool(quiz.json(), () => {
    expect run_command("exam.json --out o")
      == stopped(1, "exam.json: {fault}, even on two lines at half size")
    expect read_file("o/map.json") is none
  })
}

test "a line break in a title prints as a space" with scenarios {
  spaces = Quiz { ..titled, sections: two_sections("Physics Paper 1", "Part Two") }.json()
  pasted = spaces.replace(" Paper", `\u000bPaper`).replace(" Two", `\u2028Two`)
  with_tool(pasted, () => {
    write_file("spaces.json", spaces)
    for job in ["exam.json --out o", "spaces.json --out spaces"] {
      expect run_command(job) == made("16 questions on 1 page, for 0 students")
    }

    expect titles_in("o/key-p1.svg") == ["Quiz", "Physics Paper 1", "Part Two"]
    expect place_of("p1-q1-choice-A", "o/map.json") == (1738, 10_180)
    expect read_file("o/map.json") == read_file("spaces/map.json")

    samples = ["blank", "full", "random1", "random2", "random3"].map(name => "samples/{name}")
    for sheet in samples + ["key"] {
      for name in ["{sheet}-p1.svg", "{sheet}.json"] {
        expect text_of("o/{name}") == text_of("spaces/{name}")
      }
    }
  })
}

test "a control character in a title stops the job" with scenarios {
  (quiz, place) = each(
    (titled.json().replace("Quiz", `Quiz\u0001One`), "title"),
    (titled.json().replace("Chemistry", `Chemistry\uffff`), "sections[1].title"),
  )

  with_tool(quiz, () => {
    expect run_command("exam.json --out o") == stopped(
      1,
      "exam.json: line 1: \"{place}\": can't have a control character, U+FFFE or U+FFFF",
    )
    expect read_file("o/map.json") is none
  })
}

test "a title can't add markup to a sheet" with scenarios {
  with_tool(example_with("Physics", "<i>&"), () => {
    expect run_command("exam.json --out o").exit_code == 0
    expect text_of("o/key-p1.svg").contains(">&lt;i&gt;&amp;<")
  })
}
