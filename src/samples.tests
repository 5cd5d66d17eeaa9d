import ./fixtures { example, quiz_in_sets }

test "the full sample fills every bubble of each question" {
  answers = full(exam.read(example)).answers else panic("it has answers")
  expect answers[0].map(symbols => symbols.utf8_lossy()) == ["ABCD"]
  expect answers[25].map(symbols => symbols.size) == [2, 10, 10, 10]
}

test "a guess is an answer that a student could give" (seed: u64, takes_several: Bool) {
  var rng = random.new(seed)
  symbols = guess(edit rng, Group { name: "choice", symbols: "ABCD".bytes, takes_several })
  expect symbols.size == 1 or (takes_several and symbols.size > 1)
}

test "random samples repeat from run to run, and differ from each other" {
  described = exam.read(example)
  expect guessed(described, 1, Set()) == guessed(described, 1, Set())
  expect guessed(described, 1, Set()).answers != guessed(described, 2, Set()).answers
}

test "taking a sample's number changes that number, and nothing else" (position: Size) {
  described = exam.read(example)
  before = guessed(described, position, Set())
  drawn = (before.student else panic("no number is taken")).flat_map(symbols => symbols)
  after = guessed(described, position, Set.of([drawn.utf8_lossy()]))
  expect after.student is some(student) and student != before.student
  expect Sheet { ..after, student: before.student } == before
}

test "random samples take the sets in turn, going round" {
  described = exam.read(quiz_in_sets.replace(`["A", "B", "C"]`, `["C", "A", "B"]`))
  expect List.filled_by(5, at => guessed(described, at + 1, Set()).sets.join(""))
    == ["C", "A", "B", "C", "A"]
}
