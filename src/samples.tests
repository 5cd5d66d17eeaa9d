import ./fixtures { example }

test "the full sample fills every bubble of each question" {
  answers = full(exam.read(example)).answers else panic("it has answers")
  expect answers[0].map(symbols => symbols.utf8_lossy()) == ["ABCD"]
  expect answers[25].map(symbols => symbols.size) == [2, 10, 10, 10]
}

test "a guess is an answer that a student could give" (seed: u64, takes_several: Bool) {
  var rng = random.new(seed)
  symbols = guess(edit rng, Group { name: "choice", symbols: "ABCD".bytes, takes_several })
  expect symbols.size == 1 or (takes_several and symbols.size > 1)
}

test "random samples repeat from run to run, and differ from each other" {
  described = exam.read(example)
  expect guessed(described, 1) == guessed(described, 1)
  expect guessed(described, 1).answers != guessed(described, 2).answers
}
