test "every list of one-digit numbers gives the next higher one, or else the lowest" {
  for members in 0..1024 {
    taken = List.filled_by(10, at => at).filter(digit => (members >> digit) % 2 == 1)
    free = List.filled_by(10, at => at).filter(digit => not taken.has(digit))
    for start in 0..10 {
      expected = free.filter(digit => digit >= start).min() else free.min()
      expect first_free("{start}", Set.of(taken.map(digit => "{digit}")))
        == expected.map(digit => "{digit}")
    }
  }
}

type Number = Int where 0 <= it < 1000
type RunLength = Int where 0 <= it <= 1000

test "a run of taken numbers is passed, in whatever order it's given" (
  start: Number,
  length: RunLength,
) {
  taken = List.filled_by(length, at => ((start + at) % 1000).zero_pad(3)).reversed()
  expected: Text? = if length < 1000 { ((start + length) % 1000).zero_pad(3) } else { none }
  expect first_free(start.zero_pad(3), Set.of(taken)) == expected
}

test "the longest numbers carry, and go round to all zeros" {
  (nines, zeros) = ("9".repeat(99), "0".repeat(99))
  expect first_free("0{nines}", Set.of(["0{nines}"])) == "1{zeros}"
  expect first_free("9{nines}", Set.of(["9{nines}"])) == "0{zeros}"
}

test "there's no number when all of them are taken" {
  taken = List.filled_by(1000, at => at.zero_pad(3))
  expect first_free(each("000", "171", "999"), Set.of(taken)) is none
}

test "counting down keeps leading zeros, and stops at all zeros" {
  expect highest_free(each(1000, 1001), 3, Set())
    == List.filled_by(1000, at => (999 - at).zero_pad(3))
}

test "counting down passes over just the taken numbers" (count: RunLength, depths: List<Number>) {
  taken = depths.map(depth => (999 - depth).zero_pad(3))
  free = List.filled_by(1000, at => at.zero_pad(3)).filter(number => not taken.has(number))
  expect highest_free(count, 3, Set.of(taken)) == free.last_items(count).reversed()
}

test "the longest numbers count down too" {
  nines = "9".repeat(98)
  taken = List.filled_by(9, at => "{nines}9{at + 1}")
  expect highest_free(2, 100, Set.of(taken)) == ["{nines}90", "{nines}89"]
}
