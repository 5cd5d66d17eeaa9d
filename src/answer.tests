fn filled(shape: Shape, answer: Str) -> Text {
  fill(shape, answer).map(symbols => symbols.utf8_lossy()).join(" ")
}

test "a single choice is one of its letters" {
  expect filled(:single(4), "D") == "D"
  expect fill(:single(4), each("E", "a", "1", "A ", "अ")) fails :no_bubble
  expect fill(:single(4), "AB") fails :only_one
  expect fill(:single(4), "") fails :blank
}

test "a multiple choice is some of its letters" {
  expect filled(:multiple(4), "DAB") == "DAB"
  expect fill(:multiple(4), "AE") fails :no_bubble
  expect fill(:multiple(4), "ABA") fails :repeated
  expect fill(:multiple(4), "") fails :blank
}

test "a matching answer names every row" {
  shape: Shape = :matching(2, 3)
  expect filled(shape, "A-PR  B-P") == "PR P"
  expect fill(shape, each("", "A-P", "A-P A-Q", "B-P A-Q", "A-P B-Q C-R", "P Q")) fails :bad_rows
  expect fill(shape, "A-P B-S") fails :no_bubble
  expect fill(shape, "A-P B-") fails :blank
}

test "a number fills its sign and every column" {
  shape: Shape = :numeric(2, 2)
  expect filled(shape, "-1.5") == "- 0 1 5 0"
  expect filled(shape, each("7", "+7", "7.", "007.000")) == "+ 0 7 0 0"
  expect filled(shape, "-.01") == "- 0 0 0 1"
  expect filled(shape, each("0", "-0", "-0.000")) == "+ 0 0 0 0"
}

test "a number is never rounded or cut" {
  shape: Shape = :numeric(2, 2)
  expect fill(shape, each("100", "-100", "99999999999999999999999")) fails :too_many_digits
  expect fill(shape, each("0.001", "1.2500001")) fails :too_many_decimals
  expect fill(
    shape,
    each("", "-", ".", "--1", "1e1", "1.2.3", "1/2", " 1", "१"),
  ) fails :not_a_number
}

test "an answer that only begins well isn't keyed as its beginning" {
  expect fill(
    :numeric(4, 2),
    each("9.80 to 9.82", "1,250", "1 250", "2.5cm", "3-4", "7 "),
  ) fails :not_a_number
  expect fill(
    each(Shape.single(4), Shape.multiple(4)),
    each("A,C", "A C", "A or C", "A/C"),
  ) fails :no_bubble
  expect fill(:matching(2, 3), each("A-P,Q B-R", "A-P B-Q;", "A-P-Q B-R")) fails :no_bubble
}

type Thousandths = Int where -200_000 <= it <= 200_000

test "a number is accepted just when it fits, and reads back the same" (value: Thousandths) {
  sign = if value < 0 { "-" } else { "" }
  written = "{sign}{value.abs() / 1000}.{(value.abs() % 1000).zero_pad(3)}"
  if value.abs() >= 100_000 {
    expect fill(:numeric(2, 2), written) fails :too_many_digits
  } else if value % 10 != 0 {
    expect fill(:numeric(2, 2), written) fails :too_many_decimals
  } else {
    expect filled(:numeric(2, 2), written).replace(" ", "").to_int() == value / 10
  }
}
