// Says what a student's number is, and finds ones that are free. A number can have 100 digits, so
// this counts on the digits themselves.

pub spec fn is_number(number: [u8], digits: Int) -> Bool {
  number.size == digits and every digit in number { digit is '0'..='9' }
}

// How many numbers there are with this many digits.
pub spec fn number_count(digits: Int) -> Int {
  claim result >= 1
  claim if digits >= 0 { result == 10.power(digits) }

  if digits <= 0 { 1 } else { 10 * number_count(digits - 1) }
}

// How far it is to count up from `start` to `number`, going round from all nines to all zeros.
spec fn distance(start: [u8], number: [u8]) -> Int {
  ahead = value_of_digits(number, 10) - value_of_digits(start, 10)
  if ahead >= 0 { ahead } else { ahead + number_count(start.size) }
}

proof fn value_is_in_range(number: [u8]) {
  require is_number(number, number.size)

  claim value_of_digits(number, 10) < number_count(number.size)

  if number.size > 0 { value_is_in_range(number[..number.size - 1]) }
}

proof fn value_gives_the_digits(a: [u8], b: [u8]) {
  require is_number(a, a.size), is_number(b, a.size)

  claim if value_of_digits(a, 10) == value_of_digits(b, 10) { a == b }

  if a.size > 0 { value_gives_the_digits(a[..a.size - 1], b[..a.size - 1]) }
}

// After all nines comes all zeros.
fn next_number(number: Str) -> Text {
  spec higher = value_of_digits(number, 10) + 1

  proved require is_number(number, number.size)

  claim is_number(result, number.size)
  claim value_of_digits(result, 10) == if higher == number_count(number.size) { 0 } else { higher }

  last = number.bytes.last() else return ""
  front = number[..number.size - 1]
  if last == '9' { next_number(front) + "0" } else { "{front}{Char(last + 1)}" }
}

// Returns the first number that's free, counting up from `start`, or none if they're all taken.
pub fn first_free(start: Str, taken: Set<Text>) -> Text? {
  proved require is_number(start, start.size)

  claim terminates
  claim if result is some(found) { is_number(found, start.size) and not taken.has(found) }
  claim if not taken.has(start) { result is some(found) and found == start }

  // No free number is passed over.
  claim every other: Text {
    if is_number(other, start.size) and not taken.has(other) {
      result is some(found) and distance(start, found) <= distance(start, other)
    }
  }

  var number = copy start
  proof value_is_in_range(start)
  while taken.has(number) {
    invariant is_number(number, start.size)
    invariant every other: Text {
      if is_number(other, start.size) and not taken.has(other) {
        distance(start, number) <= distance(start, other)
      }
    }

    decreases number_count(start.size) - distance(start, number)

    prove every other: Text {
      if is_number(other, start.size) and not taken.has(other) {
        distance(start, number) < distance(start, other) < number_count(start.size)
      }
    } by {
      value_gives_the_digits(number, other)
    }

    number = next_number(number)
    if number == start { return none }
  }

  number
}

// Nothing comes before all zeros.
fn previous_number(number: Str) -> Text? {
  spec value = value_of_digits(number, 10)

  proved require is_number(number, number.size)

  claim if result is some(lower) {
    is_number(lower, number.size) and value_of_digits(lower, 10) == value - 1
  } else {
    value == 0
  }

  last = try number.bytes.last()
  front = number[..number.size - 1]
  if last == '0' { (try previous_number(front)) + "9" } else { "{front}{Char(last - 1)}" }
}

proof fn nines_are_highest(number: [u8]) {
  require every digit in number { digit == '9' }

  claim value_of_digits(number, 10) == number_count(number.size) - 1

  if number.size > 0 { nines_are_highest(number[..number.size - 1]) }
}

pub spec fn is_above(a: [u8], b: [u8]) -> Bool { value_of_digits(a, 10) > value_of_digits(b, 10) }

// Returns the `count` highest free numbers, from the top down, or as many as there are.
pub fn highest_free(count: Size, digits: Size, taken: Set<Text>) -> List<Text> {
  claim terminates
  claim result.size <= count
  claim if count + taken.size <= number_count(digits) { result.size == count }
  claim every chosen in result { is_number(chosen, digits) and not taken.has(chosen) }
  claim every j in 0..result.size {
    every i in 0..j { is_above(result[i], result[j]) }
  }

  // No free number is passed over.
  claim every other: Text {
    if is_number(other, digits) and not taken.has(other) {
      result.has(other) or every chosen in result { is_above(chosen, other) }
    }
  }

  var found = List<Text>(), number = "9".repeat(digits)
  proof nines_are_highest(number)
  prove every other: Text {
    if is_number(other, digits) { not is_above(other, number) }
  } by {
    value_is_in_range(other)
  }

  while found.size < count {
    invariant is_number(number, digits) and found.size <= count

    // The numbers found so far are free, and above this one, so none is found twice.
    invariant every chosen in found {
      is_number(chosen, digits) and not taken.has(chosen) and is_above(chosen, number)
    }

    invariant every other: Text {
      if is_number(other, digits) and is_above(other, number) {
        taken.has(other) or found.has(other)
      }
    }

    // Each number above this one was either found or taken.
    invariant found.size + taken.keys().count(other => is_above(other, number))
      >= number_count(digits) - 1 - value_of_digits(number, 10)

    decreases value_of_digits(number, 10)

    prove every other: Text {
      if is_number(other, digits) {
        other == number or is_above(other, number) or is_above(number, other)
      }
    } by {
      value_gives_the_digits(number, other)
    }

    if not taken.has(number) { found.push(number) }
    number = previous_number(number) else return found
  }

  found
}
