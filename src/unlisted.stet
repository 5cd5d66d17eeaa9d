// Finds a student number that nobody on the list has. A number can have 100 digits, so this counts
// on the digits themselves.

// After all nines comes all zeros.
fn next_number(number: [u8]) -> List<u8> {
  last = number.last() else return []
  front = number[..number.size - 1]
  if last == '9' { next_number(front) + ['0'] } else { front + [last + 1] }
}

// Returns the first number that isn't listed, counting up from `start`, or none if they all are.
pub fn first_from(start: [u8], listed: Set<List<u8>>) -> List<u8>? {
  var number = copy start
  while listed.has(number) {
    number = next_number(number)
    if number == start { return none }
  }

  number
}
