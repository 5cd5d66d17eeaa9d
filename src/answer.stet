// Turns an answer, as staff write it, into the bubbles to fill.
import ./question { DecimalCount, DigitCount, Filling, Group, RowCount, Shape }

// Why an answer can't be expressed.
pub type Problem =
  | blank
  | only_one
  | no_bubble
  | repeated
  | bad_rows
  | not_a_number
  | too_many_digits
  | too_many_decimals

pub table explain(problem: Problem) -> Str {
  :blank             => "it leaves a line of bubbles empty"
  :only_one          => "a single-choice question takes one letter"
  :no_bubble         => "it names an option that has no bubble"
  :repeated          => "it names an option twice"
  :bad_rows          => "it has to name each row once, in order, as in A-PQ B-R"
  :not_a_number      => "it isn't a plain number, such as -12.5"
  :too_many_digits   => "it has too many digits before the point"
  :too_many_decimals => "it has too many digits after the point"
}

spec fn can_express(group: Group, symbols: [u8]) -> Bool {
  (symbols.size == 1 or (symbols.size > 1 and group.takes_several))
    and (every symbol in symbols { group.symbols.has(symbol) })
    and every at, symbol in symbols { not symbols[..at].has(symbol) }
}

pub spec fn fits(filling: Filling, groups: [Group]) -> Bool {
  filling.size == groups.size and every at, group in groups { can_express(group, filling[at]) }
}

// Whether the filled bubbles say all that the written answer does, and nothing else. This goes by
// the answer's own bytes, and shares nothing with the code that reads it.
pub spec fn says(filling: Filling, answer: [u8], shape: Shape) -> Bool {
  match shape {
    :single(_) | :multiple(_) => filling.size == 1 and filling[0] == answer
    :matching(_, _) => says_matches(filling, answer)
    :numeric(digits, _) => says_number(filling, answer, digits)
  }
}

spec fn says_matches(filling: Filling, answer: [u8]) -> Bool {
  words = answer.word_list()
  words.size == filling.size and every row, word in words {
    word.size >= 2 and word[0] == 'A' + row and word[1] == '-' and word[2..] == filling[row]
  }
}

// Column 0 is the sign, and column `digits` the units. A digit that has no column has to be zero.
spec fn says_number(filling: Filling, answer: [u8], digits: Int) -> Bool {
  is_plain_number(answer)
    and filling.size > digits >= 0
    and filling[0] == [if is_below_zero(answer) { '-' } else { '+' }]
    and every power: Int {
      if 1 <= digits - power < filling.size {
        filling[digits - power] == [written_digit(answer, power)]
      } else {
        written_digit(answer, power) == '0'
      }
    }
}

spec fn point_in(answer: [u8]) -> Int { answer.find('.') else answer.size }

spec fn is_plain_number(answer: [u8]) -> Bool {
  (any byte in answer { byte is '0'..='9' }) and every at, byte in answer {
    byte is '0'..='9' or at == point_in(answer) or (at == 0 and byte is '+' | '-')
  }
}

spec fn is_below_zero(answer: [u8]) -> Bool {
  answer.first() == '-' and any byte in answer { byte is '1'..='9' }
}

// The digit that counts for ten to this power, by its distance from the point.
spec fn written_digit(answer: [u8], power: Int) -> u8 {
  at = if power >= 0 { point_in(answer) - 1 - power } else { point_in(answer) - power }
  if answer.get(at) is some(byte) and byte is '0'..='9' { byte } else { '0' }
}

fn check_group(group: Group, symbols: [u8]) {
  claim succeeds == can_express(group, symbols)

  if symbols.is_empty() { fail Problem.blank }
  for at, symbol in symbols {
    if not group.symbols.has(symbol) { fail Problem.no_bubble }
    if symbols[..at].has(symbol) { fail Problem.repeated }
  }

  if symbols.size > 1 and not group.takes_several { fail Problem.only_one }
}

// Reads matches such as "A-PQ B-R".
fn read_matches(answer: Str, rows: RowCount) -> Filling {
  claim if succeeds { result.size == rows and says_matches(result, answer) }
  claim if fails {
    every filling: Filling { not (filling.size == rows and says_matches(filling, answer)) }
  }

  words = answer.bytes.words().list()
  if words.size != rows { fail Problem.bad_rows }

  var filling: Filling = []
  for at, word in words {
    matches = word.strip_prefix([question.row_letters[at], '-']) else fail Problem.bad_rows
    filling.push(matches)
  }

  filling
}

// A number stays as its digits, so that nothing can round it.
data Number { is_negative: Bool, whole: List<u8>, fraction: List<u8> }

fn is_digits(text: [u8]) -> Bool { not text.is_empty() and text.all(byte => byte.is_digit()) }

fn is_zeros(digits: [u8]) -> Bool { digits.all(digit => digit == '0') }

// Reads a number such as "7", "+7", "-12.5" or ".25". Zero is never negative.
fn read_number(answer: [u8]) -> Number {
  claim succeeds == is_plain_number(answer)
  claim if succeeds { result.is_negative == is_below_zero(answer) }
  claim if succeeds {
    every power: Int { digit_at(result, power) == written_digit(answer, power) }
  }

  has_minus = answer.starts_with("-")
  unsigned = if has_minus or answer.starts_with("+") { answer[1..] } else { answer }
  (whole, after_point) = unsigned.cut('.')
  fraction = after_point else []
  if not is_digits(whole + fraction) { fail Problem.not_a_number }

  Number { is_negative: has_minus and not is_zeros(whole + fraction), whole, fraction }
}

// The digit that counts for ten to this power.
spec fn digit_at(number: Number, power: Int) -> u8 {
  if power >= 0 {
    number.whole.get(number.whole.size - 1 - power) else '0'
  } else {
    number.fraction.get(-1 - power) else '0'
  }
}

// Adds or drops zeros at each end, until the number has just this many digits on each side.
fn Number.fitted(self, digits: DigitCount, decimals: DecimalCount) -> Number {
  claim if succeeds {
    result.whole.size == digits and result.fraction.size == decimals
  }

  // The value never changes.
  claim if succeeds { result.is_negative == @is_negative }
  claim if succeeds {
    every power: Int { digit_at(result, power) == digit_at(self, power) }
  }

  // A number is only refused for a digit that matters and has no column.
  claim if fails {
    any power: Int {
      digit_at(self, power) != '0' and not (-decimals <= power < digits)
    }
  }

  extra = max(@whole.size - digits, 0)
  kept = min(@fraction.size, decimals)
  if not is_zeros(@whole[..extra]) { fail Problem.too_many_digits }
  if not is_zeros(@fraction[kept..]) { fail Problem.too_many_decimals }

  Number {
    is_negative: @is_negative,
    whole: zeros(digits - (@whole.size - extra)) + @whole[extra..],
    fraction: @fraction[..kept] + zeros(decimals - kept),
  }
}

fn zeros(count: Size) -> List<u8> { List.filled(count, u8('0')) }

// Fills one symbol in each group, as for the digits of a number.
pub fn one_each(symbols: [u8]) -> Filling {
  claim result.size == symbols.size
  claim every at, symbol in symbols { result[at] == [symbol] }

  symbols.map(symbol => List.filled(1, symbol))
}

fn Number.filling(self) -> Filling {
  sign: u8 = if @is_negative { '-' } else { '+' }
  one_each([sign] + @whole + @fraction)
}

// Returns the bubbles that express this answer, or fails with the reason that none do.
pub fn fill(shape: Shape, answer: Str) -> Filling {
  claim if succeeds { fits(result, shape.groups()) and says(result, answer, shape) }

  // An answer is only refused if there's no way to fill the bubbles that says it.
  claim if fails {
    every other: Filling {
      not (fits(other, shape.groups()) and says(other, answer, shape))
    }
  }

  filling: Filling = match shape {
    :single(_) | :multiple(_) => [answer.bytes]
    :matching(rows, _) => read_matches(answer, rows)
    :numeric(digits, decimals) => read_number(answer).fitted(digits, decimals).filling()
  }

  for at, group in shape.groups() { check_group(group, filling[at]) }

  filling
}
