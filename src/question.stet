// The kinds of question, and the bubbles that each one needs.

pub const choice_letters = "ABCDEFGHIJKLMNOPQRSTUVWXYZ"
pub const row_letters = "ABCDEFGHIJKLMNO"
pub const match_letters = "PQRSTUVWXYZ"

// These three are limited by the letters that there are to label them.
pub type ChoiceCount = Int where 2 <= it <= 26
pub type RowCount = Int where 1 <= it <= 15
pub type MatchCount = Int where 2 <= it <= 11

// A hundred columns of bubbles are already wider than a scanner.
pub type DigitCount = Int where 1 <= it <= 100
pub type DecimalCount = Int where 0 <= it <= 100

pub type Shape =
  | single(options: ChoiceCount)
  | multiple(options: ChoiceCount)
  | matching(rows: RowCount, options: MatchCount)
  | numeric(digits: DigitCount, decimals: DecimalCount)

// A line of bubbles that are read together, such as the ten for one digit. Each has one symbol.
pub data Group { name: Text, symbols: List<u8>, takes_several: Bool = false }

// For each of a question's groups, the symbols whose bubbles are filled.
pub type Filling = List<List<u8>>

// Whether the group's symbols are this many consecutive ones, as in A to D.
pub spec fn Group.runs_from(self, first: u8, count: Int) -> Bool {
  @symbols.size == count and every at, symbol in @symbols { symbol == first + at }
}

pub spec fn are_digits(groups: [Group], count: Int) -> Bool {
  groups.size == count
    and every group in groups { group.runs_from('0', 10) and not group.takes_several }
}

// Whether these are the lines of bubbles that README.md promises for this kind of question.
pub spec fn Shape.has_groups(self, groups: [Group]) -> Bool {
  match self {
    :single(options) =>
      groups.size == 1 and groups[0].runs_from('A', options) and not groups[0].takes_several
    :multiple(options) =>
      groups.size == 1 and groups[0].runs_from('A', options) and groups[0].takes_several
    :matching(rows, options) => groups.size == rows
      and every group in groups { group.runs_from('P', options) and group.takes_several }
    :numeric(digits, decimals) => groups.size >= 1
      and groups[0].symbols == ['+', '-']
      and not groups[0].takes_several
      and are_digits(groups[1..], digits + decimals)
  }
}

// Returns a group for each digit, named as in "digit1", from the most significant.
pub fn digit_groups(name: Str, count: Size) -> List<Group> {
  claim are_digits(result, count)

  List.filled_by(count, at => Group { name: "{name}{at + 1}", symbols: "0123456789".bytes })
}

pub fn Shape.groups(self) -> List<Group> {
  claim @has_groups(result)

  match self {
    :single(options) => [Group { name: "choice", symbols: choice_letters.bytes[..options] }]
    :multiple(options) => [
      Group { name: "choice", symbols: choice_letters.bytes[..options], takes_several: true },
    ]
    :matching(rows, options) => row_letters.bytes[..rows].map(row => Group {
      name: "row{Char(row)}",
      symbols: match_letters.bytes[..options],
      takes_several: true,
    })
    :numeric(digits, decimals) => {
      sign: List<Group> = [Group { name: "sign", symbols: "+-".bytes }]
      sign + digit_groups("digit", digits) + digit_groups("decimal", decimals)
    }
  }
}
