// The counts that `--spares` and `--samples` take, and the limit that they share.
//
// A count that can't be read as its option's type is a wrong option, and exits with 2. One that's
// read but is over the limit is refused, and exits with 1. The options had different types
// before there was a limit, and giving them the same one would change some of those exit codes.
import big
import cli
import system
import ./refusal { Refusal }

// So that a mistyped count can't fill the disk.
const limit = 10_000

// Plain digits, even more than an Int can hold.
pub type SpareCount = big.Nat

// An integer from 0 to 2^56, which may have a sign.
pub type SampleCount = Size

pub fn within_limit(asked: big.Nat) -> Size {
  if asked.to_u64() is some(count) and count <= limit { return Int(count) }
  fail Refusal { reason: "{asked} is over the limit of {limit.with_commas()}" }
}

// Gives the limit in the message for a count that's outside its type. A type's `where` can't do
// that, since std/cli has its own words for an integer that's too large to read.
pub fn mention_limit(tool: Literal, error: cli.Error) -> cli.Error {
  if error.reason is not :invalid or "{error.name}" is not "--spares" | "--samples" { return error }
  most = system.unquoted_line(limit.with_commas())
  cli.invalid(tool, "{error.name} must be a whole number from 0 to {most}")
}
