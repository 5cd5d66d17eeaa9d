// Exams for the tests of several modules.

pub const example: Str = embed "../example/exam.json"

// The example with one piece of its text changed.
pub fn example_with(before: Str, after: Str) -> Text {
  expect example.contains(before)
  example.replace(before, after)
}
