// A star marks a group in which several bubbles may be filled.
fn described(shape: Shape) -> Text {
  shape.groups()
    .map(group => {
      star = if group.takes_several { "*" } else { "" }
      "{group.name}:{group.symbols.utf8_lossy()}{star}"
    })
    .join(" ")
}

test "each kind of question has its groups of bubbles" {
  expect described(:single(4)) == "choice:ABCD"
  expect described(:multiple(3)) == "choice:ABC*"
  expect described(:matching(2, 5)) == "rowA:PQRST* rowB:PQRST*"
  expect described(:numeric(1, 1)) == "sign:+- digit1:0123456789 decimal1:0123456789"
}
