test "a label shrinks only when it has to" {
  frame = Rect { left: 0, top: 0, width: 420, height: 400 }
  expect Label { frame, text: each("", "12") }.font_size() == 300
  expect Label { frame, text: "1234" }.font_size() == 150
}
