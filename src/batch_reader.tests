test "a long list of unexpected blocks is cut short" {
  text = describe(MarkerMismatch { logged: 1, found: List.filled_by(11, i => i) })
  expect text.ends_with("8 mm, 9 mm and more")
}
