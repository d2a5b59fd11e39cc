fn expect_unchanged(numbers: [Natural]) {
  packed = Packed.of(numbers, number => number)
  for index, number in numbers { expect packed.get(index) == number }
}

test "any numbers come back unchanged" (first: Natural, rest: List<Natural>) {
  expect_unchanged([first] + rest)
}

test "each width is packed at each place in a word" {
  width = each(0..=63)
  highest = Int.max_value() >> (63 - width)
  expect_unchanged(List.filled_by(200, index => [highest, 0, highest / 3][index % 3]))
}

test "large numbers that are close together take little room" {
  expect Packed.of(List.filled_by(64, index => 1_000_000 + index % 4), n => n).words.size == 3
}
