import system { FakeStdout }

test "only a name with a comma, a double quote or a CR is quoted" {
  expect quoted("a,b") == `"a,b"`
  expect quoted(`a"b"`) == `"a""b"""`
  expect quoted("a\rb") == "\"a\rb\""
  expect quoted("=é 'a';\tb") == "=é 'a';\tb"
}

test "each row has its own tray's name, though some trays have no row"
    with Stdout = FakeStdout.new() {
  rubble = Row {
    interval: 1,
    tray: 1,
    start: 2,
    end: 9,
    min_depth: none,
    max_depth: none,
    rock: none,
    flag: :depth_unknown,
  }

  rock = Rock {
    piece: 3,
    piece_length: 120,
    is_sound: true,
    break_above: BreakAbove { kind: :tray_end, length: 0 },
  }

  var writer = CsvWriter("a\nb\nc\nd\n")
  writer.add(rubble)
  writer.add(Row {
    ..rubble,
    tray: 3,
    min_depth: 5,
    max_depth: 12_040,
    rock,
    flag: :over_recovered(4),
  })

  writer.flush()
  expect Stdout.out.utf8_lossy().lines()[1..] == [
    "1,b,2,9,rubble,,,,,,,,DEPTH UNKNOWN",
    "1,d,2,9,rock,0.005,12.040,3,120,yes,tray-end,0,OVER-RECOVERED by 4 mm",
  ]
}
