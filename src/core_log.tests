test "a log with each kind of line" {
  log = parse("# Hole 7\nstart 12\n\ntray a.scan\n  marker 13.5\n  marker 15.001\ntray box #2\n")
  expect log.start == 12.0
  expect log.trays
    == [Tray { file: "a.scan", marker_depths: [13.5, 15.001] }, Tray { file: "box #2" }]
}

test "tabs, CR LF and a byte-order mark are accepted" {
  expect parse("\u{feff}tray\ta \r\n\tmarker\t0\r\n") == parse("tray a\nmarker 0")
}

test "a depth is never rounded or guessed at" {
  depth = each("", "-1", "1.0005", "1,5", "1 m", "99999999999999999")
  expect parse("start {depth}") fails BadLine { number: 1, problem: :bad_depth }
}

test "depths have to increase, within a tray and from one to the next" {
  expect parse("start 2\ntray a\nmarker 2") fails BadLine { number: 3, problem: :not_deeper }
  expect parse("tray a\nmarker 2\ntray b\nmarker 1") fails BadLine {
    number: 4,
    problem: :not_deeper,
  }
}

test "a line that's unknown or out of place is refused" {
  expect parse("\ntrey a") fails BadLine { number: 2, problem: :unknown_word }
  expect parse("start 1\nstart 2") fails BadLine { number: 2, problem: :late_start }
  expect parse("tray a\nstart 2") fails BadLine { number: 2, problem: :late_start }
  expect parse("marker 1") fails BadLine { number: 1, problem: :no_tray_yet }
  expect parse("tray") fails BadLine { number: 1, problem: :no_file }
  expect parse("tray a\ntray b\ntray a") fails BadLine { number: 3, problem: :repeated_tray }
}

test "a handling note is a whole number of millimeters along a tray" {
  expect parse("tray a\nhandling 9\nhandling 0").trays[0].handling_notes == [9, 0]
  expect parse("handling 9") fails BadLine { number: 1, problem: :no_tray_yet }
  position = each("", "-1", "1.5", "9 mm", "99999999999999999999")
  expect parse("tray a\nhandling {position}") fails BadLine { number: 2, problem: :bad_position }
}
