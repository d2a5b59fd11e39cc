import ./samples { scan_of }

// The breaks run from 20 to 21, 26 to 29 and 60 to 61, and the tray's ends are at 0 and 61.
fn break_for(note: Size, tolerance: Size = 5) -> Size? {
  scan = scan_of([
    (:rock, 20),
    (:crack, 1),
    (:rock, 5),
    (:rubble, 3),
    (:rock, 11),
    (:marker, 20),
    (:gap, 1),
  ])
  nearest_breaks(scan, Thresholds {}, [Note(:handling, note)], tolerance)[0]
}

test "a note goes to the nearest break, or to the shallower of two" {
  expect break_for(20) == 20 and break_for(27) == 26
  expect break_for(22) == 20 and break_for(23) == 20 and break_for(24) == 26
}

test "a note may miss by the tolerance, and no more" {
  expect break_for(15) == 20 and break_for(14) is none
  expect break_for(34) == 28 and break_for(35) is none
  expect break_for(20, tolerance: 0) == 20 and break_for(19, tolerance: 0) is none
  expect break_for(21, tolerance: 0) == 20 and break_for(22, tolerance: 0) is none
}

test "a marker block isn't a break" { expect break_for(50) is none }

test "a note may be at either end of the tray, or far beyond it" {
  expect break_for(0) == 0 and break_for(5) == 0 and break_for(6) is none
  expect break_for(60) == 60 and break_for(65) == 60 and break_for(66) == 60
  expect break_for(67) is none and break_for(1 << 56) is none
  expect break_for(1 << 56, tolerance: 1 << 56) == 60
}
