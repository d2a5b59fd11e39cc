test "recovery is flagged from the first millimeter beyond the drilled length" {
  full = Interval { top: 1.0, bottom: 2.5, rock: 1400, rubble: 100, gaps: 300 }
  expect full.flag() is none
  expect Interval { ..full, rubble: 101 }.flag() == :over_recovered(1)
}

test "an unknown depth is flagged only if there's core" {
  expect Interval { top: 1.0, bottom: none, rubble: 1 }.flag() == :depth_unknown
  expect Interval { top: none, bottom: 1.0, gaps: 50 }.flag() is none
}
