const tray_end = Segment { kind: :tray_end }
const handling_note = Segment { kind: :gap, noted: Noted.of(:handling) }
const natural_note = Segment { kind: :gap, noted: Noted.of(:natural) }

fn rock(length: Size) -> Segment { Segment { kind: :rock, length } }
fn rubble(length: Size) -> Segment { Segment { kind: :rubble, length } }
fn gap(length: Size) -> Segment { Segment { kind: :gap, length } }

// Returns the number of pieces, and the length in those above 100 mm.
fn pieces_and_sound(segments: [Segment]) -> (Int, Int) {
  var tally = Tally(100)
  for segment in segments { tally.add(segment) }
  (tally.pieces, tally.sound())
}

test "a piece is sound only if it's above the chosen length" {
  expect pieces_and_sound([]) == (0, 0)
  expect pieces_and_sound([rock(100)]) == (1, 0)
  expect pieces_and_sound([rock(101), gap(1), rock(60), rubble(9), rock(200)]) == (3, 301)
}

test "pieces are rejoined across a tray's end, without the empty space" {
  expect pieces_and_sound([rock(60), tray_end, rock(60)]) == (1, 120)
  expect pieces_and_sound([rock(60), gap(30), tray_end, gap(5), rock(60)]) == (1, 120)
  expect pieces_and_sound([rock(40), tray_end, rock(40), tray_end, rock(40)]) == (1, 120)
}

test "rubble on either side of a tray's end keeps the pieces apart" {
  expect pieces_and_sound([rock(60), rubble(1), tray_end, rock(60)]) == (2, 0)
  expect pieces_and_sound([rock(60), tray_end, rubble(1), rock(60)]) == (2, 0)
}

test "a note rejoins pieces, even across rubble, which stays unsound" {
  expect pieces_and_sound([rock(60), handling_note, gap(2), rock(60)]) == (1, 120)
  expect pieces_and_sound([rock(60), rubble(8), handling_note, rock(60)]) == (1, 120)
}

test "a note or a tray's end mends only its own break" {
  mend: Segment = each(handling_note, tray_end)
  expect pieces_and_sound([rock(60), mend, gap(2), rock(60), gap(2), rock(60)]) == (2, 120)
  expect pieces_and_sound([mend, gap(2), rock(60), gap(2), rock(60), mend]) == (2, 0)
}

test "a natural note keeps its own break open, whatever else would mend it" {
  mend: Segment = each(handling_note, tray_end)
  expect pieces_and_sound([rock(60), natural_note, mend, rock(60)]) == (2, 0)
  expect pieces_and_sound([rock(60), mend, natural_note, rock(60), mend, rock(60)]) == (2, 120)
}

fn tally_of(choices: [u8], sound_above: Size) -> Tally {
  var tally = Tally(sound_above)
  for choice in choices { tally.add(segment_of(choice)) }
  tally
}

// Lengths are short, so that pieces fall on both sides of `sound_above`.
fn segment_of(choice: u8) -> Segment {
  length = Int(choice) / 8 % 4
  match choice % 8 {
    0 => rubble(length)
    1 | 2 => gap(length)
    3 => tray_end
    4 => if length == 0 { natural_note } else { handling_note }
    else => rock(length)
  }
}

test "appending a tally is like adding its segments" (above: List<u8>, below: List<u8>) {
  var tally = tally_of(above, 2)
  tally.append(tally_of(below, 2))
  expect tally == tally_of(above + below, 2)
}
