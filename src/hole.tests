import ./core_log { Tray }
import ./notes { Note, Noted }
import ./samples { intervals_of, scan_of }
import ./scan { Kind, Scan }
import ./segment { Segment }
import ./tray_layout { MarkerMismatch }

// Adds a tray as a stretch of its own.
fn Hole.add_tray(edit self, tray: Tray, scan: Scan) {
  var stretch = Stretch(@settings)
  stretch.add_tray(tray, scan)
  @add(stretch)
}

fn Hole.lay(edit self, layout: [(Kind, Int)], marker_depths: List<Depth> = []) {
  @add_tray(Tray { file: "tray", marker_depths }, scan_of(layout))
}

test "marker blocks divide the core, and an interval may go on in the next tray" {
  var hole = Hole(10.0, Settings {})
  hole.lay([(:rock, 150), (:crack, 2), (:rock, 30), (:marker, 20), (:rock, 60), (:gap, 9)], [10.2])
  hole.lay([(:rock, 70), (:rubble, 40), (:marker, 25), (:rock, 5)], [10.5])
  expect intervals_of(hole) == [
    Interval { top: 10.0, bottom: 10.2, rock: 180, gaps: 2, pieces: 2, sound: 150 },
    Interval { top: 10.2, bottom: 10.5, rock: 130, rubble: 40, gaps: 9, pieces: 1, sound: 130 },
    Interval { top: 10.5, bottom: none, rock: 5, pieces: 1 },
  ]
  expect hole.lengths() == Lengths { rock: 315, rubble: 40, gaps: 11, markers: 45 }
  expect hole.scanned == 411
}

test "pieces aren't rejoined across a marker block at a tray's end" {
  var hole = Hole(0.0, Settings {})
  hole.lay([(:rock, 60), (:marker, 20)], [1.0])
  hole.lay([(:rock, 60), (:marker, 20)], [2.0])
  expect intervals_of(hole).map(each => each.sound) == [0, 0, 0]
}

test "two blocks with only a gap between them are an interval with no recovery" {
  var hole = Hole(none, Settings {})
  hole.lay([(:marker, 20), (:gap, 3), (:marker, 20)], [1.0, 2.0])
  expect intervals_of(hole)[1] == Interval { top: 1.0, bottom: 2.0, gaps: 3 }
}

test "a tray with more or fewer blocks than its log has is refused" {
  var hole = Hole(0.0, Settings {})
  expect hole.lay([(:rock, 7), (:marker, 20)]) fails MarkerMismatch { logged: 0, found: [7] }
  expect hole.lay([(:rock, 7)], [1.0]) fails MarkerMismatch { logged: 1, found: [] }
  expect hole.scanned == 0
}

test "notes may be repeated or out of order, and never rejoin across a marker block" {
  scan = scan_of([
    (:rock, 60),
    (:crack, 1),
    (:rock, 60),
    (:rubble, 4),
    (:rock, 60),
    (:gap, 2),
    (:marker, 20),
    (:gap, 2),
    (:rock, 60),
  ])
  var hole = Hole(0.0, Settings {})
  notes = [208, 122, 30, 60, 186, 60].map(position => Note(:handling, position))
  hole.add_tray(Tray { file: "a", marker_depths: [1.0], notes }, scan)
  expect intervals_of(hole).map(each => each.sound) == [180, 0]
  expect hole.stray_notes == [Place { file: "a", position: 30 }]
}

test "notes disagree about a break that crosses several stretches, but not a marker block" {
  var hole = Hole(0.0, Settings {})
  (handling, natural) = (Note(:handling, 0), Note(:natural, 0))
  hole.lay([(:rock, 60)])
  hole.add_tray(Tray { file: "b", notes: [handling] }, scan_of([(:gap, 9)]))
  hole.add_tray(Tray { file: "c", notes: [natural, natural] }, scan_of([]))
  hole.add_tray(Tray { file: "d" }, scan_of([(:rubble, 3), (:rock, 60)]))
  blocked = Tray { file: "e", marker_depths: [1.0], notes: [handling, natural] }
  hole.add_tray(blocked, scan_of([(:marker, 20), (:rock, 60)]))
  expect hole.disagreements == [Place { file: "d", position: 3 }]
}

test "a hole keeps its segments and their notes, but only if it's asked to" {
  keeps_segments = each(false, true)
  var hole = Hole(0.0, Settings { keeps_segments })
  notes = [Note(:natural, 63), Note(:handling, 58)]
  hole.add_tray(Tray { file: "a", notes }, scan_of([(:rock, 60), (:crack, 2), (:rock, 1)]))
  segments: List<Segment> = [
    Segment { kind: :tray_end },
    Segment { kind: :rock, length: 60 },
    Segment { kind: :gap, length: 2, noted: Noted.of(:handling) },
    Segment { kind: :rock, length: 1 },
    Segment { kind: :tray_end, noted: Noted.of(:natural) },
  ]
  kept = List.filled_by(hole.segments.count(), index => hole.segments.get(index))
  expect kept == if keeps_segments { segments } else { [] }
  expect hole.files == if keeps_segments { "a\n" } else { "" }
}

// The first interval of a tray in which a speck is at most 2 mm long.
fn speckled(layout: [(Kind, Int)], notes: List<Note> = []) -> Interval {
  var hole = Hole(none, Settings { max_speck: 2 })
  hole.add_tray(Tray { file: "a", notes }, scan_of(layout))
  intervals_of(hole)[0]
}

test "only a short crack with rock on both sides is a speck" {
  rock = (Kind.rock, 60)
  expect speckled([rock, (:crack, 2), (:rock, 1), (:crack, 1), rock])
    == Interval { top: none, bottom: none, rock: 124, pieces: 1, sound: 124 }
  expect speckled([rock, (:crack, 3), rock]).rock == 120
  expect speckled([(:crack, 1), rock, (:crack, 1)]).rock == 60

  other = (each(Kind.gap, Kind.rubble), 1)
  expect speckled([rock, other, rock]).rock == 120
  expect speckled([rock, other, (:crack, 1), rock, (:crack, 1), other, rock]).rock == 180
}

// Without its speck, this piece would be 99 mm long, and not sound.
test "a handling note on a speck changes no number" {
  layout: List<(Kind, Int)> = [(:rock, 50), (:crack, 2), (:rock, 49)]
  expect speckled(layout).sound == 101
  expect speckled(layout, [Note(:handling, each(45..=56))]) == speckled(layout)
}

test "a natural note on a speck parts the rock below it, and changes no recovery" {
  layout: List<(Kind, Int)> = [(:rock, 120), (:crack, 2), (:rock, 100)]
  expect speckled(layout, [Note(:natural, each(115..=126))])
    == Interval { top: none, bottom: none, rock: 222, pieces: 2, sound: 122 }
}
