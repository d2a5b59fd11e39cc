// Compares whole holes with a slow model, which looks at one millimeter at a time and shares no
// logic with the program.
import random
import ./core_log { Parser }
import ./hole { Hole }
import ./notes { Cause }
import ./samples { intervals_of, scan_of }
import ./scan { Kind }
import ./stretch { Place, Settings, Stretch }

// One millimeter of a tray, or with no kind, an end of one.
data Cell { kind: Kind?, tray: Int, at: Int, is_handling: Bool, is_natural: Bool }

data Layout { kinds: List<Kind>, notes: List<(Cause, Int)> }
data Totals { rock: Int, rubble: Int, gaps: Int, pieces: Int, sound: Int }

type Small = Int where 0 <= it <= 8

// Short trays of short spans, so that notes, tray ends and blocks often fall close together.
fn random_trays(seed: u32) -> List<Layout> {
  common: List<Kind> = [:rock, :rock, :rock, :rock, :crack, :gap, :gap, :rubble, :marker]
  var rng = random.new(seed), trays = List<Layout>()
  for _ in 0..=rng.below(5) {
    var kinds = List<Kind>(), notes = List<(Cause, Int)>()
    for _ in 0..rng.below(12) {
      kinds.grow_by(1 + rng.below(5), common[rng.below(common.size)])
    }

    for cause in Cause.all {
      for _ in 0..rng.below(4) { notes.push((cause, rng.below(kinds.size + 3))) }
    }

    rng.shuffle(edit notes)
    trays.push(Layout { kinds, notes })
  }

  trays
}

// A stretch ends after each tray whose bit is set in `cuts`.
fn run_program(trays: [Layout], settings: Settings, cuts: u8 = 0) -> Hole {
  var text = "start 0\n", depth = 0
  for index, tray in trays {
    text.add("tray {index}\n")
    for (cause, at) in tray.notes { text.add("{cause.name} {at}\n") }
    for at, kind in tray.kinds {
      if kind is :marker and tray.kinds.get(at - 1) != :marker {
        depth += 1
        text.add("marker {depth}\n")
      }
    }
  }

  var parser = Parser(trays.size)
  parser.read(text)
  parser.finish()
  batch = parser.take_batch() else panic("there's a tray")
  var hole = Hole(parser.start, settings), stretch = Stretch(settings)
  for index in 0..batch.count() {
    stretch.add_tray(batch.tray(index), scan_of(trays[index].kinds.map(kind => (kind, 1))))
    if (cuts >> index) & 1 == 1 { hole.add(replace(edit stretch, Stretch(settings))) }
  }

  hole.add(stretch)
  hole
}

fn model_break(kinds: [Kind], note: Int, tolerance: Int) -> Int? {
  for distance in 0..=tolerance {
    for at in [note - distance, note + distance] {
      if at == 0 or at == kinds.size { return at }
      if kinds.get(at) is some(:crack | :gap | :rubble) { return at }
    }
  }

  none
}

fn model_cell(kind: Kind?, tray: Int, at: Int, noted: [(Cause, Int?)]) -> Cell {
  Cell {
    kind,
    tray,
    at,
    is_handling: noted.has((:handling, at)),
    is_natural: noted.has((:natural, at)),
  }
}

// Returns the cells of each interval, without the marker blocks.
fn model_intervals(trays: [Layout], tolerance: Int) -> List<List<Cell>> {
  var intervals: List<List<Cell>> = [[]]
  for index, tray in trays {
    noted = tray.notes.map(((cause, at)) => (cause, model_break(tray.kinds, at, tolerance)))
    intervals[intervals.size - 1].push(model_cell(none, index, 0, noted))
    for at, kind in tray.kinds {
      if kind is not :marker {
        intervals[intervals.size - 1].push(model_cell(kind, index, at, noted))
      } else if tray.kinds.get(at - 1) != :marker {
        intervals.push([])
      }
    }

    intervals[intervals.size - 1].push(model_cell(none, index, tray.kinds.size, noted))
  }

  intervals
}

// Whether two millimeters of rock, with no other rock between them, are of one piece.
fn is_one_piece(cells: [Cell], first: Int, second: Int) -> Bool {
  between = cells[first + 1..second]
  if between.any(cell => cell.is_natural) { return false }
  if between.is_empty() or between.any(cell => cell.is_handling) { return true }
  cells[first].tray != cells[second].tray and between.all(cell => cell.kind != :rubble)
}

fn model_totals(cells: [Cell], sound_above: Int) -> Totals {
  var pieces = List<Int>(), previous: Int? = none
  for at, cell in cells {
    if cell.kind is not :rock { continue }
    if not (previous is some(before) and is_one_piece(cells, before, at)) { pieces.push(0) }
    pieces[pieces.size - 1] += 1
    previous = at
  }

  Totals {
    rock: cells.count(cell => cell.kind is :rock),
    rubble: cells.count(cell => cell.kind is :rubble),
    gaps: cells.count(cell => cell.kind is :gap | :crack),
    pieces: pieces.size,
    sound: pieces.filter(piece => piece > sound_above).sum(),
  }
}

// What lies between a cell and the rock above it, or none if there's no rock above.
fn break_above(cells: [Cell], at: Int) -> [Cell]? {
  cells[(try cells[..at].find_last_where(cell => cell.kind is :rock)) + 1..at]
}

fn model_disagreements(cells: [Cell]) -> List<Place> {
  var places = List<Place>()
  for at, cell in cells {
    if cell.kind is not :rock { continue }
    between = break_above(cells, at) else continue
    if between.any(each => each.is_handling) and between.any(each => each.is_natural) {
      places.push(Place { file: "{cell.tray}", position: cell.at })
    }
  }

  places
}

test "a hole matches the model" (seed: u32, sound_above: Small, note_tolerance: Small, cuts: u8) {
  trays = random_trays(seed)
  hole = run_program(trays, Settings { sound_above, note_tolerance }, cuts)
  found = intervals_of(hole).map(each => Totals {
    rock: each.rock,
    rubble: each.rubble,
    gaps: each.gaps,
    pieces: each.pieces,
    sound: each.sound,
  })

  expect found
    == model_intervals(trays, note_tolerance).map(cells => model_totals(cells, sound_above))
  expect hole.disagreements
    == model_intervals(trays, note_tolerance).flat_map(cells => model_disagreements(cells))
  expect hole.lengths().markers == trays.sum(tray => tray.kinds.count(kind => kind is :marker))
  expect hole.stray_notes.map(note => Int(note.position)) == trays.flat_map(tray => {
    tray.notes.map(note => note.1).filter(at => model_break(tray.kinds, at, note_tolerance) is none)
  })
}

test "one more note changes no recovery or depth, and moves soundness only its own way" (
  seed: u32,
  sound_above: Small,
  note_tolerance: Small,
  place: u16,
  cause: Cause,
) {
  settings = Settings { sound_above, note_tolerance }
  var trays = random_trays(seed)
  before = intervals_of(run_program(trays, settings))
  edit tray = trays[Int(place) % trays.size]
  tray.notes.push((cause, Int(place) % (tray.kinds.size + 1)))
  for index, after in intervals_of(run_program(trays, settings)) {
    match cause {
      :handling => expect after.sound >= before[index].sound
      :natural => expect after.sound <= before[index].sound
    }

    expect (after.top, after.bottom) == (before[index].top, before[index].bottom)
    expect after.recovered() == before[index].recovered()
  }
}

// This doesn't ask what a break is, but only where one piece of rock stops and the next starts.
test "a note at either broken face rejoins or parts two pieces, whatever lies between" (
  seed: u32,
  note_tolerance: Small,
  is_upper_face: Bool,
  cause: Cause,
) {
  fillings: List<Kind> = [:crack, :gap, :rubble]
  var rng = random.new(seed), trays: List<Layout> = [Layout { kinds: [], notes: [] }]
  trays[0].kinds.grow_by(60, :rock)
  for _ in 0..=rng.below(5) {
    if rng.below(2) == 0 {
      trays.push(Layout { kinds: [], notes: [] })
    } else {
      trays[trays.size - 1].kinds.grow_by(1 + rng.below(12), fillings[rng.below(3)])
    }
  }

  if is_upper_face { trays[0].notes.push((cause, 60)) }
  edit lower = trays[trays.size - 1]
  if not is_upper_face { lower.notes.push((cause, max(lower.kinds.size - 1, 0))) }
  lower.kinds.grow_by(60, :rock)

  hole = run_program(trays, Settings { note_tolerance }, u8(rng.below(256)))
  expect hole.stray_notes.is_empty()
  expect intervals_of(hole)[0].sound == if cause is :handling { 120 } else { 0 }
}
