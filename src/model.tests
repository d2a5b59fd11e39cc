// Compares whole holes with a slow model, which looks at one millimeter at a time and shares no
// logic with the program.
import random
import system { FakeStdout }
import ./core_log { Meters, Parser }
import ./hole { Hole }
import ./notes { Cause, Place }
import ./piece_list
import ./samples { intervals_of, scan_of }
import ./scan { Kind }
import ./settings { Settings }
import ./stretch { Stretch }

// One millimeter of a tray. With no kind, it's an end of one, or the break below a noted speck.
data Cell { kind: Kind?, tray: Int, at: Int, is_handling: Bool, is_natural: Bool }

data Layout { kinds: List<Kind>, notes: List<(Cause, Int)> }
data Totals { rock: Int, rubble: Int, gaps: Int, pieces: Int, sound: Int }

// `step` is how many millimeters were drilled for each marker block.
data Drilling { has_start: Bool = true, step: Int = 1000 }

fn meters(millimeters: Int) -> Text { Meters.units(millimeters).text() }

type Small = Int where 0 <= it <= 8

// Short trays of short spans, so that notes, tray ends and blocks often fall close together. Some
// are speckled, with many cracks.
fn random_trays(seed: u32) -> List<Layout> {
  mixed: List<Kind> = [:rock, :rock, :rock, :rock, :crack, :gap, :gap, :rubble, :marker]
  var rng = random.new(seed), trays = List<Layout>()
  for _ in 0..=rng.below(5) {
    var kinds = List<Kind>(), notes = List<(Cause, Int)>(), common = copy mixed
    for _ in 0..8 * rng.below(2) { common.extend([:rock, :crack]) }
    for _ in 0..rng.below(12) {
      kinds.grow_by(1 + rng.below(5), common[rng.below(common.size)])
    }

    for cause in Cause.all {
      for _ in 0..rng.below(4) { notes.push((cause, rng.below(kinds.size + 3))) }
    }

    rng.shuffle(edit notes)
    trays.push(Layout { kinds, notes })
  }

  trays
}

// Each hole is tried with no specks, and with some.
fn any_max_speck(seed: u32) -> Size { each(0, 1 + Int(seed) % 7) }

// A stretch ends after each tray whose bit is set in `cuts`.
fn run_program(
  trays: [Layout],
  settings: Settings,
  cuts: u8 = 0,
  drilling: Drilling = Drilling {},
) -> Hole {
  var text: Text = if drilling.has_start { "start 0\n" } else { "" }, depth = 0
  for index, tray in trays {
    text.add("tray {index}\n")
    for (cause, at) in tray.notes { text.add("{cause.name} {at}\n") }
    for at, kind in tray.kinds {
      if kind is :marker and tray.kinds.get(at - 1) != :marker {
        depth += drilling.step
        text.add("marker {meters(depth)}\n")
      }
    }
  }

  var parser = Parser(trays.size)
  parser.read(text)
  parser.finish()
  batch = parser.take_batch() else panic("there's a tray")
  var hole = Hole(parser.start, settings), stretch = Stretch(settings)
  for index in 0..batch.count() {
    stretch.add_tray(batch.tray(index), scan_of(trays[index].kinds.map(kind => (kind, 1))))
    if (cuts >> index) & 1 == 1 { hole.add(replace(edit stretch, Stretch(settings))) }
  }

  hole.add(stretch)
  hole
}

// Returns the upper face of the break that a note is about.
fn model_break(kinds: [Kind], note: Int, tolerance: Int) -> Int? {
  var faces: List<(Int, Int)> = [(0, 0), (kinds.size, kinds.size)], at = 0
  for run in kinds.chunks_by(kind => kind) {
    if run[0] is :crack | :gap | :rubble { faces.push((at, at + run.size)) }
    at += run.size
  }

  (miss, nearest) =
    try faces.map(((upper, lower)) => ((note - note.clamp(upper, lower)).abs(), upper)).min()
  if miss <= tolerance { nearest } else { none }
}

fn model_cell(kind: Kind?, tray: Int, at: Int, placed: [(Cause, Int?)]) -> Cell {
  Cell {
    kind,
    tray,
    at,
    is_handling: placed.has((:handling, at)),
    is_natural: placed.has((:natural, at)),
  }
}

// Where the speck that has this millimeter ends, if it's in one.
fn model_speck_end(kinds: [Kind], at: Int, max_speck: Int) -> Int? {
  if kinds.get(at) != :crack { return none }
  above = try kinds[..at].find_last_where(kind => kind is not :crack)
  below = at + try kinds[at..].find_where(kind => kind is not :crack)
  is_speck = kinds[above] is :rock and kinds[below] is :rock and below - above - 1 <= max_speck
  if is_speck { below } else { none }
}

// Returns the cells of each interval, without the marker blocks.
fn model_intervals(trays: [Layout], settings: Settings) -> List<List<Cell>> {
  var intervals: List<List<Cell>> = [[]]
  for index, tray in trays {
    placed = tray.notes.map(((cause, at)) => {
      (cause, model_break(tray.kinds, at, settings.note_tolerance))
    })

    below_specks = placed.map(((cause, at)) => {
      (cause, model_speck_end(tray.kinds, at else 0, settings.max_speck))
    })

    intervals[intervals.size - 1].push(model_cell(none, index, 0, placed))
    for at, kind in tray.kinds {
      if below_specks.any(note => note.1 == at) {
        intervals[intervals.size - 1].push(model_cell(none, index, at, below_specks))
      }

      if model_speck_end(tray.kinds, at, settings.max_speck) is not none {
        intervals[intervals.size - 1].push(model_cell(:rock, index, at, []))
      } else if kind is not :marker {
        intervals[intervals.size - 1].push(model_cell(kind, index, at, placed))
      } else if tray.kinds.get(at - 1) != :marker {
        intervals.push([])
      }
    }

    intervals[intervals.size - 1].push(model_cell(none, index, tray.kinds.size, placed))
  }

  intervals
}

// Whether two millimeters of rock, with no other rock between them, are of one piece.
fn is_one_piece(cells: [Cell], first: Int, second: Int) -> Bool {
  between = cells[first + 1..second]
  if between.any(cell => cell.is_natural) { return false }
  if between.is_empty() or between.any(cell => cell.is_handling) { return true }
  cells[first].tray != cells[second].tray and between.all(cell => cell.kind != :rubble)
}

// The number of each cell's piece, or 0 if it isn't rock.
fn model_piece_numbers(cells: [Cell]) -> List<Int> {
  var numbers = List.filled(cells.size, 0), count = 0, previous: Int? = none
  for at, cell in cells {
    if cell.kind is not :rock { continue }
    if not (previous is some(before) and is_one_piece(cells, before, at)) { count += 1 }
    numbers[at] = count
    previous = at
  }

  numbers
}

fn model_totals(cells: [Cell], sound_above: Int) -> Totals {
  numbers = model_piece_numbers(cells)
  pieces = List.filled_by(numbers.max() else 0, index => numbers.count(each => each == index + 1))
  Totals {
    rock: cells.count(cell => cell.kind is :rock),
    rubble: cells.count(cell => cell.kind is :rubble),
    gaps: cells.count(cell => cell.kind is :gap | :crack),
    pieces: pieces.size,
    sound: pieces.filter(piece => piece > sound_above).sum(),
  }
}

// What lies between a cell and the rock above it, or none if there's no rock above.
fn break_above(cells: [Cell], at: Int) -> [Cell]? {
  cells[(try cells[..at].find_last_where(cell => cell.kind is :rock)) + 1..at]
}

fn model_disagreements(cells: [Cell]) -> List<Place> {
  var places = List<Place>()
  for at, cell in cells {
    if cell.kind is not :rock { continue }
    between = break_above(cells, at) else continue
    if between.any(each => each.is_handling) and between.any(each => each.is_natural) {
      places.push(Place { file: "{cell.tray}", position: cell.at })
    }
  }

  places
}

test "a hole matches the model" (seed: u32, sound_above: Small, note_tolerance: Small, cuts: u8) {
  trays = random_trays(seed)
  settings = Settings { sound_above, note_tolerance, max_speck: any_max_speck(seed) }
  hole = run_program(trays, settings, cuts)
  found = intervals_of(hole).map(each => Totals {
    rock: each.rock,
    rubble: each.rubble,
    gaps: each.gaps,
    pieces: each.pieces,
    sound: each.sound,
  })

  expect found == model_intervals(trays, settings).map(cells => model_totals(cells, sound_above))
  expect hole.disagreements
    == model_intervals(trays, settings).flat_map(cells => model_disagreements(cells))
  expect hole.lengths().markers == trays.sum(tray => tray.kinds.count(kind => kind is :marker))
  expect hole.stray_notes.map(note => Int(note.position)) == trays.flat_map(tray => {
    tray.notes.map(note => note.1).filter(at => model_break(tray.kinds, at, note_tolerance) is none)
  })
}

test "one more note changes no recovery or depth, and moves soundness only its own way" (
  seed: u32,
  sound_above: Small,
  note_tolerance: Small,
  place: u16,
  cause: Cause,
) {
  settings = Settings { sound_above, note_tolerance, max_speck: any_max_speck(seed) }
  var trays = random_trays(seed)
  before = intervals_of(run_program(trays, settings))
  edit tray = trays[Int(place) % trays.size]
  tray.notes.push((cause, Int(place) % (tray.kinds.size + 1)))
  for index, after in intervals_of(run_program(trays, settings)) {
    match cause {
      :handling => expect after.sound >= before[index].sound
      :natural => expect after.sound <= before[index].sound
    }

    expect (after.top, after.bottom) == (before[index].top, before[index].bottom)
    expect after.recovered() == before[index].recovered()
  }
}

test "reading more specks only turns gaps into rock, and lowers no soundness" (
  seed: u32,
  sound_above: Small,
  fewer: Small,
  extra: Small,
) {
  trays = random_trays(seed)
  before = run_program(trays, Settings { sound_above, max_speck: fewer })
  after = run_program(trays, Settings { sound_above, max_speck: fewer + extra })
  expect after.stray_notes == before.stray_notes and after.disagreements == before.disagreements
  for index, more in intervals_of(after) {
    less = intervals_of(before)[index]
    expect more.rock + more.gaps == less.rock + less.gaps and more.rubble == less.rubble
    expect more.rock >= less.rock and more.sound >= less.sound and more.pieces <= less.pieces
  }
}

// This doesn't ask what a break is, but only where one piece of rock stops and the next starts.
test "a note at either broken face rejoins or parts two pieces, whatever lies between" (
  seed: u32,
  note_tolerance: Small,
  is_upper_face: Bool,
  cause: Cause,
) {
  fillings: List<Kind> = [:crack, :gap, :rubble]
  var rng = random.new(seed), trays: List<Layout> = [Layout { kinds: [], notes: [] }]
  trays[0].kinds.grow_by(60, :rock)
  for _ in 0..=rng.below(5) {
    if rng.below(2) == 0 {
      trays.push(Layout { kinds: [], notes: [] })
    } else {
      trays[trays.size - 1].kinds.grow_by(1 + rng.below(12), fillings[rng.below(3)])
    }
  }

  if is_upper_face { trays[0].notes.push((cause, 60)) }
  edit lower = trays[trays.size - 1]
  if not is_upper_face { lower.notes.push((cause, lower.kinds.size)) }
  lower.kinds.grow_by(60, :rock)

  hole = run_program(trays, Settings { note_tolerance }, u8(rng.below(256)))
  expect hole.stray_notes.is_empty()
  expect intervals_of(hole)[0].sound == if cause is :handling { 120 } else { 0 }
}

// The five fields from `piece` to `break_mm`, for the run that begins at this cell.
fn model_rock_fields(cells: [Cell], at: Int, sound_above: Int) -> Text {
  if cells[at].kind is :rubble { return ",,,," }
  numbers = model_piece_numbers(cells)
  length = numbers.count(number => number == numbers[at])
  piece = "{numbers[at]},{length},{if length > sound_above { "yes" } else { "no" }}"
  between = break_above(cells, at) else return "{piece},,"
  word = if between.any(cell => cell.is_natural) {
    "natural"
  } else if between.any(cell => cell.is_handling) {
    "handling"
  } else if numbers[..at].has(numbers[at]) {
    "tray-end"
  } else {
    "fracture"
  }

  "{piece},{word},{between.count(cell => cell.kind is not none)}"
}

fn model_recovered(cells: [Cell]) -> Int { cells.count(cell => cell.kind is :rock | :rubble) }

fn model_rows(
  cells: [Cell],
  number: Int,
  top: Int?,
  drilled: Int?,
  sound_above: Int,
) -> List<Text> {
  lost = drilled.map(length => length - model_recovered(cells))
  flag: Text = match lost {
    none => "DEPTH UNKNOWN"
    some(length) => if length < 0 { "OVER-RECOVERED by {-length} mm" } else { "" }
  }

  var rows = List<Text>()
  for at, cell in cells {
    if cell.kind is not :rock | :rubble or (at > 0 and cells[at - 1].kind == cell.kind) { continue }
    length = cells[at..].find_where(other => other.kind != cell.kind) else (cells.size - at)
    least = top.map(depth => depth + model_recovered(cells[..at]))
    most: Int? = if least is some(depth) and lost is some(more) {
      depth + max(more, 0)
    } else {
      none
    }

    depths = [least, most].map(depth => depth.map(meters) else "").join(",")
    run = "{cell.tray},{cell.at},{cell.at + length},{cell.kind?.name else ""}"
    rows.push("{number},{run},{depths},{model_rock_fields(cells, at, sound_above)},{flag}")
  }

  rows
}

fn model_list(trays: [Layout], settings: Settings, drilling: Drilling) -> List<Text> {
  intervals = model_intervals(trays, settings)
  var rows = List<Text>(), number = 0
  for index, cells in intervals {
    top: Int? = if index > 0 or drilling.has_start { index * drilling.step } else { none }
    drilled: Int? = if top is none or index == intervals.size - 1 { none } else { drilling.step }
    if drilled is not none or model_recovered(cells) > 0 { number += 1 }
    rows.append(model_rows(cells, number, top, drilled, settings.sound_above))
  }

  rows
}

with Stdout = FakeStdout.new()

// The lines of the list, below its heading.
fn list_of(hole: Hole) -> List<Text> {
  printed = Stdout.out.size
  _ = piece_list.print(hole)
  Stdout.out[printed..].utf8_lossy().lines()[1..].map(line => "{line}")
}

test "the list matches the model" (
  seed: u32,
  sound_above: Small,
  note_tolerance: Small,
  cuts: u8,
  has_start: Bool,
) {
  trays = random_trays(seed)
  settings = Settings {
    sound_above,
    note_tolerance,
    max_speck: any_max_speck(seed),
    keeps_segments: true,
  }

  drilling = Drilling { has_start, step: 1 + Int(seed) % 30 }
  expect list_of(run_program(trays, settings, cuts, drilling))
    == model_list(trays, settings, drilling)
}

// README.md says to correct a break in this way.
test "a natural note at a row's from_mm opens the break above it, and no other" (
  seed: u32,
  note_tolerance: Small,
) {
  settings = Settings { note_tolerance, max_speck: any_max_speck(seed), keeps_segments: true }
  var trays = random_trays(seed)
  before = list_of(run_program(trays, settings))
  var breaks = before.map(row => field(row, 10))
  chosen = breaks.find_where(word => word is "tray-end" | "handling") else return
  breaks[chosen] = "natural"
  trays[number_in(before[chosen], 1)].notes.push((:natural, number_in(before[chosen], 2)))
  after = list_of(run_program(trays, settings))
  expect after.map(row => field(row, 10)) == breaks
  expect number_in(after[chosen], 7) == number_in(before[chosen], 7) + 1
}

fn field(row: Str, column: Size) -> Text { row.split(',').list()[column] }

fn number_in(row: Str, column: Size) -> Int {
  field(row, column).to_int() else panic("it's a number")
}
