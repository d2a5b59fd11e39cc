// Lays out what was found in a hole, as a table by depth.
import arrays
import printf
import ./hole { Hole }
import ./interval { Interval }

// All but the last column, which is for a flag.
const headings: [Str; 10] = [
  "interval", "top_m", "bottom_m", "drilled_mm", "recovered_mm", "recovery_%", "rubble_mm",
  "pieces", "sound_mm", "soundness_%",
]

// How many digits each column has after its point.
const places: [Size; 10] = [0, 3, 3, 0, 0, 1, 0, 0, 0, 1]

const column_gap = 2

// The report is passed on in pieces of about this many bytes, and is never held whole.
const piece_size = 64 * 1024

// A row's numbers, each in units of its last digit. None is printed as a question mark.
type Cells = [Int?; 10]

// Where each column ends in a line. Their cells are aligned right.
type Layout { ends: [Size; 10] }

// Passes the report to `add`, and returns whether it has any flags.
pub fn write<E>(hole: Hole, add: fn([u8]) fails E) -> Bool {
  intervals = hole.intervals().filter(each => has_row(each))
  total = total_of(intervals)

  // No row is wider than both the total and the last, unless it has a flag. Only then is it left
  // out of the total, or can it have a percentage above 100.
  var widths: [Size; 10] = arrays.map(headings, heading => heading.size), has_flags = false
  if total is some(all) { widen(edit widths, cells_of(intervals.size, all)) }
  for index, interval in intervals {
    is_flagged = interval.flag() is not none
    has_flags |= is_flagged
    if is_flagged or index >= intervals.size - 2 {
      widen(edit widths, cells_of(index + 1, interval))
    }
  }

  layout = Layout(widths)
  var out = List<u8>()
  layout.add_headings(edit out)
  for index, interval in intervals {
    layout.add_row(edit out, index + 1, interval)
    if out.size >= piece_size {
      add(out)
      out.clear()
    }
  }

  if total is some(all) { layout.add_total(edit out, all) }
  add(out)
  write_footer(hole, add)
  has_flags or not hole.stray_notes.is_empty()
}

// The space before the first marker block and after the last is often empty.
fn has_row(interval: Interval) -> Bool {
  interval.drilled() is not none or interval.recovered() > 0
}

fn write_footer<E>(hole: Hole, add: fn([u8]) fails E) {
  lengths = hole.lengths()
  add("\nSound rock is in pieces above {hole.settings.sound_above} mm.\n")
  add("Scanned {hole.scanned} mm = {lengths.rock} rock + {lengths.rubble} rubble")
  add(" + {lengths.gaps} gaps + {lengths.markers} markers\n")
  for note in hole.stray_notes {
    add("STRAY NOTE: {printf.replace_control_chars(note.file)} has no break")
    add(" within {hole.settings.note_tolerance} mm of {note.position} mm\n")
  }
}

// Adds up the intervals whose depths are known, which follow one another without a break.
fn total_of(intervals: [Interval]) -> Interval? {
  known = intervals.filter(each => each.drilled() is not none)
  Interval {
    top: (try known.first()).top,
    bottom: (try known.last()).bottom,
    rock: known.sum(each => each.rock),
    rubble: known.sum(each => each.rubble),
    gaps: known.sum(each => each.gaps),
    pieces: known.sum(each => each.pieces),
    sound: known.sum(each => each.sound),
  }
}

inline fn cells_of(number: Int, interval: Interval) -> Cells {
  drilled = interval.drilled()
  [
    number,
    interval.top?.units,
    interval.bottom?.units,
    drilled,
    interval.recovered(),
    drilled.map(whole => tenths_of_percent(interval.recovered(), whole)),
    interval.rubble,
    interval.pieces,
    interval.sound,
    drilled.map(whole => tenths_of_percent(interval.sound, whole)),
  ]
}

// Halves are rounded up.
fn tenths_of_percent(length: Size, whole: Int) -> Int {
  require whole > 0  // Depths increase.

  (1000 * length + whole / 2) / whole
}

fn widen(edit widths: [Size; 10], cells: Cells) {
  for column, cell in cells {
    units = cell else continue
    var digits: Size = 1, rest = units
    while rest >= 10 { (digits, rest) = (digits + 1, rest / 10) }

    width = if places[column] == 0 { digits } else { max(digits, places[column] + 1) + 1 }
    widths[column] = max(widths[column], width)
  }
}

fn Layout.new(widths: [Size; 10]) -> Layout {
  var ends = widths
  for column in 1..10 { ends[column] += ends[column - 1] + column_gap }
  Layout { ends }
}

fn Layout.add_headings(self, edit out: List<u8>) {
  start = out.size
  for column, heading in headings {
    out.grow_to(start + @ends[column] - heading.size, ' ')
    out.extend(heading)
  }

  out.extend("  flag\n")
}

fn Layout.add_total(self, edit out: List<u8>, total: Interval) {
  label_end = out.size + @ends[0]
  @add_row(edit out, 0, total)
  out[label_end - "total".size..label_end].copy_from("total")
}

fn Layout.add_row(self, edit out: List<u8>, number: Int, interval: Interval) {
  start = out.size
  out.grow_by(@ends[9], ' ')
  edit line = out[start..]
  cells = cells_of(number, interval)
  for column in 0..10 {
    put_cell(edit line, @ends[column], cells[column], places[column])
  }

  match interval.flag() {
    none => out.push('\n')
    some(:over_recovered(excess)) => out.extend("  OVER-RECOVERED by {excess} mm\n")
    some(:depth_unknown) => out.extend("  DEPTH UNKNOWN\n")
  }
}

// Writes a cell backward, from its column's end.
inline fn put_cell(edit line: [u8], end: Size, cell: Int?, decimals: Size) {
  units = cell else {
    line[end - 1] = '?'
    return
  }

  var rest = u64(units), at = end
  if decimals > 0 {
    for _ in 0..decimals { put_digit(edit line, edit at, edit rest) }
    at -= 1
    line[at] = '.'
  }

  put_digit(edit line, edit at, edit rest)
  while rest > 0 { put_digit(edit line, edit at, edit rest) }
}

inline fn put_digit(edit line: [u8], edit at: Size, edit rest: u64) {
  at -= 1
  line[at] = '0' + u8(rest % 10)
  rest /= 10
}
