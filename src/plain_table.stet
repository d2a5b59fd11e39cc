// What the report has to say of a hole's intervals. The program is proved to match this, which is
// never run.
import ./interval { Interval }

// How many digits each column has after its point. Depths are in meters, and shares in percent.
const places: [Size; 10] = [0, 3, 3, 0, 0, 1, 0, 0, 0, 1]

spec fn recovered(interval: Interval) -> Int { interval.rock + interval.rubble }

spec fn drilled(interval: Interval) -> Int? {
  (try interval.bottom).units - (try interval.top).units
}

// More came up than was drilled, or there's no depth to check it against.
pub spec fn is_flagged(interval: Interval) -> Bool {
  recovered(interval) > (drilled(interval) else 0)
}

// The total is of the intervals whose depths are known.
pub spec fn is_total(total: Interval?, intervals: [Interval]) -> Bool {
  opaque

  known = intervals.filter(each => drilled(each) is not none)
  sum = total else return known.is_empty()
  known.size > 0
    and sum.top == known[0].top
    and sum.bottom == known[known.size - 1].bottom
    and sum.rock == known.sum(each => each.rock)
    and sum.rubble == known.sum(each => each.rubble)
    and sum.gaps == known.sum(each => each.gaps)
    and sum.pieces == known.sum(each => each.pieces)
    and sum.sound == known.sum(each => each.sound)
}

// The nearest tenth of a percent, with halves going up. It has no upper limit.
pub spec fn share(length: Int, whole: Int) -> Int {
  if whole > 0 { (2000 * length + whole) / (2 * whole) } else { 0 }
}

// A row's numbers after the first, each in units of its last digit.
pub spec fn numbers(interval: Interval) -> [Int?] {
  whole = drilled(interval)
  [
    interval.top?.units,
    interval.bottom?.units,
    whole,
    recovered(interval),
    if whole is some(length) { share(recovered(interval), length) } else { none },
    interval.rubble,
    interval.pieces,
    interval.sound,
    if whole is some(length) { share(interval.sound, length) } else { none },
  ]
}

// Every digit of the number, with a point before the last `decimals` of them.
pub spec fn cell(number: Int?, decimals: Int) -> [u8] {
  opaque

  units = number else return "?".bytes
  if decimals == 0 { digits(units) } else { with_point(units, decimals) }
}

pub spec fn with_point(units: Int, decimals: Int) -> [u8] {
  decreases decimals

  if decimals <= 0 { return digits(units) + ['.'] }
  with_point(units / 10, decimals - 1) + digits(units % 10)
}

pub spec fn digits(number: Int) -> [u8] { decimal(max(number, 0)) }

// A text that's too long isn't cut.
pub spec fn right_aligned(text: [u8], width: Int) -> [u8] {
  repeated_byte(' ', width - text.size) + text
}

// The first `count` cells after the label, with two spaces before each.
pub spec fn cells(interval: Interval, ends: [Size; 10], count: Int) -> [u8] {
  if not 0 < count < 10 { return [] }
  text = cell(numbers(interval)[count - 1], places[count])
  cells(interval, ends, count - 1)
    + [' ', ' ']
    + right_aligned(text, ends[count] - ends[count - 1] - 2)
}

pub spec fn flag(interval: Interval) -> [u8] {
  opaque

  if not is_flagged(interval) { return [] }
  whole = drilled(interval) else return "  DEPTH UNKNOWN".bytes
  "  OVER-RECOVERED by ".bytes + digits(recovered(interval) - whole) + " mm".bytes
}

pub spec fn row(label: [u8], interval: Interval, ends: [Size; 10]) -> [u8] {
  opaque

  right_aligned(label, ends[0]) + cells(interval, ends, 9) + flag(interval) + ['\n']
}

// Only empty space with no depth goes without a row.
pub spec fn gets_row(interval: Interval) -> Bool {
  drilled(interval) is not none or recovered(interval) > 0
}

pub spec fn rows(intervals: [Interval], first_number: Int, ends: [Size; 10]) -> [u8] {
  last = intervals.last() else return []
  earlier = rows(intervals[..intervals.size - 1], first_number, ends)
  if not gets_row(last) { return earlier }
  earlier + row(digits(first_number + intervals.size - 1), last, ends)
}

// Whatever was scanned and isn't in an interval is marker blocks.
pub spec fn footer(intervals: [Interval], scanned: Int, sound_above: Int, max_speck: Int) -> [u8] {
  rock = intervals.sum(each => each.rock)
  rubble = intervals.sum(each => each.rubble)
  gaps = intervals.sum(each => each.gaps)
  markers = scanned - rock - rubble - gaps
  specks = "Dark specks of up to {max_speck} mm are read as rock.\n".bytes
  "\nSound rock is in pieces above {sound_above} mm.\n".bytes
    + (if max_speck > 0 { specks } else { [] })
    + "Scanned {scanned} mm = {rock} rock + {rubble} rubble".bytes
    + " + {gaps} gaps + {markers} markers\n".bytes
}
