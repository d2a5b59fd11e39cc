// Lays out what was found in a hole, as a table by depth.
part proofs/report

import cores
import io
import system { Stdout }
import ./core_log { Depth }
import ./flags { add_interval_flag, has_any_flag, has_note_flags, write_note_flags }
import ./hole { Hole }
import ./interval { Interval }
import ./interval_list { page_size }
import ./long_output { LongOutput }
import ./plain_table { digits, is_flagged, is_total, right_aligned, with_point }

// All but the last column, which is for a flag.
const headings: [Str; 10] = [
  "interval", "top_m", "bottom_m", "drilled_mm", "recovered_mm", "recovery_%", "rubble_mm",
  "pieces", "sound_mm", "soundness_%",
]

// How many digits each column has after its point.
const places: [Size; 10] = [0, 3, 3, 0, 0, 1, 0, 0, 0, 1]

const top_column = 1
const column_gap = 2

// A row's numbers, each in units of its last digit. None is printed as a question mark.
type Cells = [Int?; 10]

// Where each column ends in a line. Their cells are aligned right.
type Layout { ends: [Size; 10] }

// What has to be known about all of the rows before the first is written.
type Summary {
  widths: [Size; 10] = [0; 10],
  total: Interval? = none,
  has_flags: Bool = false,
  first_number: Int,  // the first interval's, which is 0 if it gets no row
}

// Prints the report, and returns whether it has any flags.
pub fn print(hole: Hole) -> Bool {
  claim if succeeds { result == has_any_flag(hole) }

  // Nothing that can be long is written unchecked.
  claim never uses Stdout except [LongOutput.write, print_headings, print_total, print_lengths]

  // It prints this hole's rows, numbered from 1, then their total, and then the scanned sum.
  claim if succeeds {
    print_rows.calls.size == 1 and print_total.calls.size == 1 and print_lengths.calls.size == 1
  }

  claim before print_rows(shown, _, first_number) {
    identical(shown, hole) and first_number == Int(plain_table.gets_row(hole.intervals()[0]))
  }

  claim before print_total(total, _) { print_rows returned _ and is_total(total, hole.intervals()) }
  claim before print_lengths(shown) { print_total returned _ and identical(shown, hole) }

  summary = summarize(hole)
  layout = Layout(summary.widths)
  print_headings(layout)
  _ = print_rows(hole, layout, summary.first_number)
  print_total(summary.total, layout)
  print_lengths(hole)
  var output = LongOutput()
  write_note_flags(hole, lines => output.write(lines))
  summary.has_flags or has_note_flags(hole)
}

fn print_headings(layout: Layout) {
  var line = List<u8>()
  for column, heading in headings {
    line.grow_to(layout.ends[column] - heading.size, ' ')
    line.extend(heading)
  }

  line.extend("  flag\n")
  Stdout.write(line)
}

// A proof can't follow what several threads print, so `pages` keeps a record for it, at no cost.
type PageWriter {
  output: LongOutput = LongOutput(),
  pages: ProofOnly<List<List<u8>>> = proof_only([]),
}

fn PageWriter.write(edit self, rows: [u8]) {
  claim io.printed() == rows
  claim if succeeds { @pages == old @pages + [rows] }

  @output.write(rows)
  @pages = proof_only(@pages + [rows])
}

fn print_rows(hole: Hole, layout: Layout, first_number: Int) -> PageWriter {
  // No row is lost, repeated or out of order.
  claim if succeeds {
    result.pages.flat_map(page => page)
      == plain_table.rows(hole.intervals(), first_number, layout.ends)
  }

  // One thread prints a page while another lays out the next. More gain little, and use megabytes.
  cores.at_most(2)
  done = cores.fold(
    List.filled_by(hole.page_count(), page => page),
    :in_order,
    PageWriter {},
    page => layout.rows(hole.page(page), first_number + page * page_size),
    (edit writer, take rows) => writer.write(rows),
  )

  prove done.pages.size == hole.page_count()
  proof pages_join(done.pages, hole.intervals(), first_number, layout.ends)
  done
}

spec fn Summary.covers(self, intervals: [Interval]) -> Bool {
  is_total(@total, intervals) and @has_flags == intervals.any(each => is_flagged(each))
}

// Apart from its number and its top, a row can be wider than the total only if it has a flag. Only
// then is it left out of the total, or can it have a percentage above 100.
fn summarize(hole: Hole) -> Summary {
  spec all = hole.intervals()
  claim result.covers(all)
  claim result.first_number == Int(plain_table.gets_row(all[0]))

  var summary = Summary { first_number: hole.first_number() }
  var rows = 0, deepest_top: Depth? = none
  for page in 0..hole.page_count() {
    invariant summary.covers(all[..min(page * page_size, all.size)])

    for index, interval in hole.page(page) {
      invariant summary.covers(all[..page * page_size + index])

      spec done = all[..page * page_size + index]
      prove all[..page * page_size + index + 1] == done + [interval]
      proof one_more_interval(summary, done, interval)
      if not interval.has_row() { continue }
      rows += 1
      deepest_top = interval.top
      if interval.drilled() is not none { add_to_total(edit summary.total, interval) }
      if interval.flag() is not none {
        summary.has_flags = true
        widen(edit summary.widths, cells_of(rows, interval))
      }
    }
  }

  if summary.total is some(total) {
    var widest = cells_of(rows, total)
    widest[top_column] = deepest_top?.units
    widen(edit summary.widths, widest)
  }

  summary
}

fn print_total(total: Interval?, layout: Layout) {
  claim io.printed()
    == if total is some(sum) { plain_table.row("total".bytes, sum, layout.ends) } else { [] }

  if total is some(sum) { Stdout.write(layout.total(sum)) }
}

fn print_lengths(hole: Hole) {
  claim io.printed() == plain_table.footer(
    hole.intervals(),
    hole.scanned,
    hole.settings.sound_above,
    hole.settings.max_speck,
  )

  lengths = hole.lengths()
  Stdout.write("\nSound rock is in pieces above {hole.settings.sound_above} mm.\n")
  if hole.settings.max_speck > 0 {
    Stdout.write("Dark specks of up to {hole.settings.max_speck} mm are read as rock.\n")
  }

  Stdout.write("Scanned {hole.scanned} mm = {lengths.rock} rock + {lengths.rubble} rubble")
  Stdout.write(" + {lengths.gaps} gaps + {lengths.markers} markers\n")
}

// The total is of the intervals whose depths are known, which follow one another without a break.
inline fn add_to_total(edit total: Interval?, next: Interval) {
  claim total is some(after) and is_added(after, old total, next)

  sum = total else Interval { top: next.top, bottom: none }
  total = Interval {
    top: sum.top,
    bottom: next.bottom,
    rock: sum.rock + next.rock,
    rubble: sum.rubble + next.rubble,
    gaps: sum.gaps + next.gaps,
    pieces: sum.pieces + next.pieces,
    sound: sum.sound + next.sound,
  }
}

inline fn cells_of(number: Int, interval: Interval) -> Cells {
  claim result[0] == number
  claim every column in 1..10 { result[column] == plain_table.numbers(interval)[column - 1] }

  drilled = interval.drilled()
  [
    number,
    interval.top?.units,
    interval.bottom?.units,
    drilled,
    interval.recovered(),
    drilled.map(whole => tenths_of_percent(interval.recovered(), whole)),
    interval.rubble,
    interval.pieces,
    interval.sound,
    drilled.map(whole => tenths_of_percent(interval.sound, whole)),
  ]
}

// Halves are rounded up.
fn tenths_of_percent(length: Size, whole: Int) -> Int {
  require whole > 0  // Depths increase.
  claim result == plain_table.share(length, whole)

  (1000 * length + whole / 2) / whole
}

fn widen(edit widths: [Size; 10], cells: Cells) {
  for column, cell in cells {
    units = cell else continue
    var count: Size = 1, rest = units
    while rest >= 10 { (count, rest) = (count + 1, rest / 10) }

    width = if places[column] == 0 { count } else { max(count, places[column] + 1) + 1 }
    widths[column] = max(widths[column], width)
  }
}

// A column is at least as wide as its heading.
fn Layout.new(widths: [Size; 10]) -> Layout {
  var ends = widths
  for column, heading in headings { ends[column] = max(ends[column], heading.size) }
  for column in 1..10 { ends[column] += ends[column - 1] + column_gap }
  Layout { ends }
}

fn Layout.rows(self, intervals: [Interval], first_number: Int) -> List<u8> {
  claim result == plain_table.rows(intervals, first_number, @ends)

  var lines = List<u8>()
  lines.reserve_exact(intervals.size * (@ends[9] + 1))
  for index, interval in intervals {
    if interval.has_row() { @add_row(edit lines, first_number + index, interval) }
  }

  lines
}

fn Layout.total(self, total: Interval) -> List<u8> {
  claim result == plain_table.row("total".bytes, total, @ends)

  var line = List<u8>()
  @add_row(edit line, 0, total)
  line[@ends[0] - "total".size..@ends[0]].copy_from("total")
  line
}

fn Layout.add_row(self, edit out: List<u8>, number: Int, interval: Interval) {
  claim out == old out + plain_table.row(digits(number), interval, @ends)
  claim digits(number).size <= @ends[0]

  start = out.size
  out.grow_by(@ends[9], ' ')
  edit line = out[start..]
  cells = cells_of(number, interval)
  put_cell(edit line[..@ends[0]], number, 0)
  for column in 1..10 {
    invariant @ends[column - 1] <= line.size and line.size == @ends[9]
    invariant line[..@ends[column - 1]]
      == right_aligned(digits(number), @ends[0]) + plain_table.cells(interval, @ends, column - 1)
    invariant every at in @ends[column - 1]..line.size { line[at] == ' ' }

    spec before = line
    edit field = line[@ends[column - 1] + column_gap..@ends[column]]
    put_cell(edit field, cells[column], places[column])
    prove line[..@ends[column]]
      == before[..@ends[column - 1]]
        + [' ', ' ']
        + line[@ends[column - 1] + column_gap..@ends[column]]
  }

  prove out
    == old out + right_aligned(digits(number), @ends[0]) + plain_table.cells(interval, @ends, 9)

  if interval.flag() is some(flag) {
    var words = ""
    add_interval_flag(edit words, flag)
    out.extend("  ")
    out.extend(words)
  }

  out.push('\n')
}

// Writes a cell backward, from its column's end. If the column were too narrow, this would panic
// and not write over the cell before.
inline fn put_cell(edit field: [u8], cell: Int?, decimals: Size) {
  spec text = plain_table.cell(cell, decimals)
  proved require every byte in field { byte == ' ' }
  claim text.size <= field.size and field == right_aligned(text, field.size)

  units = cell else {
    field[field.size - 1] = '?'
    return
  }

  var rest = u64(units), at: Size = field.size
  if decimals > 0 {
    for done in 0..decimals {
      invariant at <= field.size and with_point(rest, decimals - done) + field[at..] == text
      invariant every k in 0..at { field[k] == ' ' }

      put_digit(edit field, edit at, edit rest)
    }

    at -= 1
    field[at] = '.'
  }

  prove digits(rest) + field[at..] == text
  put_digit(edit field, edit at, edit rest)
  while rest > 0 {
    invariant at <= field.size and (if rest > 0 { digits(rest) } else { [] }) + field[at..] == text
    invariant every k in 0..at { field[k] == ' ' }

    put_digit(edit field, edit at, edit rest)
  }
}

inline fn put_digit(edit field: [u8], edit at: Size, edit rest: u64) {
  claim at == old at - 1 and rest == old rest / 10 and at < field.size
  claim field[..at] == (old field)[..at]
  claim field[at..] == digits(old rest % 10) + (old field)[at + 1..]

  at -= 1
  field[at] = '0' + u8(rest % 10)
  rest /= 10
}
