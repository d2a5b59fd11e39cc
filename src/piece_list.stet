// Lists each run of rock or rubble in a hole, with the piece that it's part of. It rejoins pieces
// by a Tally, as the report does.
import unix { Stderr }
import ./hole { Hole }
import ./interval { Interval }
import ./interval_list { page_size }
import ./piece_csv { BreakAbove, BreakKind, Printer, Rock, Row }
import ./plain_table { is_flagged }
import ./report
import ./run_list { Run, RunList }
import ./tally { Tally }

// Prints the list, and returns whether the hole has any flags.
pub fn print(hole: Hole) -> Bool {
  require hole.settings.keeps_runs
  claim result == report.has_any_flag(hole)

  var printer = Printer(hole.files)
  has_flags = add_rows(hole, edit printer)
  printer.flush()

  // If this fails there's nowhere to say so, and the exit code shows the flags anyway.
  report.write_note_flags(hole, lines => { _ = Stderr.write(lines) })
  has_flags or report.has_note_flags(hole)
}

// How far the list has come: the next run, and where in the trays it begins.
data Cursor { run: Size = 0, tray_ends: Size = 0, position: Size = 0 }

fn Cursor.pass(edit self, run: Run) {
  @run += 1
  if run.what is :tray_end {
    (@tray_ends, @position) = (@tray_ends + 1, 0)
  } else {
    @position += run.length
  }
}

// Returns whether any interval has a flag.
fn add_rows(hole: Hole, edit printer: Printer) -> Bool {
  spec all = hole.intervals()
  claim result == all.any(each => is_flagged(each))

  first_number = report.number_of_first(hole)
  var cursor = Cursor {}, has_flags = false
  for page in 0..hole.page_count() {
    invariant has_flags == all[..min(page * page_size, all.size)].any(each => is_flagged(each))

    for index, interval in hole.page(page) {
      invariant has_flags == all[..page * page_size + index].any(each => is_flagged(each))

      add_interval(
        hole,
        first_number + page * page_size + index,
        interval,
        edit cursor,
        edit printer,
      )
      has_flags |= interval.flag() is not none
    }
  }

  has_flags
}

// Moves the cursor from the interval's top to just past its marker block.
fn add_interval(
  hole: Hole,
  number: Int,
  interval: Interval,
  edit cursor: Cursor,
  edit printer: Printer,
) {
  var tally = Tally(hole.settings.sound_above), piece_length: Size = 0, break_length: Size = 0
  while cursor.run < hole.runs.count() {
    (at, run) = (cursor, hole.runs.get(cursor.run))
    cursor.pass(run)
    if run.what is :marker { return }

    above = tally
    tally.add_run(run)
    var rock: Rock? = none
    if run.what is :rock {
      if tally.pieces > above.pieces { piece_length = whole_piece(tally, hole.runs, cursor.run) }
      rock = Rock {
        piece: tally.pieces,
        piece_length,
        is_sound: piece_length > tally.sound_above,
        break_above: break_kind(above).map(kind => BreakAbove { kind, length: break_length }),
      }
    }

    break_length = if run.what is :rock { 0 } else { break_length + run.length }
    if run.what is not :rock | :rubble { continue }

    (min_depth, max_depth) = depth_range(interval, above.rock + above.rubble)
    printer.add(Row {
      interval: number,
      tray: at.tray_ends / 2,
      start: at.position,
      end: cursor.position,
      min_depth,
      max_depth,
      rock,
      flag: interval.flag(),
    })
  }
}

// The length that a tally's last piece will have, once the runs from `start` on have been added.
fn whole_piece(tally: Tally, runs: RunList, start: Size) -> Size {
  var ahead = tally
  for index in start..runs.count() {
    run = runs.get(index)
    if run.what is :marker or (run.what is :rock and not ahead.rejoins_next()) { break }
    ahead.add_run(run)
  }

  ahead.last_piece
}

// What to call the break between a tally's last rock and the next.
fn break_kind(above: Tally) -> BreakKind? {
  if above.pieces == 0 { return none }
  if above.last_notes().natural { return :natural }
  if above.last_notes().handling { return :handling }
  if above.rejoins_next() { :tray_end } else { :fracture }
}

// The least and the greatest depth of what has `above` millimeters of the interval's core above it.
fn depth_range(interval: Interval, above: Size) -> (u64?, u64?) {
  top = interval.top else return (none, none)
  least = u64(top.units) + u64(above)
  drilled = interval.drilled() else return (least, none)
  (least, least + u64(max(drilled - interval.recovered(), 0)))
}
