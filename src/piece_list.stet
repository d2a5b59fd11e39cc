// Lists each run of rock or rubble in a hole, with the piece that it's part of. It rejoins pieces
// by a Tally, as the report does.
part proofs/piece_list

import system { Stdout }
import unix { Stderr }
import ./flags
import ./hole as holes { Hole }
import ./interval { Interval }
import ./interval_list { page_size }
import ./long_output { LongOutput }
import ./piece_csv { BreakAbove, BreakKind, CsvWriter, Rock, Row }
import ./plain_core
import ./plain_list { rock_in }
import ./plain_table { is_flagged }
import ./segment { Segment, counts_of, segments_are_counted }
import ./segment_list { SegmentList }
import ./tally as tallies { Count, Tally }

// Prints the list, and returns whether the hole has any flags.
pub fn print(hole: Hole) -> Bool {
  require hole.settings.keeps_segments
  claim if succeeds { result == flags.has_any_flag(hole) }

  // It fails only if output was lost, and nothing is written unchecked.
  claim fails == (LongOutput.write failed _)
  claim never uses Stdout except [LongOutput.write]

  // It lists this hole once.
  claim add_rows.calls.size == 1
  claim before add_rows(listed, _) { identical(listed, hole) }

  var writer = CsvWriter(hole.files)
  has_flags = {
    listed = add_rows(hole, edit writer)
    writer.flush()
    listed.has_flags
  } catch lost {
    print_note_flags(hole)
    fail lost
  }

  print_note_flags(hole)
  has_flags or flags.has_note_flags(hole)
}

// If this fails there's nowhere to say so, and the exit code shows the flags anyway.
fn print_note_flags(hole: Hole) {
  flags.write_note_flags(hole, lines => { _ = Stderr.write(lines) })
}

// How far the list has come: how many of each it has passed, and how far along the tray it is.
data Cursor { interval: Size = 0, segment: Size = 0, tray_ends: Size = 0, position: Size = 0 }

fn Cursor.pass(edit self, segment: Segment) {
  @segment += 1
  if segment.kind is :tray_end {
    (@tray_ends, @position) = (@tray_ends + 1, 0)
  } else {
    @position += segment.length
  }
}

// `rows` has those of each interval in turn.
data Listed { has_flags: Bool, rows: ProofOnly<List<List<Row>>> }

fn add_rows(hole: Hole, edit writer: CsvWriter) -> Listed {
  spec all = hole.intervals()
  spec sound_above = hole.settings.sound_above
  proved require hole.settings.keeps_segments
  claim if succeeds { result.has_flags == all.any(each => is_flagged(each)) }

  // The list and the report agree about every interval, and the list has no other rows.
  claim if succeeds {
    writer.rows == old writer.rows + result.rows.flat_map(rows => rows)
  }

  claim if succeeds {
    result.rows.size == all.size and every index, rows in result.rows {
      plain_list.are_rows_of(
        rows,
        Int(plain_table.gets_row(all[0])) + index,
        all[index],
        sound_above,
      )
    }
  }

  first_number = hole.first_number()
  var cursor = Cursor {}, has_flags = false
  spec var listed = List<List<Row>>()
  for page in 0..hole.page_count() {
    invariant listed.size == min(page * page_size, all.size)
    invariant has_flags == all[..listed.size].any(each => is_flagged(each))
    invariant writer.rows == old writer.rows + listed.flat_map(rows => rows)
    invariant has_listed(hole, listed, first_number, cursor)

    for index, interval in hole.page(page) {
      invariant listed.size == page * page_size + index
      invariant has_flags == all[..listed.size].any(each => is_flagged(each))
      invariant writer.rows == old writer.rows + listed.flat_map(rows => rows)
      invariant has_listed(hole, listed, first_number, cursor)

      rows = add_interval(hole, first_number + cursor.interval, interval, edit cursor, edit writer)
      spec listed = listed + [rows]
      has_flags |= interval.flag() is not none
    }
  }

  Listed { has_flags, rows: proof_only(listed) }
}

// Moves the cursor from the interval's top to just past its marker block.
fn add_interval(
  hole: Hole,
  number: Int,
  interval: Interval,
  edit cursor: Cursor,
  edit writer: CsvWriter,
) -> ProofOnly<List<Row>> {
  proved require hole.settings.keeps_segments, hole.intervals().get(cursor.interval) == interval
  proved require begins_interval(hole, cursor.segment, cursor.interval)
  claim if succeeds {
    cursor.interval == old cursor.interval + 1
      and begins_interval(hole, cursor.segment, cursor.interval)
  }

  claim if succeeds { writer.rows == old writer.rows + result }
  claim if succeeds {
    plain_list.are_rows_of(result, number, interval, hole.settings.sound_above)
  }

  var tally = Tally(hole.settings.sound_above), piece_length: Size = 0, break_length: Size = 0
  spec var rows = List<Row>()
  while cursor.segment < hole.segments.count() {
    // This ties the list's tally to the report's.
    invariant has_counted(hole.segments.all, cursor.segment, cursor.interval, tally.count())
    invariant piece_length == final_length(tally.count(), hole.segments.all, cursor.segment)
    invariant writer.rows == old writer.rows + rows
      and plain_list.are_placed(rows, number, interval)
    invariant add_up_to(rows, tally.count(), piece_length)
    invariant show_pieces_of(rows, tally.count(), piece_length)

    (start, segment) = (cursor.position, hole.segments.get(cursor.segment))
    if segment.kind is :marker { break }

    spec earlier_length = piece_length
    above = tally
    tally.add(segment)
    cursor.pass(segment)
    var rock: Rock? = none
    if segment.kind is :rock {
      if tally.pieces > above.pieces {
        piece_length = whole_piece(tally, hole.segments, cursor.segment)
      }

      rock = Rock {
        piece: tally.pieces,
        piece_length,
        is_sound: piece_length > tally.sound_above,
        break_above: break_kind(above).map(kind => BreakAbove { kind, length: break_length }),
      }
    }

    break_length = if segment.kind is :rock { 0 } else { break_length + segment.length }
    if segment.kind is not :rock | :rubble { continue }

    (min_depth, max_depth) = depth_range(interval, above.rock + above.rubble)
    row = Row {
      interval: number,
      tray: cursor.tray_ends / 2,
      start,
      end: cursor.position,
      min_depth,
      max_depth,
      rock,
      flag: interval.flag(),
    }

    writer.add(row)
    proof one_more_row(rows, row, segment, above.count(), earlier_length, piece_length)
    spec rows = rows + [row]
  }

  proof tally_is_the_reports(hole, cursor.segment, cursor.interval, tally)
  if cursor.segment < hole.segments.count() { cursor.pass(hole.segments.get(cursor.segment)) }

  cursor.interval += 1
  proof_only(rows)
}

// The length that a tally's last piece will have, once the segments from `start` on have been
// added.
fn whole_piece(tally: Tally, segments: SegmentList, start: Size) -> Size {
  require tally.pieces > 0
  claim result == final_length(tally.count(), segments.all, start)

  var ahead = tally
  for index in start..segments.count() {
    invariant final_length(ahead.count(), segments.all, index)
      == final_length(tally.count(), segments.all, start)

    segment = segments.get(index)
    if segment.kind is :marker or (segment.kind is :rock and not ahead.rejoins_next()) { break }
    ahead.add(segment)
  }

  ahead.last_piece
}

// What to call the break between a tally's last rock and the next.
fn break_kind(above: Tally) -> BreakKind? {
  if above.pieces == 0 { return none }
  if above.last_notes().natural { return :natural }
  if above.last_notes().handling { return :handling }
  if above.rejoins_next() { :tray_end } else { :fracture }
}

// The least and the greatest depth of what has `above` millimeters of the interval's core above it.
fn depth_range(interval: Interval, above: Size) -> (u64?, u64?) {
  top = interval.top else return (none, none)
  least = u64(top.units) + u64(above)
  drilled = interval.drilled() else return (least, none)
  (least, least + u64(max(drilled - interval.recovered(), 0)))
}
