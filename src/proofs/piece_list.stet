// Why an interval's rows add up to its numbers in the report.
part of piece_list

// After the first `end` segments, interval `index` has been counted this far.
spec fn has_counted(segments: [Segment], end: Int, index: Int, count: Count) -> Bool {
  opaque

  if not 0 <= end <= segments.size { return false }
  counts = counts_of(segments[..end], count.sound_above)
  counts.size == index + 1 and counts[index] == count
}

spec fn begins_interval(hole: Hole, segment: Int, index: Int) -> Bool {
  index >= hole.intervals().size or has_counted(hole.segments.all, segment, index, Count {
    sound_above: hole.settings.sound_above,
  })
}

spec fn has_listed(hole: Hole, listed: [List<Row>], first_number: Int, cursor: Cursor) -> Bool {
  cursor.interval == listed.size
    and listed.size <= hole.intervals().size
    and begins_interval(hole, cursor.segment, cursor.interval)
    and every index, rows in listed {
      plain_list.are_rows_of(
        rows,
        first_number + index,
        hole.intervals()[index],
        hole.settings.sound_above,
      )
    }
}

proof fn finished_counts_stay(segments: [Segment], end: Int, index: Int, count: Count) {
  require has_counted(segments, end, index, count),
    0 <= end < segments.size,
    segments[end].kind is :marker
  claim counts_of(segments, count.sound_above).size > index + 1
  claim counts_of(segments, count.sound_above).get(index) == count

  if end < segments.size - 1 {
    finished_counts_stay(segments[..segments.size - 1], end, index, count)
  }
}

spec fn is_interval_end(segments: [Segment], at: Int) -> Bool {
  segment = segments.get(at) else return true
  segment.kind is :marker
}

proof fn tally_is_the_reports(hole: Hole, end: Int, index: Int, tally: Tally) {
  require hole.settings.keeps_segments, tally.sound_above == hole.settings.sound_above
  require has_counted(hole.segments.all, end, index, tally.count()),
    is_interval_end(hole.segments.all, end)
  claim end < hole.segments.all.size or index + 1 == hole.intervals().size
  claim hole.intervals().get(index) is some(interval)
    and (interval.rock, interval.rubble) == (tally.rock, tally.rubble)
    and (interval.pieces, interval.sound) == (tally.pieces, tally.sound())

  if end < hole.segments.all.size {
    finished_counts_stay(hole.segments.all, end, index, tally.count())
  }

  segments_are_counted(hole.segments.all, hole.plain().spots, tally.sound_above)
  holes.intervals_are_plain(hole)
  tallies.tally_is_plain(tally, plain_core.by_interval(hole.plain().spots)[index])
}

// The length that the last piece will have, once the segments from `start` on have been counted.
spec fn final_length(count: Count, segments: [Segment], start: Int) -> Int {
  decreases segments.size - start

  if count.pieces == 0 or is_interval_end(segments, start) { return count.last_piece }
  next = count.with_segment(segments[start])
  if next.pieces > count.pieces {
    count.last_piece
  } else {
    final_length(next, segments, start + 1)
  }
}

// The rows so far add up to the count, given the `whole` length that its last piece will have.
spec fn add_up_to(rows: [Row], count: Count, whole: Int) -> Bool {
  opaque

  plain_list.recovered(rows) == count.rock + count.rubble
    and plain_list.rubble(rows) == count.rubble
    and plain_list.sound(rows)
      == count.sound_before_last + if whole > count.sound_above { count.last_piece } else { 0 }
}

spec fn show_pieces_of(rows: [Row], count: Count, whole: Int) -> Bool {
  opaque

  plain_list.has_pieces(rows, count.pieces)
    and rock_in(rows, count.pieces) == count.last_piece
    and every row in rows {
      if row.rock is some(rock) {
        rock.is_sound == (rock.piece_length > count.sound_above)
          and rock.piece_length
            == if rock.piece == count.pieces { whole } else { rock_in(rows, rock.piece) }
      }
    }
}

proof fn one_more_row(
  rows: [Row],
  row: Row,
  segment: Segment,
  before: Count,
  earlier_whole: Int,
  whole: Int,
) {
  spec after = before.with_segment(segment)

  require add_up_to(rows, before, earlier_whole), show_pieces_of(rows, before, earlier_whole)
  require plain_list.length(row) == segment.length, before.pieces >= 0
  require earlier_whole == if after.pieces > before.pieces { before.last_piece } else { whole }
  require if row.rock is some(rock) {
    segment.kind is :rock
      and rock.piece == after.pieces
      and rock.piece_length == whole
      and rock.is_sound == (whole > before.sound_above)
  } else {
    segment.kind is :rubble
  }

  claim add_up_to(rows + [row], after, whole)
  claim show_pieces_of(rows + [row], after, whole)

  prove rock_in(rows, before.pieces + 1) == 0
  prove every piece: Int {
    rock_in(rows + [row], piece)
      == rock_in(rows, piece) + if row.rock?.piece == piece { segment.length } else { 0 }
  }
}
