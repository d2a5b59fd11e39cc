// What an interval's rows in the list have to add up to. The program is proved to match this, which
// is never run.
import ./interval { Interval }
import ./piece_csv { Row }

pub spec fn length(row: Row) -> Int { row.end - row.start }

pub spec fn recovered(rows: [Row]) -> Int { rows.sum(row => length(row)) }

pub spec fn rubble(rows: [Row]) -> Int {
  rows.sum(row => if row.rock is none { length(row) } else { 0 })
}

pub spec fn sound(rows: [Row]) -> Int {
  rows.sum(row => if row.rock?.is_sound == true { length(row) } else { 0 })
}

pub spec fn rock_in(rows: [Row], piece: Int) -> Int {
  rows.sum(row => if row.rock?.piece == piece { length(row) } else { 0 })
}

// The rows show just the pieces from 1 to `count`.
pub spec fn has_pieces(rows: [Row], count: Int) -> Bool {
  opaque

  (every piece in 1..=count { rows.any(row => row.rock?.piece == piece) }) and every row in rows {
    if row.rock is some(rock) { 1 <= rock.piece <= count }
  }
}

// Each row gives all of its piece's rock, and is sound just if that's above the chosen length.
pub spec fn has_piece_lengths(rows: [Row], sound_above: Int) -> Bool {
  opaque

  every row in rows {
    if row.rock is some(rock) {
      rock.piece_length == rock_in(rows, rock.piece)
        and rock.is_sound == (rock.piece_length > sound_above)
    }
  }
}

// `above` is the interval's rock and rubble above the row.
pub spec fn has_depths(row: Row, interval: Interval, above: Int) -> Bool {
  opaque

  top = interval.top else return row.min_depth is none and row.max_depth is none
  least = top.units + above
  has_least = row.min_depth is some(depth) and depth == least
  bottom = interval.bottom else return has_least and row.max_depth is none
  lost = max(bottom.units - top.units - interval.rock - interval.rubble, 0)
  has_least and row.max_depth is some(most) and most == least + lost
}

pub spec fn are_placed(rows: [Row], number: Int, interval: Interval) -> Bool {
  opaque

  every index, row in rows {
    row.interval == number and has_depths(row, interval, recovered(rows[..index]))
  }
}

pub spec fn are_rows_of(rows: [Row], number: Int, interval: Interval, sound_above: Int) -> Bool {
  opaque

  recovered(rows) == interval.rock + interval.rubble
    and rubble(rows) == interval.rubble
    and sound(rows) == interval.sound
    and has_pieces(rows, interval.pieces)
    and has_piece_lengths(rows, sound_above)
    and are_placed(rows, number, interval)
}
