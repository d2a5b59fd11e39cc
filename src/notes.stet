// The geologist's notes, and the break that each is about. Notes are measured by hand, and a crack
// may be only a millimeter wide, so a note is allowed to miss by a little.
import ./plain_scan
import ./scan { Scan, Thresholds, kind_at }

pub type Cause = handling | natural

// A `handling` or `natural` line. Its cause is the lowest bit, so that a note takes only one word.
pub type Note { code: NoteCode }

pub Note is Ordered  // by position first

type NoteCode = Int where 0 <= it <= (1 << 57) + 1

pub fn Note.new(cause: Cause, position: Size) -> Note {
  claim result.cause() == cause and result.position() == position

  Note { code: 2 * position + Int(cause is :natural) }
}

pub fn Note.cause(self) -> Cause {
  if @code % 2 == 1 { :natural } else { :handling }
}

pub fn Note.position(self) -> Size { @code / 2 }

// Which kinds of note a break has.
pub data Noted { handling: Bool = false, natural: Bool = false }

pub fn Noted.of(cause: Cause) -> Noted {
  Noted { handling: cause is :handling, natural: cause is :natural }
}

pub fn Noted.plus(self, other: Noted) -> Noted {
  Noted { handling: @handling or other.handling, natural: @natural or other.natural }
}

pub fn Noted.has_both(self) -> Bool { @natural and @handling }

// Returns the millimeter of crack, gap or rubble, or the end of the tray, that's nearest to the
// note, and no further from it than the tolerance. A tie goes to the shallower one. Other notes
// play no part, so adding a note can't take a break away from another.
pub fn nearest_break(scan: Scan, thresholds: Thresholds, note: Size, tolerance: Size) -> Size? {
  claim if result is some(at) {
    plain_scan.miss(scan, thresholds, note, at) <= tolerance
      and plain_scan.is_break(scan, thresholds, at)
  }

  // It finds the one break that the note is about, and misses none.
  claim every at: Int {
    (result == at) == plain_scan.is_about(scan, thresholds, tolerance, note, at)
  }

  claim (result is none) == plain_scan.is_stray(scan, thresholds, tolerance, note)

  first = max(note - tolerance - 1, 0)
  var nearest: Size? = none, least_miss = tolerance + 1
  for at in first..=min(note + tolerance, scan.size / 2) {
    invariant least_miss
      == if nearest is some(best) {
        plain_scan.miss(scan, thresholds, note, best)
      } else {
        tolerance + 1
      }

    invariant if nearest is some(best) { best < at }
    invariant every other in first..at {
      if plain_scan.is_break(scan, thresholds, other) {
        plain_scan.miss(scan, thresholds, note, other)
          >= least_miss + Int(nearest is some(best) and other < best)
      }
    }

    if least_miss <= max(at - note, 0) { break }
    lower_face = at + Int(is_broken(scan, at, thresholds))
    miss = max(max(at - note, note - lower_face), 0)
    if (at == 0 or at == scan.size / 2 or lower_face > at) and miss < least_miss {
      (nearest, least_miss) = (at, miss)
    }
  }

  nearest
}

// Whether the scan itself shows a break here.
pub fn is_broken(scan: Scan, position: Size, thresholds: Thresholds) -> Bool {
  position < scan.size / 2 and kind_at(scan, position, thresholds) is :crack | :gap | :rubble
}
