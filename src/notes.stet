// The geologist's notes, and the break that each is about. Notes are measured by hand, and a crack
// may be only a millimeter wide, so a note is allowed to miss by a little.
part proofs/notes

import ./core_log { Tray }
import ./plain_core { LoggedScan, logged }
import ./plain_scan
import ./scan { Scan, Thresholds, kind_at }
import ./settings { Settings }

pub type Cause = handling | natural

// A `handling` or `natural` line. Its cause is the lowest bit, so that a note takes only one word.
pub type Note { code: NoteCode }

pub Note is Ordered  // by position first

type NoteCode = Int where 0 <= it <= (1 << 57) + 1

pub fn Note.new(cause: Cause, position: Size) -> Note {
  claim result.cause() == cause and result.position() == position

  Note { code: 2 * position + Int(cause is :natural) }
}

pub fn Note.cause(self) -> Cause {
  if @code % 2 == 1 { :natural } else { :handling }
}

pub fn Note.position(self) -> Size { @code / 2 }

// Which kinds of note a break has.
pub data Noted { handling: Bool = false, natural: Bool = false }

pub fn Noted.of(cause: Cause) -> Noted {
  Noted { handling: cause is :handling, natural: cause is :natural }
}

pub fn Noted.plus(self, other: Noted) -> Noted {
  Noted { handling: @handling or other.handling, natural: @natural or other.natural }
}

pub fn Noted.has_both(self) -> Bool { @natural and @handling }

// A millimeter of a tray.
pub data Place { file: Text, position: Size }

// A tray's notes, each moved to the break that it's about. One is used for tray after tray, so that
// its list is made only once.
pub type PlacedNotes {
  pub readonly upper_end: Noted = Noted {},
  pub readonly lower_end: Noted = Noted {},
  pub readonly inside: List<Note> = [],  // on cracks, gaps and rubble, from the top down
}

pub fn PlacedNotes.new() -> PlacedNotes { PlacedNotes {} }

pub spec fn PlacedNotes.are_of(self, tray: LoggedScan, settings: Settings) -> Bool {
  are_on_breaks(@inside, tray, settings)
    and @upper_end == tray.noted(settings, 0)
    and @lower_end == tray.noted(settings, tray.scan.size / 2)
}

// Places this tray's notes, and adds those that have no break to `stray_notes`.
pub fn PlacedNotes.place(
  edit self,
  tray: Tray,
  scan: Scan,
  settings: Settings,
  edit stray_notes: List<Place>,
) {
  spec plain = logged(tray, scan)
  claim @are_of(plain, settings)
  claim stray_notes.map(note => note.position)
    == (old stray_notes).map(note => note.position) + plain.stray_notes(settings)

  breaks = nearest_breaks(scan, settings.thresholds, tray.notes, settings.note_tolerance)
  (@upper_end, @lower_end) = (Noted {}, Noted {})
  @inside.clear()
  for index, note in tray.notes {
    spec done = LoggedScan { ..plain, notes: tray.notes[..index] }

    invariant every each in @inside { is_in_break(plain, settings, each.position()) }
    invariant are_all_placed(@inside, done, settings, :handling)
    invariant are_all_placed(@inside, done, settings, :natural)

    cause = note.cause()
    match breaks[index] {
      some(at) => {
        if at == 0 { @upper_end = @upper_end.plus(Noted.of(cause)) }
        if at == scan.size / 2 { @lower_end = @lower_end.plus(Noted.of(cause)) }
        if is_broken(scan, at, settings.thresholds) { @inside.push(Note(cause, at)) }
      }
      none => stray_notes.push(Place { file: tray.file, position: note.position() })
    }
  }

  @inside.sort()
}

// Moves past the notes that come before `end`, and returns which kinds they were.
pub inline fn PlacedNotes.pass(self, end: Size, edit passed: Int) -> Noted {
  proved require are_in_order(@inside), 0 <= passed <= @inside.size
  proved require every index in 0..passed { @inside[index].position() < end }
  claim are_passed(@inside, passed, end) and result == causes(@inside, old passed, passed)

  var noted = Noted {}
  while @inside.get(passed) is some(note) and note.position() < end {
    noted = noted.plus(Noted.of(note.cause()))
    passed += 1
  }

  noted
}

// Returns each note's break: the millimeter of crack, gap or rubble, or the end of the tray, that's
// nearest to it and within the tolerance. A tie goes to the shallower one. Other notes don't change
// the answer, so adding a note can't take a break away from another.
fn nearest_breaks(
  scan: Scan,
  thresholds: Thresholds,
  notes: [Note],
  tolerance: Size,
) -> List<Size?> {
  claim result.size == notes.size and every index, found in result {
    is_break_for(found, scan, thresholds, notes[index].position(), tolerance)
  }

  // From the top down, no stretch of rock is searched more than twice, whatever the tolerance.
  var order = List.filled_by(notes.size, index => index)
  order.sort_by_int(index => notes[index].position())

  var breaks: List<Size?> = List.filled(notes.size, none), searched = Unbroken {}
  for done, index in order {
    invariant searched.is_in(scan, thresholds) and breaks.size == notes.size

    // Each answer is stored in its own note's place, so they end up in the log's order.
    invariant every earlier in order[..done] {
      is_break_for(breaks[earlier], scan, thresholds, notes[earlier].position(), tolerance)
    }

    breaks[index] =
      nearest_break(scan, thresholds, notes[index].position(), tolerance, edit searched)
  }

  breaks
}

// It's the one break that the note is about, and is none only if the note is stray.
spec fn is_break_for(
  found: Size?,
  scan: [u8],
  thresholds: Thresholds,
  note: Int,
  tolerance: Int,
) -> Bool {
  (found is none) == plain_scan.is_stray(scan, thresholds, tolerance, note)
    and (if found is some(at) {
      plain_scan.miss(scan, thresholds, note, at) <= tolerance
        and plain_scan.is_break(scan, thresholds, at)
    })
    and every at: Int {
      (found == at) == plain_scan.is_about(scan, thresholds, tolerance, note, at)
    }
}

// A part of a tray that has no crack, gap or rubble.
data Unbroken { start: Size = 0, end: Size = 0 }

spec fn Unbroken.is_in(self, scan: [u8], thresholds: Thresholds) -> Bool {
  @start <= @end <= scan.size / 2
    and every at in @start..@end { not plain_scan.is_broken(scan, thresholds, at) }
}

// Goes on from an earlier note's search, if that came as far as this note.
fn nearest_break(
  scan: Scan,
  thresholds: Thresholds,
  note: Size,
  tolerance: Size,
  edit searched: Unbroken,
) -> Size? {
  proved require searched.is_in(scan, thresholds)
  claim searched.is_in(scan, thresholds)
  claim is_break_for(result, scan, thresholds, note, tolerance)

  length = scan.size / 2
  here = min(note, length)
  if not searched.start <= here <= searched.end { searched = Unbroken { start: here, end: here } }

  // Each stops at a break's face, at the tray's end, or just beyond the tolerance.
  var start = searched.start, end = searched.end
  while start > 0 and note - start <= tolerance and not is_broken(scan, start - 1, thresholds) {
    start -= 1
  }

  while end < length and end - note <= tolerance and not is_broken(scan, end, thresholds) {
    end += 1
  }

  searched = Unbroken { start, end }
  (miss_above, miss_below) = (note - start, (end - note).abs())
  if min(miss_above, miss_below) > tolerance { return none }
  if miss_above <= miss_below { max(start - 1, 0) } else { end }
}

// Whether the scan itself shows a break here.
fn is_broken(scan: Scan, position: Size, thresholds: Thresholds) -> Bool {
  position < scan.size / 2 and kind_at(scan, position, thresholds) is :crack | :gap | :rubble
}
