// Follows the core down a hole, tray by tray, and divides it into intervals at the marker blocks.
import ./core_log { Depth, Tray }
import ./interval { Interval }
import ./notes
import ./scan { Scan, Span, Thresholds, find_spans }
import ./tally { Tally }

pub data Settings {
  sound_above: Size = 100,
  note_tolerance: Size = 5,
  thresholds: Thresholds = Thresholds {},
}

// A handling note with no break near it.
pub data StrayNote { file: Text, position: Size }

// A tray's scan and its log disagree. `found` has the millimeter at which each block begins.
pub data MarkerMismatch { logged: Size, found: List<Size> }

// How much of each kind the trays hold, in millimeters.
pub data Lengths { rock: Size, rubble: Size, gaps: Size, markers: Size }

pub type Hole {
  pub readonly settings: Settings,
  pub readonly scanned: Size = 0,
  pub readonly stray_notes: List<StrayNote> = [],
  markers: Size = 0,
  finished: List<Interval> = [],
  top: Depth?,  // where the interval that's being tallied began
  tally: Tally,
}
  claim @scanned == accounted_for(@finished, @tally, @markers)

spec fn accounted_for(finished: [Interval], tally: Tally, markers: Int) -> Int {
  finished.sum(each => each.rock)
    + tally.rock
    + finished.sum(each => each.rubble)
    + tally.rubble
    + finished.sum(each => each.gaps)
    + tally.gaps
    + markers
}

pub fn Hole.new(start: Depth?, settings: Settings) -> Hole {
  claim result.scanned == 0

  Hole { settings, top: start, tally: Tally(settings.sound_above) }
}

pub fn Hole.add_tray(edit self, tray: Tray, scan: Scan) {
  claim if succeeds { @scanned == old @scanned + scan.size / 2 }

  spans = find_spans(scan, @settings.thresholds)
  found = marker_positions(spans)
  if found.size != tray.marker_depths.size {
    fail MarkerMismatch { logged: tray.marker_depths.size, found }
  }

  noted = @place_notes(tray, scan)
  var span_end = 0, markers_passed = 0, notes_passed = 0
  for index, span in spans {
    invariant accounted_for(@finished, @tally, @markers)
      == @scanned + spans[..index].sum(each => each.length)

    span_end += span.length
    while noted.get(notes_passed) is some(position) and position < span_end {
      @tally.add(:handling_note)
      notes_passed += 1
    }

    match span.kind {
      :rock => @tally.add(:rock(span.length))
      :rubble => @tally.add(:rubble(span.length))
      :gap | :crack => @tally.add(:gap(span.length))
      :marker => {
        depth = tray.marker_depths[markers_passed]
        markers_passed += 1
        @markers += span.length
        @finished.push(interval_of(@tally, @top, depth))
        @top = depth
        @tally = Tally(@settings.sound_above)
      }
    }
  }

  @tally.add(:tray_end)
  @scanned += scan.size / 2
}

// Returns a position inside each of the tray's noted breaks, in order, and records any stray notes.
fn Hole.place_notes(edit self, tray: Tray, scan: Scan) -> List<Size> {
  var positions = List<Size>()
  for note in tray.handling_notes {
    match notes.nearest_break(scan, @settings.thresholds, note, @settings.note_tolerance) {
      some(position) => positions.push(position)
      none => @stray_notes.push(StrayNote { file: tray.file, position: note })
    }
  }

  positions.sort()
  positions
}

fn marker_positions(spans: [Span]) -> List<Size> {
  var positions = List<Size>(), position: Size = 0
  for span in spans {
    if span.kind is :marker { positions.push(position) }
    position += span.length
  }

  positions
}

fn interval_of(tally: Tally, top: Depth?, bottom: Depth?) -> Interval {
  Interval {
    top,
    bottom,
    rock: tally.rock,
    rubble: tally.rubble,
    gaps: tally.gaps,
    pieces: tally.pieces,
    sound: tally.sound(),
  }
}

// Returns the intervals from the top down. The last is whatever follows the last marker block.
pub fn Hole.intervals(self) -> List<Interval> { @finished + [interval_of(@tally, @top, none)] }

pub fn Hole.lengths(self) -> Lengths {
  claim result.rock + result.rubble + result.gaps + result.markers == @scanned

  intervals = @intervals()
  Lengths {
    rock: intervals.sum(each => each.rock),
    rubble: intervals.sum(each => each.rubble),
    gaps: intervals.sum(each => each.gaps),
    markers: @markers,
  }
}
