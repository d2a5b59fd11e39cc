// Tallies a run of trays without knowing what lies above them, so that each core of the processor
// can work on its own part of a hole.
import ./core_log { Depth, Tray }
import ./notes
import ./scan { Scan, Span, Thresholds, find_spans }
import ./tally { Tally }

pub data Settings {
  sound_above: Size = 100,
  note_tolerance: Size = 5,
  thresholds: Thresholds = Thresholds {},
}

// A handling note with no break near it.
pub data StrayNote { file: Text, position: Size }

// A tray's scan and its log disagree. `found` has the millimeter at which each block begins.
pub data MarkerMismatch { logged: Size, found: List<Size> }

// The core that leads up to a marker block, from the block before or from the stretch's start.
pub data Section { tally: Tally, bottom: Depth }

pub type Stretch {
  pub readonly settings: Settings,
  pub readonly scanned: Size = 0,
  pub readonly stray_notes: List<StrayNote> = [],
  pub readonly markers: Size = 0,
  pub readonly sections: List<Section> = [],
  pub readonly rest: Tally,  // what follows the last marker block
}
  tested claim @scanned == @sections.sum(each => each.tally.length()) + @rest.length() + @markers

pub fn Stretch.new(settings: Settings) -> Stretch {
  claim result.scanned == 0

  Stretch { settings, rest: Tally(settings.sound_above) }
}

pub fn Stretch.add_tray(edit self, tray: Tray, scan: Scan) {
  tested claim if succeeds { @scanned == old @scanned + scan.size / 2 }

  spans = find_spans(scan, @settings.thresholds)
  found = marker_positions(spans)
  if found.size != tray.marker_depths.size {
    fail MarkerMismatch { logged: tray.marker_depths.size, found }
  }

  noted = @place_notes(tray, scan)
  var span_end = 0, markers_passed = 0, notes_passed = 0
  for span in spans {
    span_end += span.length
    while noted.get(notes_passed) is some(position) and position < span_end {
      @rest.add(:handling_note)
      notes_passed += 1
    }

    match span.kind {
      :rock => @rest.add(:rock(span.length))
      :rubble => @rest.add(:rubble(span.length))
      :gap | :crack => @rest.add(:gap(span.length))
      :marker => {
        @sections.push(Section { tally: @rest, bottom: tray.marker_depths[markers_passed] })
        markers_passed += 1
        @markers += span.length
        @rest = Tally(@settings.sound_above)
      }
    }
  }

  @rest.add(:tray_end)
  @scanned += scan.size / 2
}

// Returns a position inside each of the tray's noted breaks, in order, and records any stray notes.
fn Stretch.place_notes(edit self, tray: Tray, scan: Scan) -> List<Size> {
  var positions = List<Size>()
  for note in tray.handling_notes {
    match notes.nearest_break(scan, @settings.thresholds, note, @settings.note_tolerance) {
      some(position) => positions.push(position)
      none => @stray_notes.push(StrayNote { file: tray.file, position: note })
    }
  }

  positions.sort()
  positions
}

fn marker_positions(spans: [Span]) -> List<Size> {
  var positions = List<Size>(), position: Size = 0
  for span in spans {
    if span.kind is :marker { positions.push(position) }
    position += span.length
  }

  positions
}
