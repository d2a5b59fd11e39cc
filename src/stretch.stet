// Tallies a run of trays without knowing what lies above them, so that each core of the processor
// can work on its own part of a hole.
import ./core_log { Depth, Tray }
import ./notes
import ./scan { Scan, Spans, Thresholds, kind_at }
import ./tally { Tally }

pub data Settings {
  sound_above: Size = 100,
  note_tolerance: Size = 5,
  thresholds: Thresholds = Thresholds {},
}

// A handling note with no break near it.
pub data StrayNote { file: Text, position: Size }

// A tray's scan and its log disagree. `found` has the millimeter at which each block begins.
pub data MarkerMismatch { logged: Size, found: List<Size> }

// The core that leads up to a marker block, from the block before or from the stretch's start.
pub data Section { tally: Tally, bottom: Depth }

pub type Stretch {
  pub readonly settings: Settings,
  pub readonly scanned: Size = 0,
  pub readonly stray_notes: List<StrayNote> = [],
  pub readonly markers: Size = 0,
  pub readonly sections: List<Section> = [],
  pub readonly rest: Tally,  // what follows the last marker block
  spans: Spans = Spans(),    // of the latest tray
  noted: List<Size> = [],    // a position inside each of its noted breaks, in order
}
  claim @scanned == @sections.sum(each => each.tally.length()) + @rest.length() + @markers

pub fn Stretch.new(settings: Settings) -> Stretch {
  claim result.scanned == 0

  Stretch { settings, rest: Tally(settings.sound_above) }
}

pub fn Stretch.add_tray(edit self, tray: Tray, scan: Scan) {
  claim if succeeds { @scanned == old @scanned + scan.size / 2 }

  thresholds = @settings.thresholds
  @spans.find(scan, thresholds)
  if @spans.marker_blocks != tray.marker_depths.size {
    fail MarkerMismatch { logged: tray.marker_depths.size, found: @marker_positions(scan) }
  }

  @place_notes(tray, scan)
  var tally = @rest, markers_passed = 0, notes_passed = 0
  for index in 0..@spans.count {
    invariant @sections.sum(each => each.tally.length()) + tally.length() + @markers
      == @scanned + @spans.start(index)

    (start, end) = (@spans.start(index), @spans.start(index + 1))
    length = end - start
    kind = kind_at(scan, start, thresholds)
    if kind is :rock {
      tally.add(:rock(length))
    } else if kind is :marker {
      @sections.push(Section { tally, bottom: tray.marker_depths[markers_passed] })
      markers_passed += 1
      @markers += length
      tally = Tally(@settings.sound_above)
    } else {
      spec before = tally.length()
      while @noted.get(notes_passed) is some(position) and position < end {
        invariant tally.length() == before

        tally.add(:handling_note)
        notes_passed += 1
      }

      // One of these adds nothing, which is quicker than a branch that can't be predicted.
      rubble = length * Int(kind is :rubble)
      tally.add(:rubble(rubble))
      tally.add(:gap(length - rubble))
    }
  }

  tally.add(:tray_end)
  @rest = tally
  @scanned += scan.size / 2
}

pub fn Stretch.into_stray_notes(take self) -> List<StrayNote> { @stray_notes }

// Finds the tray's noted breaks, and records any stray notes.
fn Stretch.place_notes(edit self, tray: Tray, scan: Scan) {
  @noted.clear()
  for note in tray.handling_notes {
    match notes.nearest_break(scan, @settings.thresholds, note, @settings.note_tolerance) {
      some(position) => @noted.push(position)
      none => @stray_notes.push(StrayNote { file: tray.file, position: note })
    }
  }

  @noted.sort()
}

fn Stretch.marker_positions(self, scan: Scan) -> List<Size> {
  starts = List.filled_by(@spans.count, index => @spans.start(index))
  starts.filter(start => kind_at(scan, start, @settings.thresholds) is :marker)
}
