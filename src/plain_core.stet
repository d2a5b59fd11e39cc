// What the report's numbers mean, a millimeter at a time. The program is proved to match this,
// which is never run.
part proofs/plain_core

import ./core_log { Depth, Tray }
import ./interval { Interval }
import ./notes { Cause, Note, Noted }
import ./plain_scan
import ./segment { SegmentKind }
import ./settings { Settings }

// One millimeter of core, or either end of a tray, `at` so far from the tray's start. Only a marker
// block's first millimeter has a depth. Rock has notes only at the end of a noted speck, and
// they're about a break of no length just below it.
pub spec data Spot { kind: SegmentKind, at: Int, noted: Noted = Noted {}, depth: Depth? = none }

// A tray's scan, and the log's `marker`, `handling` and `natural` lines for it.
pub spec data LoggedScan { scan: List<u8>, marker_depths: List<Depth>, notes: List<Note> }

pub spec fn logged(tray: Tray, scan: [u8]) -> LoggedScan {
  LoggedScan { scan, marker_depths: tray.marker_depths, notes: tray.notes }
}

// The same tray, with all of the other's notes in any order, and perhaps more of this cause.
pub spec fn LoggedScan.adds_notes_to(self, other: LoggedScan, cause: Cause) -> Bool {
  @scan == other.scan
    and @marker_depths == other.marker_depths
    and (every note in other.notes { @notes.has(note) })
    and every note in @notes { note.cause() == cause or other.notes.has(note) }
}

pub spec fn LoggedScan.is_noted(self, settings: Settings, cause: Cause, at: Int) -> Bool {
  any note in @notes {
    note.cause() == cause
      and plain_scan.is_about(
        @scan,
        settings.thresholds,
        settings.note_tolerance,
        note.position(),
        at,
      )
  }
}

pub spec fn LoggedScan.noted(self, settings: Settings, at: Int) -> Noted {
  Noted { handling: @is_noted(settings, :handling, at), natural: @is_noted(settings, :natural, at) }
}

// A speck is read as rock, whatever notes it has.
pub spec fn LoggedScan.is_rock(self, settings: Settings, at: Int) -> Bool {
  plain_scan.kind(@scan, settings.thresholds, at) is :rock
    or plain_scan.is_in_speck(@scan, settings.thresholds, settings.max_speck, at)
}

pub spec fn LoggedScan.ends_noted_speck(self, settings: Settings, cause: Cause, end: Int) -> Bool {
  opaque

  any start in 0..end {
    plain_scan.is_speck(@scan, settings.thresholds, settings.max_speck, start, end)
      and any at in start..end { @is_noted(settings, cause, at) }
  }
}

// The notes on the speck that ends here, if one does.
pub spec fn LoggedScan.speck_notes(self, settings: Settings, end: Int) -> Noted {
  Noted {
    handling: @ends_noted_speck(settings, :handling, end),
    natural: @ends_noted_speck(settings, :natural, end),
  }
}

pub spec fn LoggedScan.spot(self, settings: Settings, at: Int) -> Spot {
  if @is_rock(settings, at) {
    return Spot { kind: :rock, at, noted: @speck_notes(settings, at + 1) }
  }

  thresholds = settings.thresholds
  kind: SegmentKind = match plain_scan.kind(@scan, thresholds, at) {
    :rubble => :rubble
    :marker => :marker
    else => :gap
  }

  noted = @noted(settings, at)
  if not plain_scan.begins_block(@scan, thresholds, at) { return Spot { kind, at, noted } }
  Spot { kind, at, noted, depth: @marker_depths.get(plain_scan.block_count(@scan, thresholds, at)) }
}

pub spec fn LoggedScan.millimeters(self, settings: Settings) -> [Spot] {
  opaque

  claim result.size == @scan.size / 2
  claim every at, spot in result { spot == @spot(settings, at) }

  range_list(0, @scan.size / 2).map(at => @spot(settings, at))
}

pub spec fn LoggedScan.end(self, settings: Settings, at: Int) -> Spot {
  Spot { kind: :tray_end, at, noted: @noted(settings, at) }
}

// A tray's millimeters, between its two ends.
pub spec fn LoggedScan.spots(self, settings: Settings) -> [Spot] {
  [@end(settings, 0)] + @millimeters(settings) + [@end(settings, @scan.size / 2)]
}

// Lays the trays end to end.
pub spec fn laid_out(trays: [LoggedScan], settings: Settings) -> [Spot] {
  trays.flat_map(tray => tray.spots(settings))
}

// Where each note is that has no break near it, in the log's order.
pub spec fn LoggedScan.stray_notes(self, settings: Settings) -> [Size] {
  @notes
    .map(note => note.position())
    .filter(note => plain_scan.is_stray(@scan, settings.thresholds, settings.note_tolerance, note))
}

// The depths on the marker blocks, from the top down.
pub spec fn depths(spots: [Spot]) -> [Depth] {
  last = spots.last() else return []
  earlier = depths(spots[..spots.size - 1])
  if last.depth is some(depth) { earlier + [depth] } else { earlier }
}

// Each interval's core. A marker block ends one and begins the next.
pub spec fn by_interval(spots: [Spot]) -> [List<Spot>] {
  claim result.size == depths(spots).size + 1

  last = spots.last() else return [[]]
  earlier = by_interval(spots[..spots.size - 1])
  if last.depth is not none { return earlier + [[]] }
  earlier[..earlier.size - 1] + [earlier[earlier.size - 1] + [last]]
}

pub spec fn length_of(core: [Spot], kind: SegmentKind) -> Int {
  core.count(spot => spot.kind == kind)
}

// All that follows the last rock, and any notes on a speck at its end.
pub spec fn last_break(core: [Spot]) -> [Spot] {
  last = core.last() else return []
  if last.kind is not :rock { return last_break(core[..core.size - 1]) + [last] }
  if last.noted == Noted {} { [] } else { [last] }
}

pub spec fn notes_on(spots: [Spot]) -> Noted {
  Noted {
    handling: spots.any(spot => spot.noted.handling),
    natural: spots.any(spot => spot.noted.natural),
  }
}

// Whether two millimeters of rock are of one piece, given what lies between them.
pub spec fn is_one_piece(between: [Spot]) -> Bool {
  if notes_on(between).natural { return false }
  between.is_empty()
    or notes_on(between).handling
    or (length_of(between, :tray_end) > 0 and length_of(between, :rubble) == 0)
}

// Whether the core ends in a break that has rock above it, and both kinds of note.
pub spec fn notes_disagree(core: [Spot]) -> Bool {
  opaque

  noted = notes_on(last_break(core))
  length_of(core, :rock) > 0 and noted.handling and noted.natural
}

// Where in its tray the rock below each such break begins, from the top down.
pub spec fn disagreements(spots: [Spot]) -> [Int] {
  last = spots.last() else return []
  above = spots[..spots.size - 1]
  is_below_one = last.kind is :rock and notes_disagree(by_interval(above)[depths(above).size])
  if is_below_one { disagreements(above) + [last.at] } else { disagreements(above) }
}

// The length of each piece, from the top down.
pub spec fn pieces(core: [Spot]) -> [Int] {
  // Each millimeter of rock is in one piece, and nothing else is.
  claim result.sum() == length_of(core, :rock)
  claim every piece in result { piece > 0 }

  last = core.last() else return []
  above = core[..core.size - 1]
  earlier = pieces(above)
  if last.kind is not :rock { return earlier }

  if earlier.last() is some(piece) and is_one_piece(last_break(above)) {
    earlier[..earlier.size - 1] + [piece + 1]
  } else {
    earlier + [1]
  }
}

pub spec fn sound_length(core: [Spot], sound_above: Int) -> Int {
  // Only rock is sound.
  claim result <= length_of(core, :rock)

  pieces(core).sum(piece => if piece > sound_above { piece } else { 0 })
}

pub spec data PlainHole { start: Depth?, spots: List<Spot>, sound_above: Int }

pub spec fn PlainHole.top(self, index: Int) -> Depth? {
  if index == 0 { @start } else { depths(@spots).get(index - 1) }
}

// Whether that's the right interval for this place, counting from the top.
pub spec fn PlainHole.has_interval(self, index: Int, interval: Interval) -> Bool {
  core = by_interval(@spots).get(index) else return false
  interval.top == @top(index)
    and interval.bottom == depths(@spots).get(index)
    and interval.rock == length_of(core, :rock)
    and interval.rubble == length_of(core, :rubble)
    and interval.gaps == length_of(core, :gap)
    and interval.pieces == pieces(core).size
    and interval.sound == sound_length(core, @sound_above)
}

// Nothing but a speck is newly read as rock, and all else is read as it is with no specks.
pub proof fn only_specks_become_rock(tray: LoggedScan, settings: Settings, at: Size) {
  spec (scan, thresholds) = (tray.scan, settings.thresholds)
  spec (spot, plain) =
    (tray.spot(settings, at), tray.spot(Settings { ..settings, max_speck: 0 }, at))
  claim (plain.kind is :rock) == (plain_scan.kind(scan, thresholds, at) is :rock)
  claim if plain.kind is :rock { plain.noted == Noted {} }
  claim if plain_scan.is_in_speck(scan, thresholds, settings.max_speck, at) {
    spot.kind is :rock and plain_scan.kind(scan, thresholds, at) is :crack
  } else {
    spot == plain
  }
}

// The rock below a speck is of the same piece as the rock above it, whatever lies `above` that,
// unless the speck has a natural note. Then it begins the next piece.
pub proof fn only_natural_notes_part_specks(
  above: [Spot],
  tray: LoggedScan,
  settings: Settings,
  start: Int,
  end: Int,
) {
  spec spots = tray.millimeters(settings)

  require plain_scan.is_speck(tray.scan, settings.thresholds, settings.max_speck, start, end)

  claim pieces(above + spots[..end + 1]).size
    == pieces(above + spots[..start]).size
      + Int(any at in start..end { tray.is_noted(settings, :natural, at) })

  prove every other in 0..end {
    if plain_scan.is_speck(tray.scan, settings.thresholds, settings.max_speck, other, end) {
      other == start
    }
  }

  unbroken_rock(above, spots, start, end)
  one_more_rock(above, spots, end)
}
