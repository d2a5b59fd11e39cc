// Tallies a stretch of trays without knowing what lies above them, so that each thread can work on
// its own part of a hole.
part proofs/disagreements, proofs/specks, proofs/stretch

import ./core_log { Tray }
import ./ledger { Ledger, first_rock_in }
import ./notes {
  Cause, Note, Noted, Place, PlacedNotes, are_all_placed, are_on_breaks, are_passed, causes,
}
import ./plain_core {
  LoggedScan, Spot, by_interval, depths, joined_intervals, laid_out, last_interval, logged,
  notes_on,
}
import ./plain_scan
import ./scan { Kind, Scan, Spans, Thresholds, bounds_are_spans, is_span, kind_at }
import ./segment { Segment, SegmentKind, is_segment_of }
import ./settings { Settings }
import ./tally as tallies { Tally, ends_in_rock }

// A tray's scan and its log disagree. `found` has the millimeter at which each block begins.
pub data MarkerMismatch { logged: Size, found: List<Size> }

pub type Stretch {
  pub readonly settings: Settings,
  pub readonly scanned: Size = 0,
  pub readonly ledger: Ledger,
  pub readonly stray_notes: List<Place> = [],
  pub readonly files: Text = "",  // if segments are kept, their trays' names, each ending in LF
  spans: Spans = Spans(),  // of the latest tray
  placed: PlacedNotes = PlacedNotes(),  // its notes
  pub readonly trays: ProofOnly<List<LoggedScan>> = proof_only([]),  // all that were added
}
  claim @ledger.spots == laid_out(@trays, @settings) and @ledger.goes_by(@settings)
  claim @scanned == @trays.sum(tray => tray.scan.size / 2)
  claim @scanned == @ledger.length()
  claim @stray_notes.map(note => note.position)
    == @trays.flat_map(tray => tray.stray_notes(@settings))

pub fn Stretch.new(settings: Settings) -> Stretch {
  claim result.trays.is_empty() and result.settings == settings

  Stretch { settings, ledger: Ledger(settings) }
}

pub fn Stretch.add_tray(edit self, tray: Tray, scan: Scan) {
  claim if succeeds { @trays == old @trays + [logged(tray, scan)] }
  claim @settings == old @settings

  // Each block gets its own depth from the log, or else the tray is refused.
  claim fails
    == (plain_scan.block_count(scan, @settings.thresholds, scan.size / 2)
      != tray.marker_depths.size)

  thresholds = @settings.thresholds
  @spans.find(scan, thresholds)
  if @spans.marker_blocks != tray.marker_depths.size {
    fail MarkerMismatch { logged: tray.marker_depths.size, found: @marker_positions(scan) }
  }

  @placed.place(tray, scan, @settings, edit @stray_notes)
  proof spans_without_specks(@spans, logged(tray, scan), @settings)
  if @settings.max_speck > 0 {
    absorb_specks(edit @spans, proof_only(logged(tray, scan)), scan, @settings, @placed)
  }

  add_segments(edit @ledger, tray, scan, @settings, @spans, @placed)
  if @settings.keeps_segments { @files.add("{tray.file}\n") }
  @scanned += scan.size / 2
  @trays = proof_only(@trays + [logged(tray, scan)])
}

// Makes each speck part of the span of rock above it. That span goes on through the rock below,
// unless the speck has a note. So a note adds a break, but never changes how much rock there is.
fn absorb_specks(
  edit spans: Spans,
  tray: ProofOnly<LoggedScan>,
  scan: Scan,
  settings: Settings,
  placed: PlacedNotes,
) {
  proved require tray.scan == scan, spans.are_of(scan, settings.thresholds)
  proved require placed.are_of(tray, settings)
  claim are_merged(spans, tray, settings)

  spec found = spans.bounds()
  proof bounds_are_spans(spans, scan, settings.thresholds)
  prove found.size == spans.count + 1 and found[0] == 0 and found[spans.count] == scan.size / 2
  prove every index in 1..found.size {
    is_found(scan, settings.thresholds, found[index - 1], found[index])
  }

  var kept: Size = 0, notes_passed = 0, goes_on = false
  for index in 0..spans.count {
    invariant spans.count == found.size - 1 and spans.bounds().size == found.size
    invariant kept <= index and (kept == 0) == (index == 0) and spans.bounds()[0] == 0
    invariant every at in index..found.size { spans.bounds()[at] == found[at] }
    invariant are_passed(placed.inside, notes_passed, found[index])
    invariant are_merged_spans(spans.bounds()[..kept], tray, settings)
    invariant kept == 0
      or begins_merged_span(tray, settings, spans.bounds()[kept - 1], found[index])
    invariant goes_on == goes_on_at(tray, settings, found[index])

    (start, end) = (spans.start(index), spans.start(index + 1))
    prove start == found[index] and end == found[index + 1]
    prove is_found(scan, settings.thresholds, start, end)
    spec first_note = notes_passed
    has_note = placed.pass(end, edit notes_passed) != Noted {}
    if is_speck(scan, settings, start, end) {
      proof passed_notes(placed.inside, first_note, notes_passed, start, end)
      proof notes_in_speck(tray, settings, placed.inside, :handling, start, end)
      proof notes_in_speck(tray, settings, placed.inside, :natural, start, end)
      proof speck_joins_span(tray, settings, spans.bounds()[kept - 1], start, end)
      goes_on = not has_note
    } else if goes_on {
      proof rock_joins_span(tray, settings, spans.bounds()[kept - 1], start, end)
      goes_on = false
    } else {
      proof span_stays_apart(tray, settings, start, end)
      spans.set_start(kept, start)
      kept += 1
    }
  }

  spans.keep_first(kept)
}

// Whether the span from `start` to `end` is a speck.
inline fn is_speck(scan: Scan, settings: Settings, start: Size, end: Size) -> Bool {
  proved require is_span(scan, settings.thresholds, start, end)
  claim result == plain_scan.is_speck(scan, settings.thresholds, settings.max_speck, start, end)

  end - start <= settings.max_speck
    and start > 0
    and end < scan.size / 2
    and kind_at(scan, start, settings.thresholds) is :crack
    and kind_at(scan, start - 1, settings.thresholds) is :rock
    and kind_at(scan, end, settings.thresholds) is :rock
}

fn add_segments(
  edit ledger: Ledger,
  tray: Tray,
  scan: Scan,
  settings: Settings,
  spans: Spans,
  placed: PlacedNotes,
) {
  spec plain = logged(tray, scan)
  proved require has_each_depth(plain, settings), are_merged(spans, plain, settings)
  proved require placed.are_of(plain, settings), ledger.goes_by(settings)
  claim ledger.spots == old ledger.spots + plain.spots(settings) and ledger.goes_by(settings)
  claim ledger.length() == (old ledger).length() + scan.size / 2

  upper_end = Segment { kind: :tray_end, noted: placed.upper_end }
  ledger.add_break(upper_end, proof_only([plain.end(settings, 0)]))
  spec (above, millimeters) = (ledger.spots, plain.millimeters(settings))
  var blocks_passed = 0, notes_passed = 0, start: Size = 0
  for index, end in spans.ends() {
    invariant start == spans.bounds()[index]
    invariant ledger.spots == above + millimeters[..start] and ledger.goes_by(settings)
    invariant ledger.length() == (old ledger).length() + start
    invariant blocks_passed == plain_scan.block_count(scan, settings.thresholds, start)
    invariant are_passed(placed.inside, notes_passed, start)

    spec first_note = notes_passed
    spec span = PlainSpan { above, tray: plain, settings, start, end }
    spec spots = span.spots()
    (length, noted) = (end - start, placed.pass(end, edit notes_passed))
    kind = kind_at(scan, start, settings.thresholds)
    spec segment = Segment { kind: segment_kind(kind), length, noted }
    proof span_is_segment(span, segment, placed.inside, first_note, notes_passed)
    proof blocks_in_span(span)

    // Each branch spells out its segment's kind, since finding that first is up to 10% slower.
    if kind is :rock {
      ledger.add_rock(Segment { kind: :rock, length, noted }, tray.file, start, proof_only(spots))
    } else if kind is :marker {
      depth = tray.marker_depths[blocks_passed]
      ledger.add_block(Segment { kind: :marker, length, noted }, depth, proof_only(spots))
      blocks_passed += 1
    } else {
      broken: SegmentKind = if kind is :rubble { :rubble } else { :gap }
      ledger.add_break(Segment { kind: broken, length, noted }, proof_only(spots))
    }

    start = end
  }

  lower_end = Segment { kind: :tray_end, noted: placed.lower_end }
  ledger.add_break(lower_end, proof_only([plain.end(settings, scan.size / 2)]))
}

// Its disagreements, with any at the break between it and the core above, which has this tally.
pub fn Stretch.disagreements_below(
  self,
  above: Tally,
  spots: ProofOnly<List<Spot>>,
) -> List<Place> {
  spec below = laid_out(@trays, @settings)
  proved require above.sound_above == @settings.sound_above
  proved require above.is_of(last_interval(spots)), not ends_in_rock(spots)
  claim plain_core.disagreements(spots) + result.map(place => Int(place.position))
    == plain_core.disagreements(spots + below)

  proof trays_are_marked_well(@trays, @settings)
  proof joined_disagreements(spots, below, above.sound_above)
  first = @ledger.sections.first()?.tally else @ledger.rest
  if not above.notes_disagree_above(first) { return @ledger.disagreements }
  [@ledger.first_rock else panic("its first tally has a piece")] + @ledger.disagreements
}

pub fn Stretch.into_stray_notes(take self) -> List<Place> { @stray_notes }

inline fn add_tray_end(edit tally: Tally, noted: Noted) {
  claim tally.count() == (old tally).count().with_break(0, 0, true, noted)

  tally.add(Segment { kind: :tray_end, noted })
}

fn Stretch.marker_positions(self, scan: Scan) -> List<Size> {
  starts = List.filled_by(@spans.count, index => @spans.start(index))
  starts.filter(start => kind_at(scan, start, @settings.thresholds) is :marker)
}
