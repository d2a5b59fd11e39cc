// Works out what lies along one tray, from its scan and its lines of the log.
part proofs/specks, proofs/tray_layout

import ./core_log { Tray }
import ./ledger { Ledger }
import ./notes {
  Cause, Note, Noted, Place, PlacedNotes, are_all_placed, are_on_breaks, are_passed, causes,
}
import ./plain_core { LoggedScan, Spot, logged, notes_on }
import ./plain_scan
import ./scan { Kind, Scan, Spans, Thresholds, bounds_are_spans, is_span, kind_at }
import ./segment { Segment, SegmentKind, is_segment_of }
import ./settings { Settings }
import ./tally as tallies { ends_in_rock }

// A tray's scan and its log disagree. `found` has the millimeter at which each block begins.
pub data MarkerMismatch { logged: Size, found: List<Size> }

// One is used for tray after tray, so that its lists are made only once.
pub type TrayLayout { spans: Spans = Spans(), placed: PlacedNotes = PlacedNotes() }

pub fn TrayLayout.new() -> TrayLayout { TrayLayout {} }

pub spec fn TrayLayout.is_of(self, tray: LoggedScan, settings: Settings) -> Bool {
  has_each_depth(tray, settings)
    and are_merged(@spans, tray, settings)
    and @placed.are_of(tray, settings)
}

spec fn has_each_depth(tray: LoggedScan, settings: Settings) -> Bool {
  plain_scan.block_count(tray.scan, settings.thresholds, tray.scan.size / 2)
    == tray.marker_depths.size
}

// Finds a tray's spans and places its notes. It adds those that have no break to `stray_notes`.
pub fn TrayLayout.find(
  edit self,
  tray: Tray,
  scan: Scan,
  settings: Settings,
  edit stray_notes: List<Place>,
) {
  spec plain = logged(tray, scan)
  claim succeeds == has_each_depth(plain, settings)
  claim if fails { stray_notes == old stray_notes }
  claim if succeeds { @is_of(plain, settings) }
  claim if succeeds {
    stray_notes.map(note => note.position)
      == (old stray_notes).map(note => note.position) + plain.stray_notes(settings)
  }

  @spans.find(scan, settings.thresholds)
  if @spans.marker_blocks != tray.marker_depths.size {
    found = block_positions(@spans, scan, settings.thresholds)
    fail MarkerMismatch { logged: tray.marker_depths.size, found }
  }

  @placed.place(tray, scan, settings, edit stray_notes)

  // This test is only for speed. With no specks, there's nothing to absorb.
  proof spans_without_specks(@spans, plain, settings)
  if settings.max_speck > 0 {
    absorb_specks(edit @spans, proof_only(plain), scan, settings, @placed)
  }
}

fn block_positions(spans: Spans, scan: Scan, thresholds: Thresholds) -> List<Size> {
  starts = List.filled_by(spans.count, index => spans.start(index))
  starts.filter(start => kind_at(scan, start, thresholds) is :marker)
}

// Adds the tray's segments to the ledger, from its upper end to its lower.
pub fn TrayLayout.add_to(self, edit ledger: Ledger, tray: Tray, scan: Scan, settings: Settings) {
  spec plain = logged(tray, scan)
  proved require @is_of(plain, settings), ledger.goes_by(settings)
  claim ledger.spots == old ledger.spots + plain.spots(settings) and ledger.goes_by(settings)
  claim ledger.length() == (old ledger).length() + scan.size / 2

  upper_end = Segment { kind: :tray_end, noted: @placed.upper_end }
  ledger.add_break(upper_end, proof_only([plain.end(settings, 0)]))
  spec (above, millimeters) = (ledger.spots, plain.millimeters(settings))
  var blocks_passed = 0, notes_passed = 0, start: Size = 0
  for index, end in @spans.ends() {
    invariant start == @spans.bounds()[index]
    invariant ledger.spots == above + millimeters[..start] and ledger.goes_by(settings)
    invariant ledger.length() == (old ledger).length() + start
    invariant blocks_passed == plain_scan.block_count(scan, settings.thresholds, start)

    // So the next notes to be passed are just this span's.
    invariant are_passed(@placed.inside, notes_passed, start)

    spec first_note = notes_passed
    spec span = PlainSpan { above, tray: plain, settings, start, end }
    spec spots = span.spots()
    kind = kind_at(scan, start, settings.thresholds)
    (length, noted) = (end - start, @placed.pass(end, edit notes_passed))
    spec segment = Segment { kind: segment_kind(kind), length, noted }
    proof span_is_segment(span, segment, @placed.inside, first_note, notes_passed)
    proof blocks_in_span(span)

    // Each branch spells out its segment's kind, since finding that first is up to 10% slower.
    if kind is :rock {
      ledger.add_rock(Segment { kind: :rock, length, noted }, tray.file, start, proof_only(spots))
    } else if kind is :marker {
      depth = tray.marker_depths[blocks_passed]
      ledger.add_block(Segment { kind: :marker, length, noted }, depth, proof_only(spots))
      blocks_passed += 1
    } else {
      broken: SegmentKind = if kind is :rubble { :rubble } else { :gap }
      ledger.add_break(Segment { kind: broken, length, noted }, proof_only(spots))
    }

    start = end
  }

  lower_end = Segment { kind: :tray_end, noted: @placed.lower_end }
  ledger.add_break(lower_end, proof_only([plain.end(settings, scan.size / 2)]))
}

// Makes each speck part of the span of rock above it. That span goes on through the rock below,
// unless the speck has a note. So a note adds a break, but never changes how much rock there is.
fn absorb_specks(
  edit spans: Spans,
  tray: ProofOnly<LoggedScan>,
  scan: Scan,
  settings: Settings,
  placed: PlacedNotes,
) {
  proved require tray.scan == scan, spans.are_of(scan, settings.thresholds)
  proved require placed.are_of(tray, settings)
  claim are_merged(spans, tray, settings)

  spec found = spans.bounds()
  proof bounds_are_spans(spans, scan, settings.thresholds)
  prove found.size == spans.count + 1 and found[0] == 0 and found[spans.count] == scan.size / 2
  prove every index in 1..found.size {
    is_found(scan, settings.thresholds, found[index - 1], found[index])
  }

  var kept: Size = 0, notes_passed = 0, goes_on = false
  for index in 0..spans.count {
    invariant spans.count == found.size - 1 and spans.bounds().size == found.size
    invariant kept <= index and (kept == 0) == (index == 0) and spans.bounds()[0] == 0
    invariant every at in index..found.size { spans.bounds()[at] == found[at] }
    invariant are_passed(placed.inside, notes_passed, found[index])
    invariant are_merged_spans(spans.bounds()[..kept], tray, settings)
    invariant kept == 0
      or begins_merged_span(tray, settings, spans.bounds()[kept - 1], found[index])
    invariant goes_on == goes_on_at(tray, settings, found[index])

    (start, end) = (spans.start(index), spans.start(index + 1))
    prove start == found[index] and end == found[index + 1]
    prove is_found(scan, settings.thresholds, start, end)
    spec first_note = notes_passed
    has_note = placed.pass(end, edit notes_passed) != Noted {}
    if is_speck(scan, settings, start, end) {
      proof passed_notes(placed.inside, first_note, notes_passed, start, end)
      proof notes_in_speck(tray, settings, placed.inside, :handling, start, end)
      proof notes_in_speck(tray, settings, placed.inside, :natural, start, end)
      proof speck_joins_span(tray, settings, spans.bounds()[kept - 1], start, end)
      goes_on = not has_note
    } else if goes_on {
      proof rock_joins_span(tray, settings, spans.bounds()[kept - 1], start, end)
      goes_on = false
    } else {
      proof span_stays_apart(tray, settings, start, end)
      spans.set_start(kept, start)
      kept += 1
    }
  }

  spans.keep_first(kept)
}

// Whether the span from `start` to `end` is a speck.
inline fn is_speck(scan: Scan, settings: Settings, start: Size, end: Size) -> Bool {
  proved require is_span(scan, settings.thresholds, start, end)
  claim result == plain_scan.is_speck(scan, settings.thresholds, settings.max_speck, start, end)

  end - start <= settings.max_speck
    and start > 0
    and end < scan.size / 2
    and kind_at(scan, start, settings.thresholds) is :crack
    and kind_at(scan, start - 1, settings.thresholds) is :rock
    and kind_at(scan, end, settings.thresholds) is :rock
}
