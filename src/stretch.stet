// Tallies a stretch of trays without knowing what lies above them, so that each thread can work on
// its own part of a hole.
part proofs/disagreements, proofs/segments, proofs/specks, proofs/stretch

import ./core_log { Depth, Tray }
import ./notes {
  Cause, Note, Noted, Place, PlacedNotes, are_all_placed, are_on_breaks, are_passed, causes,
}
import ./plain_core { LoggedScan, Spot, by_interval, depths, laid_out, logged, notes_on }
import ./plain_scan
import ./scan { Kind, Scan, Spans, Thresholds, bounds_are_spans, is_span, kind_at }
import ./segment { Segment, SegmentKind }
import ./segment_list { SegmentList }
import ./settings { Settings }
import ./tally as tallies { Tally, ends_in_rock }

// A tray's scan and its log disagree. `found` has the millimeter at which each block begins.
pub data MarkerMismatch { logged: Size, found: List<Size> }

// The core that leads up to a marker block, from the block before or from the stretch's start.
pub data Section { tally: Tally, bottom: Depth }

pub type Stretch {
  pub readonly settings: Settings,
  pub readonly scanned: Size = 0,
  pub readonly stray_notes: List<Place> = [],
  // the rock below each break with both kinds of note
  pub readonly disagreements: List<Place> = [],
  pub readonly first_rock: Place? = none,  // The break above it may begin in another stretch.
  pub readonly markers: Size = 0,
  pub readonly sections: List<Section> = [],
  pub readonly rest: Tally,  // what follows the last marker block
  pub readonly segments: SegmentList = SegmentList(),  // if the settings keep them
  pub readonly files: Text = "",  // the names of those segments' trays, each ending in LF
  spans: Spans = Spans(),  // of the latest tray
  placed: PlacedNotes = PlacedNotes(),  // its notes
  pub readonly trays: ProofOnly<List<LoggedScan>> = proof_only([]),  // all that were added
}
  claim are_tallies_of(@sections, @rest, laid_out(@trays, @settings), @settings.sound_above)
  claim are_places_of(@disagreements, @first_rock, laid_out(@trays, @settings))
  claim if @settings.keeps_segments { are_segments_of(@segments.all, laid_out(@trays, @settings)) }
  claim @scanned == @trays.sum(tray => tray.scan.size / 2)
  claim @stray_notes.map(note => note.position)
    == @trays.flat_map(tray => tray.stray_notes(@settings))
  claim @scanned == @sections.sum(each => each.tally.length()) + @rest.length() + @markers

// Whether there's a tally for each of the plain intervals, with the depth at which it ends.
pub spec fn are_tallies_of(
  sections: [Section],
  rest: Tally,
  spots: [Spot],
  sound_above: Size,
) -> Bool {
  opaque

  sections.size == depths(spots).size
    and rest.sound_above == sound_above
    and rest.is_of(by_interval(spots)[sections.size])
    and every index, section in sections {
      section.bottom == depths(spots)[index]
        and section.tally.sound_above == sound_above
        and section.tally.is_of(by_interval(spots)[index])
    }
}

pub fn Stretch.new(settings: Settings) -> Stretch {
  claim result.trays.is_empty() and result.settings == settings

  Stretch { settings, rest: Tally(settings.sound_above) }
}

pub fn Stretch.add_tray(edit self, tray: Tray, scan: Scan) {
  claim if succeeds { @trays == old @trays + [logged(tray, scan)] }
  claim @settings == old @settings

  // Each block gets its own depth from the log, or else the tray is refused.
  claim fails
    == (plain_scan.block_count(scan, @settings.thresholds, scan.size / 2)
      != tray.marker_depths.size)

  thresholds = @settings.thresholds
  @spans.find(scan, thresholds)
  if @spans.marker_blocks != tray.marker_depths.size {
    fail MarkerMismatch { logged: tray.marker_depths.size, found: @marker_positions(scan) }
  }

  @placed.place(tray, scan, @settings, edit @stray_notes)
  reads_specks = @settings.max_speck > 0
  proof spans_without_specks(@spans, logged(tray, scan), @settings)
  if reads_specks {
    absorb_specks(edit @spans, proof_only(logged(tray, scan)), scan, @settings, @placed)
  }

  spec above = laid_out(@trays, @settings) + [logged(tray, scan).end(@settings, 0)]
  spec spots = logged(tray, scan).millimeters(@settings)
  var tally = @rest, markers_passed = 0, notes_passed = 0
  add_tray_end(edit tally, @placed.upper_end)
  proof tray_ends(
    laid_out(@trays, @settings),
    logged(tray, scan).end(@settings, 0),
    @sections,
    @rest,
    tally,
  )
  for index in 0..@spans.count {
    invariant @sections.sum(each => each.tally.length()) + tally.length() + @markers
      == @scanned + @spans.start(index)
    invariant are_tallies_of(
      @sections,
      tally,
      above + spots[..@spans.start(index)],
      @settings.sound_above,
    )
    invariant are_places_of(@disagreements, @first_rock, above + spots[..@spans.start(index)])
    invariant markers_passed == plain_scan.block_count(scan, thresholds, @spans.start(index))
    invariant are_passed(@placed.inside, notes_passed, @spans.start(index))

    (start, end) = (@spans.start(index), @spans.start(index + 1))
    length = end - start
    kind = kind_at(scan, start, thresholds)
    spec span = PlainSpan { above, tray: logged(tray, scan), settings: @settings, start, end }
    spec (earlier_sections, earlier_tally) = (@sections, tally)
    spec first_note = notes_passed
    proof blocks_in_span(span)
    proof span_places(span, @sections, tally)
    if kind is :rock {
      if @first_rock is none { @first_rock = Place { file: tray.file, position: start } }
      if tally.notes_disagree() {
        @disagreements.push(Place { file: tray.file, position: start })
      }

      // Rock has notes only if it ends in a speck.
      noted = if reads_specks { @placed.pass(end, edit notes_passed) } else { Noted {} }
      tally.add(Segment { kind: :rock, length, noted })
      proof rock_without_specks(span, @placed.inside, first_note)
      proof notes_in_rock_span(span, @placed.inside, first_note, notes_passed)
      proof rock_span(span, @sections, earlier_tally, tally)
    } else if kind is :marker {
      @sections.push(Section { tally, bottom: tray.marker_depths[markers_passed] })
      markers_passed += 1
      @markers += length
      tally = Tally(@settings.sound_above)
      proof marker_span(span, earlier_sections, @sections[@sections.size - 1], tally)
    } else {
      noted = @placed.pass(end, edit notes_passed)
      tally.add(Segment { kind: segment_kind(kind), length, noted })
      proof notes_in_span(span, @placed.inside, first_note, notes_passed)
      proof break_span(span, @sections, earlier_tally, tally)
    }
  }

  spec before_end = tally
  add_tray_end(edit tally, @placed.lower_end)
  proof tray_ends(
    above + spots,
    logged(tray, scan).end(@settings, scan.size / 2),
    @sections,
    before_end,
    tally,
  )
  if @settings.keeps_segments {
    add_segments(
      edit @segments,
      proof_only(logged(tray, scan)),
      scan,
      @settings,
      @spans,
      @placed,
      proof_only(laid_out(@trays, @settings)),
    )
    @files.add("{tray.file}\n")
  }

  @trays = proof_only(@trays + [logged(tray, scan)])
  @rest = tally
  @scanned += scan.size / 2
}

// Makes each speck part of the span of rock above it. That span goes on through the rock below,
// unless the speck has a note. So a note adds a break, but never changes how much rock there is.
fn absorb_specks(
  edit spans: Spans,
  tray: ProofOnly<LoggedScan>,
  scan: Scan,
  settings: Settings,
  placed: PlacedNotes,
) {
  proved require tray.scan == scan, spans.are_of(scan, settings.thresholds)
  proved require placed.are_of(tray, settings)
  claim are_merged(spans, tray, settings)

  spec found = spans.bounds()
  proof bounds_are_spans(spans, scan, settings.thresholds)
  prove found.size == spans.count + 1 and found[0] == 0 and found[spans.count] == scan.size / 2
  prove every index in 1..found.size {
    is_found(scan, settings.thresholds, found[index - 1], found[index])
  }

  var kept: Size = 0, notes_passed = 0, goes_on = false
  for index in 0..spans.count {
    invariant spans.count == found.size - 1 and spans.bounds().size == found.size
    invariant kept <= index and (kept == 0) == (index == 0) and spans.bounds()[0] == 0
    invariant every at in index..found.size { spans.bounds()[at] == found[at] }
    invariant are_passed(placed.inside, notes_passed, found[index])
    invariant are_merged_spans(spans.bounds()[..kept], tray, settings)
    invariant kept == 0
      or begins_merged_span(tray, settings, spans.bounds()[kept - 1], found[index])
    invariant goes_on == goes_on_at(tray, settings, found[index])

    (start, end) = (spans.start(index), spans.start(index + 1))
    prove start == found[index] and end == found[index + 1]
    prove is_found(scan, settings.thresholds, start, end)
    spec first_note = notes_passed
    has_note = placed.pass(end, edit notes_passed) != Noted {}
    if is_speck(scan, settings, start, end) {
      proof passed_notes(placed.inside, first_note, notes_passed, start, end)
      proof notes_in_speck(tray, settings, placed.inside, :handling, start, end)
      proof notes_in_speck(tray, settings, placed.inside, :natural, start, end)
      proof speck_joins_span(tray, settings, spans.bounds()[kept - 1], start, end)
      goes_on = not has_note
    } else if goes_on {
      proof rock_joins_span(tray, settings, spans.bounds()[kept - 1], start, end)
      goes_on = false
    } else {
      proof span_stays_apart(tray, settings, start, end)
      spans.set_start(kept, start)
      kept += 1
    }
  }

  spans.keep_first(kept)
}

// Whether the span from `start` to `end` is a speck.
inline fn is_speck(scan: Scan, settings: Settings, start: Size, end: Size) -> Bool {
  proved require is_span(scan, settings.thresholds, start, end)
  claim result == plain_scan.is_speck(scan, settings.thresholds, settings.max_speck, start, end)

  end - start <= settings.max_speck
    and start > 0
    and end < scan.size / 2
    and kind_at(scan, start, settings.thresholds) is :crack
    and kind_at(scan, start - 1, settings.thresholds) is :rock
    and kind_at(scan, end, settings.thresholds) is :rock
}

// `above` is the core that `segments` has so far.
fn add_segments(
  edit segments: SegmentList,
  tray: ProofOnly<LoggedScan>,
  scan: Scan,
  settings: Settings,
  spans: Spans,
  placed: PlacedNotes,
  above: ProofOnly<List<Spot>>,
) {
  proved require tray.scan == scan, has_each_depth(tray, settings)
  proved require are_merged(spans, tray, settings)
  proved require placed.are_of(tray, settings), are_segments_of(segments.all, above)
  claim are_segments_of(segments.all, above + tray.spots(settings))

  spec (begun, spots) = (above + [tray.end(settings, 0)], tray.millimeters(settings))
  (upper, lower) = (
    Segment { kind: :tray_end, noted: placed.upper_end },
    Segment { kind: :tray_end, noted: placed.lower_end },
  )
  proof one_more_segment(segments.all, above, upper, [tray.end(settings, 0)])
  segments.push(upper)
  var notes_passed = 0
  for index in 0..spans.count {
    invariant are_passed(placed.inside, notes_passed, spans.start(index))
    invariant are_segments_of(segments.all, begun + spots[..spans.start(index)])

    (start, end) = (spans.start(index), spans.start(index + 1))
    spec first_note = notes_passed
    spec span = PlainSpan { above: begun, tray, settings, start, end }
    kind = segment_kind(kind_at(scan, start, settings.thresholds))
    segment = Segment { kind, length: end - start, noted: placed.pass(end, edit notes_passed) }

    proof span_is_segment(span, segments.all, segment, placed.inside, first_note, notes_passed)
    segments.push(segment)
  }

  proof one_more_segment(segments.all, begun + spots, lower, [tray.end(settings, scan.size / 2)])
  segments.push(lower)
}

table segment_kind(kind: Kind) -> SegmentKind {
  :rock          => :rock
  :rubble        => :rubble
  :gap or :crack => :gap
  :marker        => :marker
}

// Its disagreements, with any at the break between it and the core above, which has this tally.
pub fn Stretch.disagreements_below(
  self,
  above: Tally,
  spots: ProofOnly<List<Spot>>,
) -> List<Place> {
  spec below = laid_out(@trays, @settings)
  proved require above.sound_above == @settings.sound_above
  proved require above.is_of(last_interval(spots)), not ends_in_rock(spots)
  claim plain_core.disagreements(spots) + result.map(place => Int(place.position))
    == plain_core.disagreements(spots + below)

  proof trays_are_marked_well(@trays, @settings)
  proof joined_disagreements(spots, below, above.sound_above)
  first = @sections.first()?.tally else @rest
  if not above.notes_disagree_above(first) { return @disagreements }
  [@first_rock else panic("its first tally has a piece")] + @disagreements
}

pub fn Stretch.into_stray_notes(take self) -> List<Place> { @stray_notes }

inline fn add_tray_end(edit tally: Tally, noted: Noted) {
  claim tally.count() == (old tally).count().with_break(0, 0, true, noted)

  tally.add(Segment { kind: :tray_end, noted })
}

fn Stretch.marker_positions(self, scan: Scan) -> List<Size> {
  starts = List.filled_by(@spans.count, index => @spans.start(index))
  starts.filter(start => kind_at(scan, start, @settings.thresholds) is :marker)
}
