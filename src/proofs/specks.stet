// Why spans that have absorbed their specks are the plain core's segments.
part of tray_layout

// The millimeter above is rock, and there's no break below it.
spec fn touches_rock(tray: LoggedScan, settings: Settings, at: Int) -> Bool {
  at > 0 and tray.is_rock(settings, at - 1) and tray.speck_notes(settings, at) == Noted {}
}

// From `start` to `end` is the beginning of a merged span: rock with its specks, or any other span.
spec fn begins_merged_span(tray: LoggedScan, settings: Settings, start: Int, end: Int) -> Bool {
  opaque

  if plain_scan.kind(tray.scan, settings.thresholds, start) is not :rock {
    return is_span(tray.scan, settings.thresholds, start, end)
      and every at in start..end { not tray.is_rock(settings, at) }
  }

  0 <= start < end <= tray.scan.size / 2
    and not touches_rock(tray, settings, start)
    and (every at in start..end { tray.is_rock(settings, at) })
    and every at in start + 1..end { tray.speck_notes(settings, at) == Noted {} }
}

spec fn is_merged_span(tray: LoggedScan, settings: Settings, start: Int, end: Int) -> Bool {
  0 <= start < end <= tray.scan.size / 2
    and begins_merged_span(tray, settings, start, end)
    and (plain_scan.kind(tray.scan, settings.thresholds, start) is not :rock
      or not plain_scan.is_in_speck(tray.scan, settings.thresholds, settings.max_speck, end))
}

spec fn are_merged_spans(bounds: [Size], tray: LoggedScan, settings: Settings) -> Bool {
  every index in 1..bounds.size {
    is_merged_span(tray, settings, bounds[index - 1], bounds[index])
  }
}

// The spans cover the tray, and each has absorbed its specks.
spec fn are_merged(spans: Spans, tray: LoggedScan, settings: Settings) -> Bool {
  spans.bounds().size == spans.count + 1
    and spans.bounds()[0] == 0
    and spans.bounds()[spans.count] == tray.scan.size / 2
    and are_merged_spans(spans.bounds(), tray, settings)
}

proof fn spans_without_specks(spans: Spans, tray: LoggedScan, settings: Settings) {
  require spans.are_of(tray.scan, settings.thresholds)
  claim if settings.max_speck == 0 { are_merged(spans, tray, settings) }

  bounds_are_spans(spans, tray.scan, settings.thresholds)
}

// A span as it was found, which the next of another kind ends.
spec fn is_found(scan: [u8], thresholds: Thresholds, start: Int, end: Int) -> Bool {
  is_span(scan, thresholds, start, end)
    and (end == scan.size / 2 or plain_scan.begins_span(scan, thresholds, end))
}

// The rock that begins here is one with the rock above.
spec fn goes_on_at(tray: LoggedScan, settings: Settings, at: Int) -> Bool {
  at < tray.scan.size / 2
    and plain_scan.kind(tray.scan, settings.thresholds, at) is :rock
    and touches_rock(tray, settings, at)
}

proof fn speck_joins_span(tray: LoggedScan, settings: Settings, first: Int, start: Int, end: Int) {
  require begins_merged_span(tray, settings, first, start)
  require plain_scan.is_speck(tray.scan, settings.thresholds, settings.max_speck, start, end)
  claim begins_merged_span(tray, settings, first, end)
  claim goes_on_at(tray, settings, end) == (tray.speck_notes(settings, end) == Noted {})
}

proof fn rock_joins_span(tray: LoggedScan, settings: Settings, first: Int, start: Int, end: Int) {
  require begins_merged_span(tray, settings, first, start), goes_on_at(tray, settings, start)
  require is_found(tray.scan, settings.thresholds, start, end)
  claim begins_merged_span(tray, settings, first, end) and not goes_on_at(tray, settings, end)
}

proof fn span_stays_apart(tray: LoggedScan, settings: Settings, start: Int, end: Int) {
  require is_found(tray.scan, settings.thresholds, start, end),
    not goes_on_at(tray, settings, start)
  require not plain_scan.is_speck(tray.scan, settings.thresholds, settings.max_speck, start, end)
  claim not plain_scan.is_in_speck(tray.scan, settings.thresholds, settings.max_speck, start)
  claim begins_merged_span(tray, settings, start, end) and not goes_on_at(tray, settings, end)
}

// Whether any millimeter from `start` to `end` has a note of this cause.
spec fn has_note_in(placed: [Note], cause: Cause, start: Int, end: Int) -> Bool {
  any note in placed { note.cause() == cause and start <= note.position() < end }
}

proof fn passed_notes(placed: [Note], first: Int, last: Int, start: Int, end: Int) {
  require are_passed(placed, first, start), are_passed(placed, last, end)
  claim causes(placed, first, last).handling == has_note_in(placed, :handling, start, end)
  claim causes(placed, first, last).natural == has_note_in(placed, :natural, start, end)
}

proof fn notes_in_speck(
  tray: LoggedScan,
  settings: Settings,
  placed: [Note],
  cause: Cause,
  start: Int,
  end: Int,
) {
  require are_all_placed(placed, tray, settings, cause)
  require plain_scan.is_speck(tray.scan, settings.thresholds, settings.max_speck, start, end)
  claim has_note_in(placed, cause, start, end) == tray.ends_noted_speck(settings, cause, end)

  prove every note in placed {
    if note.cause() == cause and start <= note.position() < end {
      tray.is_noted(settings, cause, note.position())
    }
  }
}

// All of the notes in a span of rock are on a speck at its end.
proof fn notes_in_rock(span: PlainSpan, placed: [Note], cause: Cause) {
  require span.is_whole(), span.kind() is :rock, are_on_breaks(placed, span.tray, span.settings)
  claim has_note_in(placed, cause, span.start, span.end)
    == span.tray.ends_noted_speck(span.settings, cause, span.end)
}

proof fn notes_in_rock_span(span: PlainSpan, placed: [Note], first: Int, last: Int) {
  require span.is_whole(), span.kind() is :rock, are_on_breaks(placed, span.tray, span.settings)
  require are_passed(placed, first, span.start), are_passed(placed, last, span.end)
  claim causes(placed, first, last) == span.tray.speck_notes(span.settings, span.end)

  // Both causes are placed alike.
  notes_in_rock(span, placed, :handling)
  notes_in_rock(span, placed, :natural)
}

// What the plain core has for a span of rock.
proof fn rock_spots(span: PlainSpan) {
  require span.is_whole(), span.kind() is :rock, not ends_in_rock(span.above)
  claim tallies.is_unbroken_rock(span.spots(), span.tray.speck_notes(span.settings, span.end))
  claim not ends_in_rock(span.up_to(span.start))
}
