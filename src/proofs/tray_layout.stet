// Why each of a tray's spans, with its notes, is a segment of the plain core.
part of tray_layout

// A span of a tray, and all that lies above that tray.
spec data PlainSpan {
  above: List<Spot>,
  tray: LoggedScan,
  settings: Settings,
  start: Int,
  end: Int,
}

spec fn PlainSpan.is_whole(self) -> Bool { is_merged_span(@tray, @settings, @start, @end) }

spec fn PlainSpan.kind(self) -> Kind { plain_scan.kind(@tray.scan, @settings.thresholds, @start) }

spec fn PlainSpan.spots(self) -> [Spot] {
  require @is_whole()

  @tray.millimeters(@settings)[@start..@end]
}

// The core as far as this millimeter of the tray.
spec fn PlainSpan.up_to(self, at: Int) -> [Spot] {
  require 0 <= at <= @tray.scan.size / 2

  @above + @tray.millimeters(@settings)[..at]
}

proof fn notes_in_span(span: PlainSpan, placed: [Note], first: Int, last: Int) {
  require span.is_whole(), span.kind() is :rubble | :gap | :crack
  require are_on_breaks(placed, span.tray, span.settings)
  require are_passed(placed, first, span.start), are_passed(placed, last, span.end)
  claim causes(placed, first, last) == notes_on(span.spots())
}

proof fn blocks_between(scan: [u8], thresholds: Thresholds, start: Int, end: Int) {
  require 0 <= start < end
  require every at in start + 1..end { not plain_scan.begins_block(scan, thresholds, at) }
  decreases end - start
  claim plain_scan.block_count(scan, thresholds, end)
    == plain_scan.block_count(scan, thresholds, start)
      + Int(plain_scan.begins_block(scan, thresholds, start))

  if end > start + 1 { blocks_between(scan, thresholds, start, end - 1) }
}

proof fn blocks_in_span(span: PlainSpan) {
  require span.is_whole()
  claim plain_scan.block_count(span.tray.scan, span.settings.thresholds, span.end)
    == plain_scan.block_count(span.tray.scan, span.settings.thresholds, span.start)
      + Int(span.kind() is :marker)

  blocks_between(span.tray.scan, span.settings.thresholds, span.start, span.end)
}

proof fn blocks_only_grow(scan: [u8], thresholds: Thresholds, start: Int, end: Int) {
  require 0 <= start <= end
  decreases end - start
  claim plain_scan.block_count(scan, thresholds, start)
    <= plain_scan.block_count(scan, thresholds, end)

  if end > start { blocks_only_grow(scan, thresholds, start, end - 1) }
}

spec fn segment_kind(kind: Kind) -> SegmentKind {
  match kind {
    :rock => :rock
    :rubble => :rubble
    :gap | :crack => :gap
    :marker => :marker
  }
}

proof fn span_is_segment(span: PlainSpan, segment: Segment, placed: [Note], first: Int, last: Int) {
  require span.is_whole(), not ends_in_rock(span.above), has_each_depth(span.tray, span.settings)
  require are_on_breaks(placed, span.tray, span.settings)
  require are_passed(placed, first, span.start), are_passed(placed, last, span.end)
  require segment.kind == segment_kind(span.kind()), segment.length == span.end - span.start
  require segment.noted == causes(placed, first, last)
  claim is_segment_of(segment, span.spots(), ends_in_rock(span.up_to(span.start)))
  claim span.spots().first()?.at == span.start
  claim if segment.kind is :marker {
    span.spots().first()?.depth == span.tray.marker_depths.get(
      plain_scan.block_count(span.tray.scan, span.settings.thresholds, span.start)
    )
  }

  if span.kind() is :rubble | :gap | :crack { notes_in_span(span, placed, first, last) }
  if span.kind() is :rock {
    notes_in_rock_span(span, placed, first, last)
    rock_spots(span)
  }

  blocks_only_grow(
    span.tray.scan,
    span.settings.thresholds,
    span.start + 1,
    span.tray.scan.size / 2,
  )
  blocks_only_grow(span.tray.scan, span.settings.thresholds, 0, span.start)
}
