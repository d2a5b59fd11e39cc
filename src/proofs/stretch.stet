// Why tallying a tray a span at a time gives the plain intervals.
part of stretch

// A span of a tray, and all that lies above that tray.
spec data PlainSpan {
  above: List<Spot>,
  tray: LoggedScan,
  settings: Settings,
  start: Int,
  end: Int,
}

spec fn PlainSpan.is_whole(self) -> Bool { is_merged_span(@tray, @settings, @start, @end) }

spec fn PlainSpan.kind(self) -> Kind { plain_scan.kind(@tray.scan, @settings.thresholds, @start) }

spec fn PlainSpan.spots(self) -> [Spot] {
  require @is_whole()

  @tray.millimeters(@settings)[@start..@end]
}

// The core as far as this millimeter of the tray.
spec fn PlainSpan.up_to(self, at: Int) -> [Spot] {
  require 0 <= at <= @tray.scan.size / 2

  @above + @tray.millimeters(@settings)[..at]
}

proof fn notes_in_span(span: PlainSpan, placed: [Note], first: Int, last: Int) {
  require span.is_whole(), span.kind() is :rubble | :gap | :crack
  require are_on_breaks(placed, span.tray, span.settings)
  require are_passed(placed, first, span.start), are_passed(placed, last, span.end)
  claim causes(placed, first, last) == notes_on(span.spots())
}

proof fn blocks_between(scan: [u8], thresholds: Thresholds, start: Int, end: Int) {
  require 0 <= start < end
  require every at in start + 1..end { not plain_scan.begins_block(scan, thresholds, at) }
  decreases end - start
  claim plain_scan.block_count(scan, thresholds, end)
    == plain_scan.block_count(scan, thresholds, start)
      + Int(plain_scan.begins_block(scan, thresholds, start))

  if end > start + 1 { blocks_between(scan, thresholds, start, end - 1) }
}

proof fn blocks_in_span(span: PlainSpan) {
  require span.is_whole()
  claim plain_scan.block_count(span.tray.scan, span.settings.thresholds, span.end)
    == plain_scan.block_count(span.tray.scan, span.settings.thresholds, span.start)
      + Int(span.kind() is :marker)

  blocks_between(span.tray.scan, span.settings.thresholds, span.start, span.end)
}

pub proof fn trays_end_in_no_rock(trays: [LoggedScan], settings: Settings) {
  claim not ends_in_rock(laid_out(trays, settings))
}

pub spec fn last_interval(spots: [Spot]) -> [Spot] { by_interval(spots)[depths(spots).size] }

// Only the last interval above and the first below are joined.
pub proof fn joined_intervals(above: [Spot], below: [Spot]) {
  spec (count, all) = (depths(above).size, by_interval(above + below))
  claim depths(above + below) == depths(above) + depths(below)
  claim all
    == by_interval(above)[..count]
      + [last_interval(above) + by_interval(below)[0]]
      + by_interval(below)[1..]

  if below.size > 0 { joined_intervals(above, below[..below.size - 1]) }
}

// Core with no block in it only lengthens the last interval.
proof fn unmarked_spots(spots: [Spot], added: [Spot]) {
  require every spot in added { spot.depth is none }
  claim depths(spots + added) == depths(spots)
  claim by_interval(spots + added)
    == by_interval(spots)[..depths(spots).size] + [last_interval(spots) + added]

  if added.size > 0 { unmarked_spots(spots, added[..added.size - 1]) }
}

proof fn break_is_tallied(
  spots: [Spot],
  added: [Spot],
  kind: SegmentKind,
  sections: [Section],
  before: Tally,
  after: Tally,
) {
  require are_tallies_of(sections, before, spots, before.sound_above)
  require kind is not :rock, every spot in added { spot.kind == kind and spot.depth is none }
  require after.count() == before.count().with_break(
    if kind is :rubble { added.size } else { 0 },
    if kind is :gap { added.size } else { 0 },
    kind is :tray_end and added.size > 0,
    notes_on(added),
  )
  claim are_tallies_of(sections, after, spots + added, before.sound_above)

  unmarked_spots(spots, added)
  tallies.adding_break(last_interval(spots), added, kind, before.sound_above)
}

proof fn tray_ends(spots: [Spot], end: Spot, sections: [Section], before: Tally, after: Tally) {
  require are_tallies_of(sections, before, spots, before.sound_above)
  require end.kind is :tray_end, end.depth is none
  require after.count() == before.count().with_break(0, 0, true, end.noted)
  claim are_tallies_of(sections, after, spots + [end], before.sound_above)
  claim plain_core.disagreements(spots + [end]) == plain_core.disagreements(spots)
  claim first_rock_in(spots + [end]) == first_rock_in(spots)
}

proof fn rock_span(span: PlainSpan, sections: [Section], before: Tally, after: Tally) {
  require span.is_whole(), span.kind() is :rock, not ends_in_rock(span.above)
  require are_tallies_of(sections, before, span.up_to(span.start), span.settings.sound_above)
  require after.count() == before.count()
    .with_rock(span.end - span.start, false)
    .with_break(0, 0, false, span.tray.speck_notes(span.settings, span.end))
  claim are_tallies_of(sections, after, span.up_to(span.end), span.settings.sound_above)

  rock_spots(span)
  unmarked_spots(span.up_to(span.start), span.spots())
  tallies.adding_rock(
    last_interval(span.up_to(span.start)),
    span.spots(),
    span.tray.speck_notes(span.settings, span.end),
    span.settings.sound_above,
  )
}

proof fn break_span(span: PlainSpan, sections: [Section], before: Tally, after: Tally) {
  require span.is_whole(), span.kind() is :rubble | :gap | :crack
  require are_tallies_of(sections, before, span.up_to(span.start), span.settings.sound_above)
  require after.count() == before.count().with_break(
    if span.kind() is :rubble { span.end - span.start } else { 0 },
    if span.kind() is :rubble { 0 } else { span.end - span.start },
    false,
    notes_on(span.spots()),
  )
  claim are_tallies_of(sections, after, span.up_to(span.end), span.settings.sound_above)

  kind = if span.kind() is :rubble { SegmentKind.rubble } else { SegmentKind.gap }
  break_is_tallied(span.up_to(span.start), span.spots(), kind, sections, before, after)
}

proof fn marker_span(span: PlainSpan, sections: [Section], ended: Section, after: Tally) {
  spec blocks_above = plain_scan.block_count(span.tray.scan, span.settings.thresholds, span.start)

  require span.is_whole(), span.kind() is :marker
  require are_tallies_of(sections, ended.tally, span.up_to(span.start), span.settings.sound_above)
  require span.tray.marker_depths.get(blocks_above) == ended.bottom
  require after == Tally(span.settings.sound_above)

  claim are_tallies_of(sections + [ended], after, span.up_to(span.end), span.settings.sound_above)

  break_is_tallied(
    span.up_to(span.start + 1),
    span.spots()[1..],
    :marker,
    sections + [ended],
    after,
    after,
  )
}
