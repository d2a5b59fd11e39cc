// Why tallying a tray a span at a time gives the plain intervals.
part of stretch

// These are the millimeters that the tray's notes are about, in order.
spec fn are_noted(noted: [Size], tray: LoggedScan, settings: Settings) -> Bool {
  (every j in 0..noted.size {
    every i in 0..j { noted[i] <= noted[j] }
  })
    and (every at in noted { plain_scan.is_break(tray.scan, settings.thresholds, at) })
    and every at in 0..tray.scan.size / 2 {
      noted.any(each => each == at) == tray.spot(settings, at).is_noted
    }
}

// Just the first `count` of the notes come before `position`.
spec fn are_passed(noted: [Size], count: Int, position: Int) -> Bool {
  0 <= count <= noted.size and every index, at in noted { (at < position) == (index < count) }
}

proof fn notes_in_span(
  tray: LoggedScan,
  settings: Settings,
  noted: [Size],
  first: Int,
  last: Int,
  start: Int,
  end: Int,
) {
  require are_noted(noted, tray, settings), 0 <= start <= end <= tray.scan.size / 2
  require are_passed(noted, first, start), are_passed(noted, last, end)
  claim (last > first) == tray.millimeters(settings)[start..end].any(spot => spot.is_noted)
}

proof fn blocks_in_run(scan: [u8], thresholds: Thresholds, start: Int, end: Int) {
  require is_run(scan, thresholds, start, end)
  decreases end - start
  claim plain_scan.block_count(scan, thresholds, end)
    == plain_scan.block_count(scan, thresholds, start)
      + Int(plain_scan.kind(scan, thresholds, start) is :marker)

  if end > start + 1 { blocks_in_run(scan, thresholds, start, end - 1) }
}

pub proof fn trays_end_in_no_rock(trays: [LoggedScan], settings: Settings) {
  claim not ends_in_rock(laid_out(trays, settings))
}

pub spec fn last_core(spots: [Spot]) -> [Spot] { cores(spots)[depths(spots).size] }

// Core with no block in it only lengthens the last interval.
proof fn unmarked_run(spots: [Spot], run: [Spot]) {
  require every spot in run { spot.depth is none }
  claim depths(spots + run) == depths(spots)
  claim cores(spots + run) == cores(spots)[..depths(spots).size] + [last_core(spots) + run]

  if run.size > 0 { unmarked_run(spots, run[..run.size - 1]) }
}

proof fn break_run(
  spots: [Spot],
  run: [Spot],
  what: What,
  sections: [Section],
  before: Tally,
  after: Tally,
) {
  require are_tallies_of(sections, before, spots, before.sound_above)
  require what is not :rock, every spot in run { spot.what == what and spot.depth is none }
  require after.count() == before.count().with_break(
    if what is :rubble { run.size } else { 0 },
    if what is :gap { run.size } else { 0 },
    what is :tray_end and run.size > 0,
    run.any(spot => spot.is_noted),
  )
  claim are_tallies_of(sections, after, spots + run, before.sound_above)

  unmarked_run(spots, run)
  tallies.adding_break(last_core(spots), run, what, before.sound_above)
}

proof fn tray_ends(spots: [Spot], sections: [Section], before: Tally, after: Tally) {
  require are_tallies_of(sections, before, spots, before.sound_above)
  require after.count() == before.count().with_step(:tray_end)
  claim are_tallies_of(sections, after, spots + [Spot { what: :tray_end }], before.sound_above)
}

proof fn rock_span(
  tray: LoggedScan,
  settings: Settings,
  above: [Spot],
  start: Int,
  end: Int,
  sections: [Section],
  before: Tally,
  after: Tally,
) {
  spec spots = tray.millimeters(settings)

  require is_run(tray.scan, settings.thresholds, start, end), not ends_in_rock(above)
  require plain_scan.kind(tray.scan, settings.thresholds, start) is :rock
  require are_tallies_of(sections, before, above + spots[..start], settings.sound_above)
  require after.count() == before.count().with_rock(end - start, false)

  claim are_tallies_of(sections, after, above + spots[..end], settings.sound_above)

  (done, run) = (above + spots[..start], spots[start..end])
  unmarked_run(done, run)
  tallies.adding_rock(last_core(done), run, settings.sound_above)
}

proof fn break_span(
  tray: LoggedScan,
  settings: Settings,
  above: [Spot],
  start: Int,
  end: Int,
  sections: [Section],
  before: Tally,
  after: Tally,
) {
  spec spots = tray.millimeters(settings)
  spec kind = plain_scan.kind(tray.scan, settings.thresholds, start)

  require is_run(tray.scan, settings.thresholds, start, end), kind is :rubble | :gap | :crack
  require are_tallies_of(sections, before, above + spots[..start], settings.sound_above)
  require after.count() == before.count().with_break(
    if kind is :rubble { end - start } else { 0 },
    if kind is :rubble { 0 } else { end - start },
    false,
    spots[start..end].any(spot => spot.is_noted),
  )

  claim are_tallies_of(sections, after, above + spots[..end], settings.sound_above)

  (done, run) = (above + spots[..start], spots[start..end])
  break_run(done, run, if kind is :rubble { :rubble } else { :gap }, sections, before, after)
}

proof fn marker_span(
  tray: LoggedScan,
  settings: Settings,
  above: [Spot],
  start: Int,
  end: Int,
  sections: [Section],
  ended: Section,
  after: Tally,
) {
  spec spots = tray.millimeters(settings)

  require is_run(tray.scan, settings.thresholds, start, end)
  require plain_scan.kind(tray.scan, settings.thresholds, start) is :marker
  require are_tallies_of(sections, ended.tally, above + spots[..start], settings.sound_above)
  require tray.marker_depths.get(plain_scan.block_count(tray.scan, settings.thresholds, start))
    == ended.bottom
  require after == Tally(settings.sound_above)

  claim are_tallies_of(sections + [ended], after, above + spots[..end], settings.sound_above)

  (done, run) = (above + spots[..start + 1], spots[start + 1..end])
  break_run(done, run, :marker, sections + [ended], after, after)
}
