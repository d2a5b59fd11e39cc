// Why the runs that are kept for the list give the same tallies as the plain core.
part of stretch

spec fn spot_count(run: Run) -> Int {
  if run.what is :tray_end { 1 } else { run.length }
}

spec fn is_run_of(run: Run, spots: [Spot], follows_rock: Bool) -> Bool {
  opaque

  is_alike = every at, spot in spots {
    spot.what == run.what and (spot.depth is not none) == (run.what is :marker and at == 0)
  }

  spots.size > 0 and spots.size == spot_count(run) and is_alike and match run.what {
    :rock => not follows_rock and tallies.is_unbroken_rock(spots, run.noted)
    :marker => notes_on(spots[1..]) == Noted {}
    else => run.noted == notes_on(spots)
  }
}

// Whether these runs, laid end to end, are that core.
pub spec fn are_runs_of(runs: [Run], spots: [Spot]) -> Bool {
  last = runs.last() else return spots.is_empty()
  split = spots.size - spot_count(last)
  split >= 0
    and is_run_of(last, spots[split..], ends_in_rock(spots[..split]))
    and are_runs_of(runs[..runs.size - 1], spots[..split])
}

proof fn one_more_run(runs: [Run], above: [Spot], run: Run, spots: [Spot]) {
  require are_runs_of(runs, above), is_run_of(run, spots, ends_in_rock(above))
  claim are_runs_of(runs + [run], above + spots)
}

spec fn has_each_depth(tray: LoggedScan, settings: Settings) -> Bool {
  plain_scan.block_count(tray.scan, settings.thresholds, tray.scan.size / 2)
    == tray.marker_depths.size
}

proof fn blocks_only_grow(scan: [u8], thresholds: Thresholds, start: Int, end: Int) {
  require 0 <= start <= end
  decreases end - start
  claim plain_scan.block_count(scan, thresholds, start)
    <= plain_scan.block_count(scan, thresholds, end)

  if end > start { blocks_only_grow(scan, thresholds, start, end - 1) }
}

proof fn span_is_run(span: PlainSpan, runs: [Run], run: Run, noted: [Note], first: Int, last: Int) {
  require span.is_whole(), not ends_in_rock(span.above), are_runs_of(runs, span.up_to(span.start))
  require are_noted(noted, span.tray, span.settings)
  require are_passed(noted, first, span.start), are_passed(noted, last, span.end)
  require run.what == what_is(span.kind()), run.length == span.end - span.start
  require has_each_depth(span.tray, span.settings)
  require run.noted == causes(noted, first, last)
  claim are_runs_of(runs + [run], span.up_to(span.end))

  if span.kind() is :rubble | :gap | :crack { notes_in_span(span, noted, first, last) }
  if span.kind() is :rock {
    notes_in_rock_span(span, noted, first, last)
    rock_spots(span)
  }

  blocks_only_grow(
    span.tray.scan,
    span.settings.thresholds,
    span.start + 1,
    span.tray.scan.size / 2,
  )
  blocks_only_grow(span.tray.scan, span.settings.thresholds, 0, span.start)
  prove span.up_to(span.end) == span.up_to(span.start) + span.spots()
  one_more_run(runs, span.up_to(span.start), run, span.spots())
}

pub proof fn joined_runs(upper: [Run], above: [Spot], lower: [Run], below: [Spot]) {
  require not ends_in_rock(above)
  claim if are_runs_of(upper, above) and are_runs_of(lower, below) {
    are_runs_of(upper + lower, above + below)
  }

  if are_runs_of(upper, above) and are_runs_of(lower, below) and lower.last() is some(last) {
    (earlier, split) = (lower[..lower.size - 1], below.size - spot_count(last))
    joined_runs(upper, above, earlier, below[..split])
  }
}

// The count of each interval's runs.
pub spec fn counts_of(runs: [Run], sound_above: Int) -> [tallies.Count] {
  claim result.size > 0

  last = runs.last() else return [tallies.count_of([], sound_above)]
  earlier = counts_of(runs[..runs.size - 1], sound_above)
  if last.what is :marker { return earlier + [tallies.count_of([], sound_above)] }
  earlier[..earlier.size - 1] + [earlier[earlier.size - 1].with_run(last)]
}

pub proof fn runs_are_counted(runs: [Run], spots: [Spot], sound_above: Int) {
  require are_runs_of(runs, spots)
  claim are_counts_of(counts_of(runs, sound_above), spots, sound_above)

  if runs.last() is some(last) {
    (earlier, split) = (runs[..runs.size - 1], spots.size - spot_count(last))
    runs_are_counted(earlier, spots[..split], sound_above)
    if last.what is :marker {
      counted_marker(
        counts_of(earlier, sound_above),
        spots[..split],
        last,
        spots[split..],
        sound_above,
      )
    } else {
      counted_run(
        counts_of(earlier, sound_above),
        spots[..split],
        last,
        spots[split..],
        sound_above,
      )
    }
  }
}

pub spec fn are_counts_of(counts: [tallies.Count], spots: [Spot], sound_above: Int) -> Bool {
  opaque

  counts.size == cores(spots).size
    and every index, count in counts { count == tallies.count_of(cores(spots)[index], sound_above) }
}

proof fn counted_run(
  counts: [tallies.Count],
  above: [Spot],
  run: Run,
  spots: [Spot],
  sound_above: Int,
) {
  require counts.size > 0, are_counts_of(counts, above, sound_above)
  require is_run_of(run, spots, ends_in_rock(above)), run.what is not :marker
  claim are_counts_of(
    counts[..counts.size - 1] + [counts[counts.size - 1].with_run(run)],
    above + spots,
    sound_above,
  )

  unmarked_run(above, spots)
  if run.what is :rock {
    tallies.adding_rock(last_core(above), spots, run.noted, sound_above)
  } else {
    tallies.adding_break(last_core(above), spots, run.what, sound_above)
  }
}

proof fn counted_marker(
  counts: [tallies.Count],
  above: [Spot],
  run: Run,
  spots: [Spot],
  sound_above: Int,
) {
  require are_counts_of(counts, above, sound_above)
  require is_run_of(run, spots, ends_in_rock(above)), run.what is :marker
  claim are_counts_of(counts + [tallies.count_of([], sound_above)], above + spots, sound_above)

  unmarked_run(above + [spots[0]], spots[1..])
  tallies.adding_break([], spots[1..], :marker, sound_above)
}
