// Why the segments that are kept for the list give the same tallies as the plain core.
part of segment

spec fn spot_count(segment: Segment) -> Int {
  if segment.kind is :tray_end { 1 } else { segment.length }
}

pub spec fn is_segment_of(segment: Segment, spots: [Spot], follows_rock: Bool) -> Bool {
  opaque

  is_alike = every at, spot in spots {
    spot.kind == segment.kind and (spot.depth is not none) == (segment.kind is :marker and at == 0)
  }

  spots.size > 0 and spots.size == spot_count(segment) and is_alike and match segment.kind {
    :rock => not follows_rock and tallies.is_unbroken_rock(spots, segment.noted)
    :marker => notes_on(spots[1..]) == Noted {}
    else => segment.noted == notes_on(spots)
  }
}

// Whether these segments, laid end to end, are that core.
pub spec fn are_segments_of(segments: [Segment], spots: [Spot]) -> Bool {
  last = segments.last() else return spots.is_empty()
  split = spots.size - spot_count(last)
  split >= 0
    and is_segment_of(last, spots[split..], ends_in_rock(spots[..split]))
    and are_segments_of(segments[..segments.size - 1], spots[..split])
}

pub proof fn joined_segments(upper: [Segment], above: [Spot], lower: [Segment], below: [Spot]) {
  require not ends_in_rock(above)
  claim if are_segments_of(upper, above) and are_segments_of(lower, below) {
    are_segments_of(upper + lower, above + below)
  }

  if are_segments_of(upper, above)
      and are_segments_of(lower, below)
      and lower.last() is some(last) {
    (earlier, split) = (lower[..lower.size - 1], below.size - spot_count(last))
    joined_segments(upper, above, earlier, below[..split])
  }
}

// The count of each interval's segments.
pub spec fn counts_of(segments: [Segment], sound_above: Int) -> [tallies.Count] {
  claim result.size > 0

  last = segments.last() else return [tallies.count_of([], sound_above)]
  earlier = counts_of(segments[..segments.size - 1], sound_above)
  if last.kind is :marker { return earlier + [tallies.count_of([], sound_above)] }
  earlier[..earlier.size - 1] + [earlier[earlier.size - 1].with_segment(last)]
}

pub proof fn segments_are_counted(segments: [Segment], spots: [Spot], sound_above: Int) {
  require are_segments_of(segments, spots)
  claim are_counts_of(counts_of(segments, sound_above), spots, sound_above)

  if segments.last() is some(last) {
    (earlier, split) = (segments[..segments.size - 1], spots.size - spot_count(last))
    segments_are_counted(earlier, spots[..split], sound_above)
    if last.kind is :marker {
      counted_marker(
        counts_of(earlier, sound_above),
        spots[..split],
        last,
        spots[split..],
        sound_above,
      )
    } else {
      counted_segment(
        counts_of(earlier, sound_above),
        spots[..split],
        last,
        spots[split..],
        sound_above,
      )
    }
  }
}

pub spec fn are_counts_of(counts: [tallies.Count], spots: [Spot], sound_above: Int) -> Bool {
  opaque

  counts.size == by_interval(spots).size and every index, count in counts {
    count == tallies.count_of(by_interval(spots)[index], sound_above)
  }
}

proof fn counted_segment(
  counts: [tallies.Count],
  above: [Spot],
  segment: Segment,
  spots: [Spot],
  sound_above: Int,
) {
  require counts.size > 0, are_counts_of(counts, above, sound_above)
  require is_segment_of(segment, spots, ends_in_rock(above)), segment.kind is not :marker
  claim are_counts_of(
    counts[..counts.size - 1] + [counts[counts.size - 1].with_segment(segment)],
    above + spots,
    sound_above,
  )

  unmarked_spots(above, spots)
  if segment.kind is :rock {
    tallies.adding_rock(last_interval(above), spots, segment.noted, sound_above)
  } else {
    tallies.adding_break(last_interval(above), spots, segment.kind, sound_above)
  }
}

proof fn counted_marker(
  counts: [tallies.Count],
  above: [Spot],
  segment: Segment,
  spots: [Spot],
  sound_above: Int,
) {
  require are_counts_of(counts, above, sound_above)
  require is_segment_of(segment, spots, ends_in_rock(above)), segment.kind is :marker
  claim are_counts_of(counts + [tallies.count_of([], sound_above)], above + spots, sound_above)

  unmarked_spots(above + [spots[0]], spots[1..])
  tallies.adding_break([], spots[1..], :marker, sound_above)
}
