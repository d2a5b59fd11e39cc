// Why adding a segment at a time gives the plain core's intervals, and its disagreements.
part of ledger

proof fn segment_is_tallied(
  above: [Spot],
  segment: Segment,
  spots: [Spot],
  sections: [Section],
  before: Tally,
  after: Tally,
) {
  require are_tallies_of(sections, before, above, before.sound_above)
  require is_segment_of(segment, spots, ends_in_rock(above)), segment.kind is not :marker
  require after.count() == before.count().with_segment(segment)
  claim are_tallies_of(sections, after, above + spots, before.sound_above)

  unmarked_spots(above, spots)
  if segment.kind is :rock {
    tallies.adding_rock(last_interval(above), spots, segment.noted, before.sound_above)
  } else {
    tallies.adding_break(last_interval(above), spots, segment.kind, before.sound_above)
  }
}

proof fn block_is_tallied(
  above: [Spot],
  block: Segment,
  spots: [Spot],
  sections: [Section],
  ended: Section,
  after: Tally,
) {
  require are_tallies_of(sections, ended.tally, above, after.sound_above)
  require is_segment_of(block, spots, ends_in_rock(above)), block.kind is :marker
  require spots.first()?.depth == ended.bottom, after == Tally(after.sound_above)
  claim are_tallies_of(sections + [ended], after, above + spots, after.sound_above)

  unmarked_spots(above + [spots[0]], spots[1..])
  tallies.adding_break([], spots[1..], :marker, after.sound_above)
}

// Where in its tray the first rock is.
pub spec fn first_rock_in(spots: [Spot]) -> Int? {
  last = spots.last() else return none
  earlier = first_rock_in(spots[..spots.size - 1])
  if earlier is none and last.kind is :rock { last.at } else { earlier }
}

pub spec fn are_places_of(found: [Place], first_rock: Place?, spots: [Spot]) -> Bool {
  opaque

  found.map(place => Int(place.position)) == plain_core.disagreements(spots)
    and if first_rock is some(place) {
      first_rock_in(spots) == place.position
    } else {
      first_rock_in(spots) is none
    }
}

proof fn no_rock_no_places(spots: [Spot], added: [Spot]) {
  require every spot in added { spot.kind is not :rock }
  claim plain_core.disagreements(spots + added) == plain_core.disagreements(spots)
  claim first_rock_in(spots + added) == first_rock_in(spots)

  if added.size > 0 { no_rock_no_places(spots, added[..added.size - 1]) }
}

// Only the first millimeter of unbroken rock has a break above it.
proof fn rock_places(spots: [Spot], added: [Spot], noted: Noted) {
  require tallies.is_unbroken_rock(added, noted)
  claim plain_core.disagreements(spots + added)
    == plain_core.disagreements(spots)
      + if plain_core.notes_disagree(last_interval(spots)) { [added[0].at] } else { [] }
  claim first_rock_in(spots + added) == (first_rock_in(spots) else added[0].at)

  if added.size > 1 { rock_places(spots, added[..added.size - 1], Noted {}) }
}
