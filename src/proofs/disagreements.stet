// Why a stretch's tallies are enough to find each break whose notes disagree.
part of stretch

// Where in its tray the first rock is.
pub spec fn first_rock_in(spots: [Spot]) -> Int? {
  last = spots.last() else return none
  earlier = first_rock_in(spots[..spots.size - 1])
  if earlier is none and last.kind is :rock { last.at } else { earlier }
}

pub spec fn are_places_of(found: [Place], first_rock: Place?, spots: [Spot]) -> Bool {
  opaque

  found.map(place => Int(place.position)) == plain_core.disagreements(spots)
    and if first_rock is some(place) {
      first_rock_in(spots) == place.position
    } else {
      first_rock_in(spots) is none
    }
}

proof fn no_rock_no_places(spots: [Spot], added: [Spot]) {
  require every spot in added { spot.kind is not :rock }
  claim plain_core.disagreements(spots + added) == plain_core.disagreements(spots)
  claim first_rock_in(spots + added) == first_rock_in(spots)

  if added.size > 0 { no_rock_no_places(spots, added[..added.size - 1]) }
}

// Only the first millimeter of unbroken rock has a break above it.
proof fn rock_places(spots: [Spot], added: [Spot], noted: Noted) {
  require tallies.is_unbroken_rock(added, noted)
  claim plain_core.disagreements(spots + added)
    == plain_core.disagreements(spots)
      + if plain_core.notes_disagree(last_interval(spots)) { [added[0].at] } else { [] }
  claim first_rock_in(spots + added) == (first_rock_in(spots) else added[0].at)

  if added.size > 1 { rock_places(spots, added[..added.size - 1], Noted {}) }
}

proof fn span_places(span: PlainSpan, sections: [Section], tally: Tally) {
  spec (before, after) = (span.up_to(span.start), span.up_to(span.end))
  spec is_rock = span.kind() is :rock

  require span.is_whole(), not ends_in_rock(span.above)
  require are_tallies_of(sections, tally, span.up_to(span.start), span.settings.sound_above)

  claim plain_core.disagreements(after)
    == plain_core.disagreements(before)
      + if is_rock and tally.notes_disagree() { [span.start] } else { [] }
  claim first_rock_in(after)
    == if is_rock and first_rock_in(before) is none { span.start } else { first_rock_in(before) }

  prove after == before + span.spots()
  if is_rock {
    rock_places(before, span.spots(), span.tray.speck_notes(span.settings, span.end))
    tallies.disagreement_is_counted(last_interval(before), span.settings.sound_above)
  } else {
    no_rock_no_places(before, span.spots())
  }
}

// The disagreement, if any, about the break where two stretches meet.
spec fn at_join(above: [Spot], below: [Spot], sound_above: Int) -> [Int] {
  opaque

  upper = tallies.count_of(last_interval(above), sound_above)
  lower = tallies.count_of(by_interval(below)[0], sound_above)
  if upper.notes_disagree_above(lower) { [first_rock_in(below) else 0] } else { [] }
}

proof fn joined_disagreements(above: [Spot], below: [Spot], sound_above: Int) {
  require not ends_in_rock(above), are_marked_well(below)
  claim plain_core.disagreements(above + below)
    == plain_core.disagreements(above)
      + at_join(above, below, sound_above)
      + plain_core.disagreements(below)

  if below.size > 0 {
    earlier = below[..below.size - 1]
    joined_disagreements(above, earlier, sound_above)
    one_more_below(above, below, sound_above)
  }
}

proof fn one_more_below(above: [Spot], below: [Spot], sound_above: Int) {
  require below.size > 0, not ends_in_rock(above), are_marked_well(below)

  spec earlier = below[..below.size - 1]
  spec last = below[below.size - 1]
  spec alone = plain_core.notes_disagree(last_interval(earlier))
  spec joined = plain_core.notes_disagree(last_interval(above + earlier))
  claim if last.kind is :rock and joined != alone {
    joined
      and at_join(above, earlier, sound_above).is_empty()
      and plain_core.disagreements(earlier).is_empty()
      and at_join(above, below, sound_above) == [last.at]
  } else {
    at_join(above, below, sound_above) == at_join(above, earlier, sound_above)
  }

  joined_last_break(above, earlier, sound_above)
  first_rock_is_counted(earlier, sound_above)
  prove by_interval(below)[0]
    == if depths(below).is_empty() {
      by_interval(earlier)[0] + [last]
    } else {
      by_interval(earlier)[0]
    }
}

proof fn first_rock_is_counted(spots: [Spot], sound_above: Int) {
  spec pieces = tallies.count_of(by_interval(spots)[0], sound_above).pieces
  claim if pieces > 0 { first_rock_in(spots) is not none }
  claim if depths(spots).is_empty() and pieces == 0 {
    first_rock_in(spots) is none and plain_core.disagreements(spots).is_empty()
  }

  if spots.size > 0 { first_rock_is_counted(spots[..spots.size - 1], sound_above) }
}

// No rock has a depth written on it.
spec fn are_marked_well(spots: [Spot]) -> Bool {
  every spot in spots { spot.kind is not :rock or spot.depth is none }
}

proof fn trays_are_marked_well(trays: [LoggedScan], settings: Settings) {
  claim are_marked_well(laid_out(trays, settings))

  if trays.size > 0 { trays_are_marked_well(trays[..trays.size - 1], settings) }
}

proof fn joined_last_break(above: [Spot], below: [Spot], sound_above: Int) {
  spec upper = tallies.count_of(last_interval(above), sound_above)
  spec lower = tallies.count_of(by_interval(below)[0], sound_above)

  require not ends_in_rock(above)

  claim if depths(below).is_empty() and lower.pieces == 0 {
    not plain_core.notes_disagree(last_interval(below))
      and plain_core.notes_disagree(last_interval(above + below))
        == upper.notes_disagree_above(lower.with_rock(1, false))
  } else {
    plain_core.notes_disagree(last_interval(above + below))
      == plain_core.notes_disagree(last_interval(below))
  }

  joined_intervals(above, below)
  tallies.adding_core(last_interval(above), by_interval(below)[0], sound_above)
  tallies.disagreement_is_counted(last_interval(below), sound_above)
  tallies.disagreement_is_counted(last_interval(above + below), sound_above)
}
