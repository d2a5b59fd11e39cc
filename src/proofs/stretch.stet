// Why two stretches' tallies show whether notes disagree about the break where they meet.
part of stretch

pub proof fn trays_end_in_no_rock(trays: [LoggedScan], settings: Settings) {
  claim not ends_in_rock(laid_out(trays, settings))
}

// The disagreement, if any, about the break where two stretches meet.
spec fn at_join(above: [Spot], below: [Spot], sound_above: Int) -> [Int] {
  opaque

  upper = tallies.count_of(last_interval(above), sound_above)
  lower = tallies.count_of(by_interval(below)[0], sound_above)
  if upper.notes_disagree_above(lower) { [first_rock_in(below) else 0] } else { [] }
}

proof fn joined_disagreements(above: [Spot], below: [Spot], sound_above: Int) {
  require not ends_in_rock(above), are_marked_well(below)
  claim plain_core.disagreements(above + below)
    == plain_core.disagreements(above)
      + at_join(above, below, sound_above)
      + plain_core.disagreements(below)

  if below.size > 0 {
    earlier = below[..below.size - 1]
    joined_disagreements(above, earlier, sound_above)
    one_more_below(above, below, sound_above)
  }
}

proof fn one_more_below(above: [Spot], below: [Spot], sound_above: Int) {
  require below.size > 0, not ends_in_rock(above), are_marked_well(below)

  spec earlier = below[..below.size - 1]
  spec last = below[below.size - 1]
  spec alone = plain_core.notes_disagree(last_interval(earlier))
  spec joined = plain_core.notes_disagree(last_interval(above + earlier))
  claim if last.kind is :rock and joined != alone {
    joined
      and at_join(above, earlier, sound_above).is_empty()
      and plain_core.disagreements(earlier).is_empty()
      and at_join(above, below, sound_above) == [last.at]
  } else {
    at_join(above, below, sound_above) == at_join(above, earlier, sound_above)
  }

  joined_last_break(above, earlier, sound_above)
  first_rock_is_counted(earlier, sound_above)
  prove by_interval(below)[0]
    == if depths(below).is_empty() {
      by_interval(earlier)[0] + [last]
    } else {
      by_interval(earlier)[0]
    }
}

proof fn first_rock_is_counted(spots: [Spot], sound_above: Int) {
  spec pieces = tallies.count_of(by_interval(spots)[0], sound_above).pieces
  claim if pieces > 0 { first_rock_in(spots) is not none }
  claim if depths(spots).is_empty() and pieces == 0 {
    first_rock_in(spots) is none and plain_core.disagreements(spots).is_empty()
  }

  if spots.size > 0 { first_rock_is_counted(spots[..spots.size - 1], sound_above) }
}

// No rock has a depth written on it.
spec fn are_marked_well(spots: [Spot]) -> Bool {
  every spot in spots { spot.kind is not :rock or spot.depth is none }
}

proof fn trays_are_marked_well(trays: [LoggedScan], settings: Settings) {
  claim are_marked_well(laid_out(trays, settings))

  if trays.size > 0 { trays_are_marked_well(trays[..trays.size - 1], settings) }
}

proof fn joined_last_break(above: [Spot], below: [Spot], sound_above: Int) {
  spec upper = tallies.count_of(last_interval(above), sound_above)
  spec lower = tallies.count_of(by_interval(below)[0], sound_above)

  require not ends_in_rock(above)

  claim if depths(below).is_empty() and lower.pieces == 0 {
    not plain_core.notes_disagree(last_interval(below))
      and plain_core.notes_disagree(last_interval(above + below))
        == upper.notes_disagree_above(lower.with_rock(1, false))
  } else {
    plain_core.notes_disagree(last_interval(above + below))
      == plain_core.notes_disagree(last_interval(below))
  }

  joined_intervals(above, below)
  tallies.adding_core(last_interval(above), by_interval(below)[0], sound_above)
  tallies.disagreement_is_counted(last_interval(below), sound_above)
  tallies.disagreement_is_counted(last_interval(above + below), sound_above)
}
