// Why rock with no natural note in it is all of one piece, and how more core changes the intervals.
part of plain_core

proof fn one_more_rock(above: [Spot], spots: [Spot], at: Int) {
  require 0 < at < spots.size, spots[at - 1].kind is :rock, spots[at].kind is :rock
  claim pieces(above + spots[..at + 1]).size
    == pieces(above + spots[..at]).size + Int(spots[at - 1].noted.natural)
}

proof fn unbroken_rock(above: [Spot], spots: [Spot], start: Int, end: Int) {
  require 0 < start <= end <= spots.size, every at in start - 1..end { spots[at].kind is :rock }
  require every at in start..end { not spots[at - 1].noted.natural }
  decreases end - start
  claim pieces(above + spots[..end]).size == pieces(above + spots[..start]).size

  if end > start {
    unbroken_rock(above, spots, start, end - 1)
    one_more_rock(above, spots, end - 1)  // The last millimeter adds no piece either.
  }
}

pub spec fn last_interval(spots: [Spot]) -> [Spot] { by_interval(spots)[depths(spots).size] }

// Only the last interval above and the first below are joined.
pub proof fn joined_intervals(above: [Spot], below: [Spot]) {
  spec (count, all) = (depths(above).size, by_interval(above + below))
  claim depths(above + below) == depths(above) + depths(below)
  claim all
    == by_interval(above)[..count]
      + [last_interval(above) + by_interval(below)[0]]
      + by_interval(below)[1..]

  if below.size > 0 { joined_intervals(above, below[..below.size - 1]) }
}

// Core with no block in it only lengthens the last interval.
pub proof fn unmarked_spots(spots: [Spot], added: [Spot]) {
  require every spot in added { spot.depth is none }
  claim depths(spots + added) == depths(spots)
  claim by_interval(spots + added)
    == by_interval(spots)[..depths(spots).size] + [last_interval(spots) + added]

  if added.size > 0 { unmarked_spots(spots, added[..added.size - 1]) }
}
