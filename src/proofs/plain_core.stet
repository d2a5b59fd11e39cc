// Why rock with no natural note in it is all of one piece.
part of plain_core

proof fn one_more_rock(above: [Spot], spots: [Spot], at: Int) {
  require 0 < at < spots.size, spots[at - 1].kind is :rock, spots[at].kind is :rock
  claim pieces(above + spots[..at + 1]).size
    == pieces(above + spots[..at]).size + Int(spots[at - 1].noted.natural)
}

proof fn unbroken_rock(above: [Spot], spots: [Spot], start: Int, end: Int) {
  require 0 < start <= end <= spots.size, every at in start - 1..end { spots[at].kind is :rock }
  require every at in start..end { not spots[at - 1].noted.natural }
  decreases end - start
  claim pieces(above + spots[..end]).size == pieces(above + spots[..start]).size

  if end > start {
    unbroken_rock(above, spots, start, end - 1)
    one_more_rock(above, spots, end - 1)  // The last millimeter adds no piece either.
  }
}
