// Why stretches that were tallied apart join up into the plain intervals.
part of hole

// These are the first of the plain intervals, and `top` is the next one's.
spec fn are_first(intervals: [Interval], top: Depth?, plain: PlainHole) -> Bool {
  intervals.size <= depths(plain.spots).size
    and top == plain.top(intervals.size)
    and every index, interval in intervals { plain.has_interval(index, interval) }
}

spec fn has_followed(finished: [Interval], top: Depth?, tally: Tally, plain: PlainHole) -> Bool {
  are_first(finished, top, plain)
    and finished.size == depths(plain.spots).size
    and tally.sound_above == plain.sound_above
    and tally.is_of(last_interval(plain.spots))
}

proof fn finished_intervals_stay(
  finished: [Interval],
  top: Depth?,
  plain: PlainHole,
  below: [Spot],
) {
  require are_first(finished, top, plain)
  claim are_first(finished, top, PlainHole { ..plain, spots: plain.spots + below })
}

// What's been tallied of an interval before the stretch's part of it is appended.
spec fn carried(above: [Spot], index: Int) -> [Spot] {
  if index == 0 { last_interval(above) } else { [] }
}

proof fn appended_tally(
  above: [Spot],
  below: [Spot],
  index: Int,
  before: Tally,
  next: Tally,
  after: Tally,
) {
  require 0 <= index < by_interval(below).size, not tallies.ends_in_rock(above)
  require before.is_of(carried(above, index)), next.is_of(by_interval(below)[index])
  require next.sound_above == before.sound_above,
    after.count() == before.count().with_count(next.count())
  claim depths(above + below).size == depths(above).size + depths(below).size
  claim depths(above + below).get(depths(above).size + index) == depths(below).get(index)
  claim after.is_of(by_interval(above + below)[depths(above).size + index])

  joined_intervals(above, below)
  tallies.adding_core(carried(above, index), by_interval(below)[index], before.sound_above)
}
