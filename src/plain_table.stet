// What the report has to say of a hole's intervals. The program is proved to match this, which is
// never run.
import ./interval { Interval }

spec fn recovered(interval: Interval) -> Int { interval.rock + interval.rubble }

spec fn drilled(interval: Interval) -> Int? {
  (try interval.bottom).units - (try interval.top).units
}

// More came up than was drilled, or there's no depth to check it against.
pub spec fn is_flagged(interval: Interval) -> Bool {
  recovered(interval) > (drilled(interval) else 0)
}

// The total is of the intervals whose depths are known.
pub spec fn is_total(total: Interval?, intervals: [Interval]) -> Bool {
  opaque

  known = intervals.filter(each => drilled(each) is not none)
  sum = total else return known.is_empty()
  known.size > 0
    and sum.top == known[0].top
    and sum.bottom == known[known.size - 1].bottom
    and sum.rock == known.sum(each => each.rock)
    and sum.rubble == known.sum(each => each.rubble)
    and sum.gaps == known.sum(each => each.gaps)
    and sum.pieces == known.sum(each => each.pieces)
    and sum.sound == known.sum(each => each.sound)
}
