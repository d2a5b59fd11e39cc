import random

test "intervals come back unchanged, on each side of a page's end" {
  count = each(0, 1, page_size - 1, page_size, page_size + 1, 2 * page_size + 7)
  var top: Depth? = each(none, Meters.units(5))
  var rng = random.new(count), list = IntervalList(), plain = List<Interval>()
  for _ in 0..count {
    bottom: Depth = (top else 0.0) + Meters.units(1 + rng.below(1 << 40))
    interval = Interval {
      top,
      bottom,
      rock: rng.below(1 << 56),
      rubble: rng.below(3),
      gaps: 1000 + rng.below(100),
      pieces: 7,
      sound: rng.below(3000),
    }

    list.push(interval)
    plain.push(interval)
    top = bottom
  }

  expect List.filled_by(list.page_count(), index => list.page(index)).flatten() == plain
}
