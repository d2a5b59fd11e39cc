// Holds a hole's intervals until they can be reported, in a few bytes each.
import ./core_log { Depth, Meters }
import ./interval { Interval }
import ./packed { Packed }

pub const page_size = 512

// Each interval's top is the bottom of the one before, and only the first top can be unknown.
type Page {
  top: Depth?,
  first_bottom: Depth,
  drilled: Packed,  // for all but the first
  rock: Packed,
  rubble: Packed,
  gaps: Packed,
  pieces: Packed,
  sound: Packed,
}

spec fn Page.holds(self, intervals: [Interval]) -> Bool {
  opaque

  intervals.size == page_size
    and are_in_line(intervals)
    and @top == intervals[0].top
    and intervals[0].bottom == @first_bottom
    and @drilled.numbers.size == page_size - 1
    and (every index, number in @drilled.numbers { intervals[index + 1].drilled() == number })
    and @rock.numbers == intervals.map(each => each.rock)
    and @rubble.numbers == intervals.map(each => each.rubble)
    and @gaps.numbers == intervals.map(each => each.gaps)
    and @pieces.numbers == intervals.map(each => each.pieces)
    and @sound.numbers == intervals.map(each => each.sound)
}

// Each has a bottom, and begins where the last one ended.
spec fn are_in_line(intervals: [Interval]) -> Bool {
  every index, interval in intervals {
    interval.bottom is not none and (index == 0 or interval.top == intervals[index - 1].bottom)
  }
}

pub type IntervalList {
  pages: List<Page> = [],
  recent: List<Interval> = [],
  pub readonly all: ProofOnly<List<Interval>> = proof_only([]),
}
  claim @recent.size < page_size and @all.size == @pages.size * page_size + @recent.size
  claim are_in_line(@all)
  claim every index, page in @pages { page.holds(@all[index * page_size..(index + 1) * page_size]) }
  claim @recent == @all[@pages.size * page_size..]

pub fn IntervalList.new() -> IntervalList {
  claim result.all.is_empty()

  IntervalList {}
}

pub fn IntervalList.push(edit self, interval: Interval) {
  proved require interval.bottom is not none
  proved require if @all.last() is some(last) { interval.top == last.bottom }
  claim @all == old @all + [interval]

  @all = proof_only(@all + [interval])
  @recent.push(interval)
  if @recent.size == page_size {
    @pages.push(pack(@recent))
    @recent.clear()
  }
}

// All of the pages are full but the last, which may be empty.
pub fn IntervalList.page_count(self) -> Size {
  claim result == @all.size / page_size + 1

  @pages.size + 1
}

pub fn IntervalList.page(self, index: Size) -> List<Interval> {
  require index < @page_count()

  // Every interval comes back, unchanged and in its place.
  claim result == @all[index * page_size..min((index + 1) * page_size, @all.size)]

  page = @pages.get(index) else return @recent
  unpack(page, proof_only(@all[index * page_size..(index + 1) * page_size]))
}

fn pack(intervals: [Interval]) -> Page {
  proved require intervals.size == page_size and are_in_line(intervals)
  claim result.holds(intervals)

  Page {
    top: intervals[0].top,
    first_bottom: intervals[0].bottom else panic("a marker block ended it"),
    drilled: Packed.of(
      intervals[1..],
      each => each.drilled() else panic("it's between two blocks"),
    ),
    rock: Packed.of(intervals, each => each.rock),
    rubble: Packed.of(intervals, each => each.rubble),
    gaps: Packed.of(intervals, each => each.gaps),
    pieces: Packed.of(intervals, each => each.pieces),
    sound: Packed.of(intervals, each => each.sound),
  }
}

fn unpack(page: Page, intervals: ProofOnly<List<Interval>>) -> List<Interval> {
  proved require page.holds(intervals)
  claim result == intervals

  var bottom = page.first_bottom
  List.filled_by(page_size, index => {
    invariant intervals[max(index - 1, 0)].bottom == bottom

    top: Depth? = if index == 0 { page.top } else { bottom }
    if index > 0 { bottom += Meters.units(page.drilled.get(index - 1)) }
    Interval {
      top,
      bottom,
      rock: page.rock.get(index),
      rubble: page.rubble.get(index),
      gaps: page.gaps.get(index),
      pieces: page.pieces.get(index),
      sound: page.sound.get(index),
    }
  })
}
