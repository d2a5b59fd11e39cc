// Holds a hole's intervals until they can be reported, in a few bytes each.
import ./core_log { Depth, Meters }
import ./interval { Interval }
import ./packed { Packed }

pub const page_size = 512

// Each interval's top is the bottom of the one before, and only the first top can be unknown.
type Page {
  top: Depth?,
  first_bottom: Depth,
  drilled: Packed,  // for all but the first
  rock: Packed,
  rubble: Packed,
  gaps: Packed,
  pieces: Packed,
  sound: Packed,
}

pub type IntervalList { pages: List<Page> = [], recent: List<Interval> = [] }

pub fn IntervalList.new() -> IntervalList { IntervalList {} }

// The interval has to have a bottom, and begin where the last one ended.
pub fn IntervalList.push(edit self, interval: Interval) {
  @recent.push(interval)
  if @recent.size == page_size {
    @pages.push(pack(@recent))
    @recent.clear()
  }
}

// All of the pages are full but the last, which may be empty.
pub fn IntervalList.page_count(self) -> Size { @pages.size + 1 }

pub fn IntervalList.page(self, index: Size) -> List<Interval> {
  require index < @page_count()

  if @pages.get(index) is some(page) { unpack(page) } else { @recent }
}

fn pack(intervals: [Interval]) -> Page {
  Page {
    top: intervals[0].top,
    first_bottom: intervals[0].bottom else panic("a marker block ended it"),
    drilled: Packed.of(
      intervals[1..],
      each => each.drilled() else panic("it's between two blocks"),
    ),
    rock: Packed.of(intervals, each => each.rock),
    rubble: Packed.of(intervals, each => each.rubble),
    gaps: Packed.of(intervals, each => each.gaps),
    pieces: Packed.of(intervals, each => each.pieces),
    sound: Packed.of(intervals, each => each.sound),
  }
}

fn unpack(page: Page) -> List<Interval> {
  var bottom = page.first_bottom
  List.filled_by(page_size, index => {
    top: Depth? = if index == 0 { page.top } else { bottom }
    if index > 0 { bottom += Meters.units(page.drilled.get(index - 1)) }
    Interval {
      top,
      bottom,
      rock: page.rock.get(index),
      rubble: page.rubble.get(index),
      gaps: page.gaps.get(index),
      pieces: page.pieces.get(index),
      sound: page.sound.get(index),
    }
  })
}
