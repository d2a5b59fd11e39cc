// Follows the core down a hole, a stretch at a time, and divides it into intervals at the marker
// blocks.
import ./core_log { Depth }
import ./interval { Interval }
import ./interval_list { IntervalList, page_size }
import ./stretch { Settings, StrayNote, Stretch }
import ./tally { Tally }

// How much of each kind the trays hold, in millimeters.
pub data Lengths { rock: Size = 0, rubble: Size = 0, gaps: Size = 0, markers: Size = 0 }

spec fn Lengths.sum(self) -> Int { @rock + @rubble + @gaps + @markers }

pub spec fn Lengths.are_of(self, intervals: [Interval]) -> Bool {
  @rock == intervals.sum(each => each.rock)
    and @rubble == intervals.sum(each => each.rubble)
    and @gaps == intervals.sum(each => each.gaps)
}

pub type Hole {
  pub readonly settings: Settings,
  pub readonly scanned: Size = 0,
  pub readonly stray_notes: List<StrayNote> = [],
  finished: IntervalList = IntervalList(),
  passed: Lengths = Lengths {},  // the finished intervals, and their marker blocks
  top: Depth?,                   // where the interval that's being tallied began
  tally: Tally,
}
  claim @scanned == @passed.sum() + @tally.length()
  claim if @finished.all.last() is some(last) { last.bottom == @top }
  claim @passed.are_of(@finished.all)

pub fn Hole.new(start: Depth?, settings: Settings) -> Hole {
  claim result.scanned == 0

  Hole { settings, top: start, tally: Tally(settings.sound_above) }
}

// Adds the stretch that comes next down the hole.
pub fn Hole.add(edit self, take stretch: Stretch) {
  claim @scanned == old @scanned + stretch.scanned

  for index, section in stretch.sections {
    invariant @passed.sum() + @tally.length()
      == @scanned + stretch.sections[..index].sum(each => each.tally.length())
    invariant if @finished.all.last() is some(last) { last.bottom == @top }
    invariant @passed.are_of(@finished.all)

    @tally.append(section.tally)
    @finished.push(interval_of(@tally, @top, section.bottom))
    @passed = @passed.plus(@tally)
    @top = section.bottom
    @tally = Tally(@settings.sound_above)
  }

  @tally.append(stretch.rest)
  @passed.markers += stretch.markers
  @scanned += stretch.scanned
  @stray_notes.append(stretch.into_stray_notes())
}

fn interval_of(tally: Tally, top: Depth?, bottom: Depth?) -> Interval {
  Interval {
    top,
    bottom,
    rock: tally.rock,
    rubble: tally.rubble,
    gaps: tally.gaps,
    pieces: tally.pieces,
    sound: tally.sound(),
  }
}

// The intervals from the top down. The last is whatever follows the last marker block.
pub spec fn Hole.intervals(self) -> [Interval] { @finished.all + [interval_of(@tally, @top, none)] }

pub fn Hole.page_count(self) -> Size {
  claim result == @intervals().size.ceil_div(page_size)

  @finished.page_count()
}

pub fn Hole.page(self, index: Size) -> List<Interval> {
  require index < @page_count()
  claim result == @intervals()[index * page_size..min((index + 1) * page_size, @intervals().size)]

  var intervals = @finished.page(index)
  if index == @page_count() - 1 { intervals.push(interval_of(@tally, @top, none)) }
  intervals
}

pub fn Hole.lengths(self) -> Lengths {
  claim result.rock + result.rubble + result.gaps + result.markers == @scanned

  // The running totals are those of the intervals, so none can be lost from one and not the other.
  claim result.are_of(@intervals())

  @passed.plus(@tally)
}

fn Lengths.plus(self, tally: Tally) -> Lengths {
  Lengths {
    rock: @rock + tally.rock,
    rubble: @rubble + tally.rubble,
    gaps: @gaps + tally.gaps,
    markers: @markers,
  }
}
