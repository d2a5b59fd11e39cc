// Follows the core down a hole, a stretch at a time, and divides it into intervals at the marker
// blocks.
import ./core_log { Depth }
import ./interval { Interval }
import ./interval_list { IntervalList }
import ./stretch { Settings, StrayNote, Stretch }
import ./tally { Tally }

// How much of each kind the trays hold, in millimeters.
pub data Lengths { rock: Size = 0, rubble: Size = 0, gaps: Size = 0, markers: Size = 0 }

spec fn Lengths.sum(self) -> Int { @rock + @rubble + @gaps + @markers }

pub type Hole {
  pub readonly settings: Settings,
  pub readonly scanned: Size = 0,
  pub readonly stray_notes: List<StrayNote> = [],
  finished: IntervalList = IntervalList(),
  passed: Lengths = Lengths {},  // the finished intervals, and their marker blocks
  top: Depth?,                   // where the interval that's being tallied began
  tally: Tally,
}
  claim @scanned == @passed.sum() + @tally.length()

pub fn Hole.new(start: Depth?, settings: Settings) -> Hole {
  claim result.scanned == 0

  Hole { settings, top: start, tally: Tally(settings.sound_above) }
}

// Adds the stretch that comes next down the hole.
pub fn Hole.add(edit self, take stretch: Stretch) {
  claim @scanned == old @scanned + stretch.scanned

  for index, section in stretch.sections {
    invariant @passed.sum() + @tally.length()
      == @scanned + stretch.sections[..index].sum(each => each.tally.length())

    @tally.append(section.tally)
    @finished.push(interval_of(@tally, @top, section.bottom))
    @passed = @passed.plus(@tally)
    @top = section.bottom
    @tally = Tally(@settings.sound_above)
  }

  @tally.append(stretch.rest)
  @passed.markers += stretch.markers
  @scanned += stretch.scanned
  @stray_notes.append(stretch.into_stray_notes())
}

fn interval_of(tally: Tally, top: Depth?, bottom: Depth?) -> Interval {
  Interval {
    top,
    bottom,
    rock: tally.rock,
    rubble: tally.rubble,
    gaps: tally.gaps,
    pieces: tally.pieces,
    sound: tally.sound(),
  }
}

pub fn Hole.page_count(self) -> Size { @finished.page_count() }

// The pages have the intervals from the top down. The last interval is whatever follows the last
// marker block.
pub fn Hole.page(self, index: Size) -> List<Interval> {
  require index < @page_count()

  var intervals = @finished.page(index)
  if index == @page_count() - 1 { intervals.push(interval_of(@tally, @top, none)) }
  intervals
}

pub fn Hole.lengths(self) -> Lengths {
  claim result.rock + result.rubble + result.gaps + result.markers == @scanned

  @passed.plus(@tally)
}

fn Lengths.plus(self, tally: Tally) -> Lengths {
  Lengths {
    rock: @rock + tally.rock,
    rubble: @rubble + tally.rubble,
    gaps: @gaps + tally.gaps,
    markers: @markers,
  }
}
