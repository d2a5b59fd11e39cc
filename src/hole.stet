// Follows the core down a hole, a stretch at a time, and divides it into intervals at the marker
// blocks.
import ./core_log { Depth }
import ./interval { Interval }
import ./stretch { Settings, StrayNote, Stretch }
import ./tally { Tally }

// How much of each kind the trays hold, in millimeters.
pub data Lengths { rock: Size, rubble: Size, gaps: Size, markers: Size }

pub type Hole {
  pub readonly settings: Settings,
  pub readonly scanned: Size = 0,
  pub readonly stray_notes: List<StrayNote> = [],
  markers: Size = 0,
  finished: List<Interval> = [],
  top: Depth?,  // where the interval that's being tallied began
  tally: Tally,
}
  tested claim @scanned == accounted_for(@finished, @tally, @markers)

spec fn accounted_for(finished: [Interval], tally: Tally, markers: Int) -> Int {
  finished.sum(each => each.rock)
    + tally.rock
    + finished.sum(each => each.rubble)
    + tally.rubble
    + finished.sum(each => each.gaps)
    + tally.gaps
    + markers
}

pub fn Hole.new(start: Depth?, settings: Settings) -> Hole {
  claim result.scanned == 0

  Hole { settings, top: start, tally: Tally(settings.sound_above) }
}

// Adds the stretch that comes next down the hole.
pub fn Hole.add(edit self, stretch: Stretch) {
  tested claim @scanned == old @scanned + stretch.scanned

  for section in stretch.sections {
    @tally.append(section.tally)
    @finished.push(interval_of(@tally, @top, section.bottom))
    @top = section.bottom
    @tally = Tally(@settings.sound_above)
  }

  @tally.append(stretch.rest)
  @stray_notes.extend(stretch.stray_notes)
  @markers += stretch.markers
  @scanned += stretch.scanned
}

fn interval_of(tally: Tally, top: Depth?, bottom: Depth?) -> Interval {
  Interval {
    top,
    bottom,
    rock: tally.rock,
    rubble: tally.rubble,
    gaps: tally.gaps,
    pieces: tally.pieces,
    sound: tally.sound(),
  }
}

// Returns the intervals from the top down. The last is whatever follows the last marker block.
pub fn Hole.intervals(self) -> List<Interval> { @finished + [interval_of(@tally, @top, none)] }

pub fn Hole.lengths(self) -> Lengths {
  tested claim result.rock + result.rubble + result.gaps + result.markers == @scanned

  intervals = @intervals()
  Lengths {
    rock: intervals.sum(each => each.rock),
    rubble: intervals.sum(each => each.rubble),
    gaps: intervals.sum(each => each.gaps),
    markers: @markers,
  }
}
