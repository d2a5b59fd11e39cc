// What came up between two depths, and whether that needs a second look. Lengths are in
// millimeters.
import ./core_log { Depth }

// The top is unknown above the first marker block if the log has no start, and the bottom is
// unknown below the last one.
pub data Interval {
  top: Depth?,
  bottom: Depth?,
  rock: Size = 0,
  rubble: Size = 0,
  gaps: Size = 0,
  pieces: Size = 0,
  sound: Size = 0,
}

pub type Flag = over_recovered(excess: Int) | depth_unknown

pub fn Interval.drilled(self) -> Int? { (try @bottom - try @top).units }

pub fn Interval.recovered(self) -> Size { @rock + @rubble }

// The space before the first marker block and after the last is often empty.
pub fn Interval.has_row(self) -> Bool { @drilled() is not none or @recovered() > 0 }

pub fn Interval.flag(self) -> Flag? {
  // Even one millimeter too many is flagged, with all of the excess, and nothing else is.
  claim if @top is some(top) and @bottom is some(bottom) {
    excess = @rock + @rubble - (bottom.units - top.units)
    if excess > 0 { result is some(:over_recovered(n)) and n == excess } else { result is none }
  }

  // Core can't escape that check unnoticed by having no depth.
  claim if (@top is none or @bottom is none) and @rock + @rubble > 0 { result == :depth_unknown }

  drilled = @drilled() else return if @recovered() > 0 { :depth_unknown } else { none }
  if @recovered() > drilled { :over_recovered(@recovered() - drilled) } else { none }
}
