// What the report's numbers mean, a millimeter at a time. The program is proved to match this,
// which is never run.
import ./core_log { Depth }

// A crack is a gap here.
pub spec type What = rock | rubble | gap | marker | tray_end

// One millimeter of core, or a tray's end. Only the first millimeter of a marker block has a depth.
pub spec data Spot { what: What, is_noted: Bool = false, depth: Depth? = none }

pub spec fn length_of(core: [Spot], what: What) -> Int { core.count(spot => spot.what == what) }

// All that follows the last rock.
pub spec fn last_break(core: [Spot]) -> [Spot] {
  last = core.last() else return []
  if last.what is :rock { [] } else { last_break(core[..core.size - 1]) + [last] }
}

// Whether two millimeters of rock are of one piece, given what lies between them.
pub spec fn is_one_piece(between: [Spot]) -> Bool {
  between.is_empty()
    or between.any(spot => spot.is_noted)
    or (length_of(between, :tray_end) > 0 and length_of(between, :rubble) == 0)
}

// The length of each piece, from the top down.
pub spec fn pieces(core: [Spot]) -> [Int] {
  // Each millimeter of rock is in one piece, and nothing else is.
  claim result.sum() == length_of(core, :rock)

  last = core.last() else return []
  above = core[..core.size - 1]
  earlier = pieces(above)
  if last.what is not :rock { return earlier }

  if earlier.last() is some(piece) and is_one_piece(last_break(above)) {
    earlier[..earlier.size - 1] + [piece + 1]
  } else {
    earlier + [1]
  }
}

pub spec fn sound_length(core: [Spot], sound_above: Int) -> Int {
  pieces(core).sum(piece => if piece > sound_above { piece } else { 0 })
}
