// What's met on the way along a tray.
import ./notes { Noted }

// A crack is a gap here, unless it's a speck, which is part of the rock.
pub type SegmentKind = rock | rubble | gap | marker | tray_end

// A span of a tray with its notes, or either end of the tray, which has no length. Rock has notes
// if it ends in a noted speck, and they're about the break below it.
pub data Segment { kind: SegmentKind, length: Size = 0, noted: Noted = Noted {} }
