// What's met on the way along a tray.
part proofs/segment

import ./notes { Noted }
import ./plain_core { Spot, by_interval, last_interval, notes_on, unmarked_spots }
import ./tally as tallies { ends_in_rock }

// A crack is a gap here, unless it's a speck, which is part of the rock. The first two are in
// Kind's order, which makes them quicker to convert.
pub type SegmentKind = gap | rubble | rock | marker | tray_end

// A span of a tray with its notes, or either end of the tray, which has no length. Rock has notes
// if it ends in a noted speck, and they're about the break below it.
pub data Segment { kind: SegmentKind, length: Size = 0, noted: Noted = Noted {} }
