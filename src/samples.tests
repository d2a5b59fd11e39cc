// Makes scans for the tests, and lists what was found in them.
import ./hole { Hole }
import ./interval { Interval }
import ./scan { Kind, Scan }

// A height and a brightness that the default thresholds take for each kind.
table reading_of(kind: Kind) -> (u8, u8) {
  :gap    => (0, 20)
  :rubble => (20, 110)
  :crack  => (45, 10)
  :rock   => (48, 120)
  :marker => (70, 240)
}

// Returns the scan of a tray that holds these kinds, each for so many millimeters.
pub fn scan_of(layout: [(Kind, Int)]) -> Scan {
  var bytes = List<u8>()
  for (kind, length) in layout {
    (height, brightness) = reading_of(kind)
    for _ in 0..length { bytes.extend([height, brightness]) }
  }

  bytes
}

pub fn intervals_of(hole: Hole) -> List<Interval> {
  List.filled_by(hole.page_count(), index => hole.page(index)).flatten()
}
