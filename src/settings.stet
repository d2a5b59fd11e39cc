// What the command's options choose, and their defaults. Lengths are in millimeters.
import ./scan { Thresholds }

pub data Settings {
  sound_above: Size = 100,
  note_tolerance: Size = 5,
  max_speck: Size = 0,
  thresholds: Thresholds = Thresholds {},
  keeps_segments: Bool = false,  // Only the list needs them.
}
