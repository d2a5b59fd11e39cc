// The plain scan, a millimeter at a time, which the fast one is proved to match. It's never run.
import ./scan { Kind, Thresholds }

// A millimeter is the first of these that fits.
pub spec fn kind(scan: [u8], thresholds: Thresholds, at: Int) -> Kind {
  opaque

  (height, brightness) = (scan.get(2 * at) else 0, scan.get(2 * at + 1) else 0)
  if height >= thresholds.marker_height and brightness >= thresholds.marker_brightness {
    return :marker
  }

  if height < thresholds.rock_height {
    return if height < thresholds.rubble_height { :gap } else { :rubble }
  }

  if brightness < thresholds.rock_brightness { :crack } else { :rock }
}

pub spec fn begins_span(scan: [u8], thresholds: Thresholds, at: Int) -> Bool {
  at == 0 or kind(scan, thresholds, at) != kind(scan, thresholds, at - 1)
}

pub spec fn begins_block(scan: [u8], thresholds: Thresholds, at: Int) -> Bool {
  kind(scan, thresholds, at) is :marker and begins_span(scan, thresholds, at)
}

// Where each span begins, in the first `end` millimeters.
pub spec fn span_starts(scan: [u8], thresholds: Thresholds, end: Int) -> [Int] {
  if end <= 0 { return [] }
  earlier = span_starts(scan, thresholds, end - 1)
  if begins_span(scan, thresholds, end - 1) { earlier + [end - 1] } else { earlier }
}

// How many marker blocks begin in the first `end` millimeters.
pub spec fn block_count(scan: [u8], thresholds: Thresholds, end: Int) -> Int {
  if end <= 0 { return 0 }
  block_count(scan, thresholds, end - 1) + Int(begins_block(scan, thresholds, end - 1))
}

// A speck is a whole crack, at most `max_speck` long, with rock directly on both sides of it.
pub spec fn is_speck(
  scan: [u8],
  thresholds: Thresholds,
  max_speck: Int,
  start: Int,
  end: Int,
) -> Bool {
  opaque

  0 < start < end < scan.size / 2
    and end - start <= max_speck
    and kind(scan, thresholds, start - 1) is :rock
    and kind(scan, thresholds, end) is :rock
    and every at in start..end { kind(scan, thresholds, at) is :crack }
}

pub spec fn is_in_speck(scan: [u8], thresholds: Thresholds, max_speck: Int, at: Int) -> Bool {
  opaque

  any start in 0..=at {
    any end in at + 1..scan.size / 2 { is_speck(scan, thresholds, max_speck, start, end) }
  }
}

pub spec fn is_broken(scan: [u8], thresholds: Thresholds, at: Int) -> Bool {
  0 <= at < scan.size / 2 and kind(scan, thresholds, at) is :crack | :gap | :rubble
}

// The core is also broken at each end of a tray.
pub spec fn is_break(scan: [u8], thresholds: Thresholds, at: Int) -> Bool {
  at == 0 or at == scan.size / 2 or is_broken(scan, thresholds, at)
}

// A note on or between two faces misses by 0, and any other by its distance to the nearer face.
pub spec fn miss_between(note: Int, upper: Int, lower: Int) -> Int {
  if upper <= note <= lower { 0 } else { min((note - upper).abs(), (note - lower).abs()) }
}

// A broken millimeter has a face on each side, but a tray's end has no length.
pub spec fn miss(scan: [u8], thresholds: Thresholds, note: Int, at: Int) -> Int {
  miss_between(note, at, at + Int(is_broken(scan, thresholds, at)))
}

// A note is about the nearest break within the tolerance, or the shallower of two.
pub spec fn is_about(
  scan: [u8],
  thresholds: Thresholds,
  tolerance: Int,
  note: Int,
  at: Int,
) -> Bool {
  opaque

  distance = miss(scan, thresholds, note, at)
  is_break(scan, thresholds, at) and distance <= tolerance and every other in 0..=scan.size / 2 {
    if is_break(scan, thresholds, other) {
      if other < at {
        miss(scan, thresholds, note, other) > distance
      } else {
        miss(scan, thresholds, note, other) >= distance
      }
    }
  }
}

// A stray note has no break within the tolerance.
pub spec fn is_stray(scan: [u8], thresholds: Thresholds, tolerance: Int, note: Int) -> Bool {
  opaque

  every at in 0..=scan.size / 2 {
    not is_break(scan, thresholds, at) or miss(scan, thresholds, note, at) > tolerance
  }
}

// A note that's near enough to either face of a whole crack, gap or run of rubble isn't stray, and
// goes to no break that's further off.
pub proof fn both_faces_count(
  scan: [u8],
  thresholds: Thresholds,
  tolerance: Int,
  note: Int,
  upper: Int,
  lower: Int,
) {
  spec distance = miss_between(note, upper, lower)

  require upper < lower, every at in upper..lower { is_broken(scan, thresholds, at) }
  require distance <= tolerance

  claim not is_stray(scan, thresholds, tolerance, note)
  claim every at: Int {
    if is_about(scan, thresholds, tolerance, note, at) {
      miss(scan, thresholds, note, at) <= distance
    }
  }
}
