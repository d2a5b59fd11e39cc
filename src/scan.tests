import random
import ./samples { scan_of }

data Span { kind: Kind, length: Size }

// What an earlier tray left in the Spans mustn't matter.
fn find_spans(scan: Scan, thresholds: Thresholds) -> List<Span> {
  var found = Spans()
  found.find(scan_of([(:gap, 1), (:marker, 40), (:crack, 2), (:rock, 30)]), Thresholds {})
  found.find(scan, thresholds)
  spans = List.filled_by(found.count, index => Span {
    kind: kind_at(scan, found.start(index), thresholds),
    length: found.start(index + 1) - found.start(index),
  })

  expect found.marker_blocks == spans.count(span => span.kind is :marker)
  spans
}

fn plain_kind(height: u8, brightness: u8, thresholds: Thresholds) -> Kind {
  if height >= thresholds.marker_height and brightness >= thresholds.marker_brightness {
    return :marker
  }

  if height < thresholds.rock_height {
    return if height < thresholds.rubble_height { :gap } else { :rubble }
  }

  if brightness < thresholds.rock_brightness { :crack } else { :rock }
}

// The plain scan, a millimeter at a time. It shares no code with the fast one.
fn plain_spans(scan: [u8], thresholds: Thresholds) -> List<Span> {
  var spans = List<Span>()
  for at in 0..scan.size by 2 {
    kind = plain_kind(scan[at], scan[at + 1], thresholds)
    if spans.last()?.kind == kind {
      spans[spans.size - 1].length += 1
    } else {
      spans.push(Span { kind, length: 1 })
    }
  }

  spans
}

fn spans_of(layout: [(Kind, Int)]) -> List<(Kind, Int)> {
  find_spans(scan_of(layout), Thresholds {}).map(span => (span.kind, Int(span.length)))
}

fn default_kind(height: u8, brightness: u8) -> Kind {
  kind_at([height, brightness], 0, Thresholds {})
}

test "a reading at a threshold meets it, and one below doesn't" {
  expect default_kind(4, 255) == :gap and default_kind(5, 255) == :rubble
  expect default_kind(34, 120) == :rubble and default_kind(35, 120) == :rock
  expect default_kind(35, 39) == :crack and default_kind(35, 40) == :rock
  expect default_kind(59, 200) == :rock and default_kind(60, 200) == :marker
  expect default_kind(60, 199) == :rock and default_kind(255, 255) == :marker
}

test "an empty scan has no spans" { expect spans_of([]).is_empty() }

test "a change is found on each side of a mask's edge, and of a window's" {
  first = each(1, 63, 64, 65, 2047, 2048, 2049, 4096)
  last = each(1, 62, 63, 64, 2047, 2048)
  layout: List<(Kind, Int)> = [(:rock, first), (:crack, 1), (:marker, last)]
  expect spans_of(layout) == layout
}

test "a change at every millimeter is found, in a tray of any length" (first: u8, length: u8) {
  layout = List.filled_by(length, at => (Kind.all[(Int(first) + at) % 5], 1))
  expect spans_of(layout) == layout
}

test "any readings match the plain scan" (readings: List<(u8, u8)>, thresholds: Thresholds) {
  var bytes = List<u8>()
  for (height, brightness) in readings { bytes.extend([height, brightness]) }
  expect find_spans(bytes, thresholds) == plain_spans(bytes, thresholds)
}

// Generated lists are too short to fill many masks.
test "long scans match the plain scan" (seed: u32, thresholds: Thresholds) {
  var rng = random.new(seed), bytes = List<u8>()
  longest_span = 1 << rng.below(9)
  size = 2 * rng.below(6144)
  while bytes.size < size {
    reading = [u8(rng.below(256)), u8(rng.below(256))]
    for _ in 0..=rng.below(longest_span) { bytes.extend(reading) }
  }

  expect find_spans(bytes, thresholds) == plain_spans(bytes, thresholds)
}
