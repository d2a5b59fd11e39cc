// Says what lies along a tray, from its scan.
//
// A scan has two bytes for each millimeter: the height above the tray's floor, and then the
// brightness.
import masks

pub type Kind = gap | rubble | crack | rock | marker

// A stretch of a tray that's all of one kind, with its length in millimeters.
pub data Span { kind: Kind, length: Size }

// Each is the lowest reading that meets it.
pub data Thresholds {
  rubble_height: u8 = 5,
  rock_height: u8 = 35,
  rock_brightness: u8 = 40,
  marker_height: u8 = 60,
  marker_brightness: u8 = 200,
}

// Half of a millimeter's reading means that the file was cut short.
pub type Scan = List<u8> where it.size % 2 == 0

// How many millimeters are classified at a time. Their kinds stay in the processor's first cache.
const batch_size = 2048

// How many millimeters one mask covers.
const lanes = 64

// A kind's position in Kind.all. Vectors hold these, since a loop over Kinds isn't vectorized.
type Code = u8

inline fn code_of(kind: Kind) -> Code { u8(Int(kind)) }

// Each `if` only chooses between values, so that a loop over this becomes vector comparisons.
inline fn classify(height: u8, brightness: u8, thresholds: Thresholds) -> Code {
  is_marker = (height >= thresholds.marker_height) & (brightness >= thresholds.marker_brightness)
  tall = if brightness >= thresholds.rock_brightness { code_of(:rock) } else { code_of(:crack) }
  low = if height >= thresholds.rubble_height { code_of(:rubble) } else { code_of(:gap) }
  core = if height >= thresholds.rock_height { tall } else { low }
  if is_marker { code_of(:marker) } else { core }
}

pub fn kind_at(scan: Scan, position: Size, thresholds: Thresholds) -> Kind {
  require position < scan.size / 2

  Kind.all[classify(scan[2 * position], scan[2 * position + 1], thresholds)]
}

// Returns the tray's spans in order. No span is empty, and neighbors are of different kinds.
pub simd fn find_spans(scan: Scan, thresholds: Thresholds) -> List<Span> {
  claim result.sum(span => span.length) == scan.size / 2

  var spans = List<Span>()
  length = scan.size / 2
  if length == 0 { return spans }

  // codes[0] is the millimeter before the batch, so that a change at the batch's edge is seen.
  var codes = [classify(scan[0], scan[1], thresholds); 1 + batch_size]
  var span_start: Size = 0
  for batch_start in 0..length by batch_size {
    invariant spans.sum(span => span.length) == span_start

    count = min(batch_size, length - batch_start)
    readings = scan[2 * batch_start..2 * (batch_start + count)]
    for i in 0..count {
      codes[1 + i] = classify(readings[2 * i], readings[2 * i + 1], thresholds)
    }

    // Repeating the last kind fills a short batch's last mask, and adds no change to it.
    last = codes[count]
    codes[1 + count..1 + count.round_up(lanes)].fill(last)

    for at in 0..count by lanes {
      var changes = masks.bitmask_x64(k => codes[at + k] != codes[at + k + 1])
      while changes != 0 {
        invariant spans.sum(span => span.length) == span_start

        offset = at + masks.first_set_bit(changes)
        span_end = batch_start + offset
        spans.push(Span { kind: Kind.all[codes[offset]], length: span_end - span_start })
        span_start = span_end
        changes = masks.clear_first_set_bit(changes)
      }
    }

    codes[0] = last
  }

  spans.push(Span { kind: Kind.all[codes[0]], length: length - span_start })
  spans
}
