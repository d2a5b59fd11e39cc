// Says what lies along a tray, from its scan.
//
// A scan has two bytes for each millimeter: the height above the tray's floor, and then the
// brightness.
part proofs/scan

import masks
import ./plain_scan

pub type Kind = gap | rubble | crack | rock | marker

// Each is the lowest reading that meets it.
pub data Thresholds {
  rubble_height: u8 = 5,
  rock_height: u8 = 35,
  rock_brightness: u8 = 40,
  marker_height: u8 = 60,
  marker_brightness: u8 = 200,
}

// Half of a millimeter's reading means that the file was cut short.
pub type Scan = List<u8> where it.size % 2 == 0

// How many millimeters one mask covers.
const lanes = 64

// How many millimeters are searched between checks that there's room for their spans.
const window_size = 1024

// How far ahead a scan is fetched into the cache.
const prefetch_bytes = 2048

// Each `if` only chooses between values, so that there's no branch to predict.
pub inline fn kind_at(scan: Scan, position: Size, thresholds: Thresholds) -> Kind {
  require position < scan.size / 2
  claim result == plain_scan.kind(scan, thresholds, position)

  (height, brightness) = (scan[2 * position], scan[2 * position + 1])
  is_marker = (height >= thresholds.marker_height) & (brightness >= thresholds.marker_brightness)
  tall: Kind = if brightness >= thresholds.rock_brightness { :rock } else { :crack }
  low: Kind = if height >= thresholds.rubble_height { :rubble } else { :gap }
  core = if height >= thresholds.rock_height { tall } else { low }
  if is_marker { :marker } else { core }
}

// The kinds of 64 millimeters, with a bit for each in each mask. A marker has all three bits set.
data Block {
  marker: u64 = 0,
  tall: u64 = 0,   // rock or a crack
  solid: u64 = 0,  // rock or rubble
}

inline fn classify(readings: [u8], thresholds: Thresholds) -> Block {
  require readings.size == 2 * lanes
  claim result.is_at(readings, thresholds, 0)

  var heights = [u8(0); lanes], brightnesses = [u8(0); lanes]
  for k in 0..lanes { heights[k] = readings[2 * k] }
  for k in 0..lanes { brightnesses[k] = readings[2 * k + 1] }

  marker = masks.bitmask_x64(k => {
    (heights[k] >= thresholds.marker_height) & (brightnesses[k] >= thresholds.marker_brightness)
  })

  tall = masks.bitmask_x64(k => heights[k] >= thresholds.rock_height)
  raised = masks.bitmask_x64(k => heights[k] >= thresholds.rubble_height)
  bright = masks.bitmask_x64(k => brightnesses[k] >= thresholds.rock_brightness)
  Block { marker, tall: tall | marker, solid: (tall & bright) | (~tall & raised) | marker }
}

// Returns the bits that differ from the bit before them.
inline fn flips(mask: u64, previous: u64) -> u64 {
  claim every k in 0..64 {
    has_bit(result, k)
      == (has_bit(mask, k) != if k == 0 { has_bit(previous, 63) } else { has_bit(mask, k - 1) })
  }

  mask ^ ((mask <<% 1) | (previous >> 63))
}

// Returns a bit for each millimeter whose kind isn't that of the one before.
inline fn Block.changes(self, previous: Block) -> u64 {
  flips(@marker, previous.marker) | flips(@tall, previous.tall) | flips(@solid, previous.solid)
}

// No kind is like this, so a span begins at a tray's first millimeter.
const before_tray = Block { marker: u64.max_value() }

// A span is a part of a tray that's all of one kind. None is empty, and as they're found, neighbors
// are of different kinds. One Spans is used for tray after tray, so its list is made only once.
pub type Spans {
  pub readonly count: Size = 0,
  pub readonly marker_blocks: Size = 0,
  starts: List<Size> = [],  // of each span, then the tray's end, and then spare room
}

pub fn Spans.new() -> Spans { Spans {} }

// Returns the millimeter at which a span begins. The span after the last begins at the tray's end.
pub inline fn Spans.start(self, index: Size) -> Size {
  require index <= @count

  @starts[index]
}

// Where each span ends.
pub fn Spans.ends(self) -> [Size] { @starts[1..@count + 1] }

// Where each span begins, and then the tray's end.
pub spec fn Spans.bounds(self) -> [Size] { @starts.first_items(@count + 1) }

// Spans are merged in place, by moving up the starts that stay, and then dropping the rest.
pub inline fn Spans.set_start(edit self, index: Size, position: Size) {
  require index < @count

  @starts[index] = position
}

// The last span that's kept goes on to the tray's end.
pub fn Spans.keep_first(edit self, count: Size) {
  require count <= @count

  @starts[count] = @starts[@count]
  @count = count
}

pub spec fn Spans.are_of(self, scan: [u8], thresholds: Thresholds) -> Bool {
  length = scan.size / 2
  @count < @starts.size
    and @starts[..@count] == plain_scan.span_starts(scan, thresholds, length)
    and @starts[@count] == length
    and @marker_blocks == plain_scan.block_count(scan, thresholds, length)
}

// From `start` to `end` is one whole span.
pub spec fn is_span(scan: [u8], thresholds: Thresholds, start: Int, end: Int) -> Bool {
  0 <= start < end <= scan.size / 2
    and plain_scan.begins_span(scan, thresholds, start)
    and every at in start..end {
      plain_scan.kind(scan, thresholds, at) == plain_scan.kind(scan, thresholds, start)
    }
}

pub proof fn bounds_are_spans(spans: Spans, scan: [u8], thresholds: Thresholds) {
  require spans.are_of(scan, thresholds)
  claim every index in 0..spans.count {
    is_span(scan, thresholds, spans.start(index), spans.start(index + 1))
  }

  starts_are_spans(scan, thresholds, scan.size / 2)
}

pub fn Spans.find(edit self, scan: Scan, thresholds: Thresholds) {
  // So the spans' lengths add up to the tray's.
  claim @start(0) == 0 and @start(@count) == scan.size / 2

  // It finds just what the plain scan does, whatever an earlier tray left here.
  claim @are_of(scan, thresholds)

  if scan.size / 2 < lanes {
    @find_singly(scan, thresholds)
  } else {
    @find_by_blocks(scan, thresholds)
  }

  @starts.grow_to(@count + 1, 0)
  @starts[@count] = scan.size / 2
}

fn Spans.find_singly(edit self, scan: Scan, thresholds: Thresholds) {
  claim @count == @starts.size
    and @starts == plain_scan.span_starts(scan, thresholds, scan.size / 2)
  claim @marker_blocks == plain_scan.block_count(scan, thresholds, scan.size / 2)

  @starts.clear()
  @marker_blocks = 0
  for at in 0..scan.size / 2 {
    kind = kind_at(scan, at, thresholds)
    if at > 0 and kind == kind_at(scan, at - 1, thresholds) { continue }
    @starts.push(at)
    @marker_blocks += Int(kind is :marker)
  }

  @count = @starts.size
}

simd fn Spans.find_by_blocks(edit self, scan: Scan, thresholds: Thresholds) {
  require scan.size / 2 >= lanes
  claim @count <= @starts.size
  claim @starts[..@count] == plain_scan.span_starts(scan, thresholds, scan.size / 2)
  claim @marker_blocks == plain_scan.block_count(scan, thresholds, scan.size / 2)

  length = scan.size / 2
  whole_blocks_end = length - length % lanes
  var search = Search {}
  for window_start in 0..whole_blocks_end by window_size {
    invariant window_start % lanes == 0

    @starts.grow_to(search.count + window_size + lanes, 0)
    edit room = @starts[..]
    for at in window_start..min(window_start + window_size, whole_blocks_end) by lanes {
      invariant at % lanes == 0
      invariant search.has_found(scan, thresholds, at, room)
      invariant search.previous.leads_to(scan, thresholds, at)

      // Without these, a scan too large for the cache takes over twice as long.
      scan.prefetch(2 * at + prefetch_bytes)
      scan.prefetch(2 * at + prefetch_bytes + 64)
      block = classify(scan[2 * at..2 * (at + lanes)], thresholds)
      proof block_matches_plain(scan, thresholds, block, search.previous, at, 0)
      search.add(block, at, 0, edit room)
    }
  }

  prove search.has_found(scan, thresholds, whole_blocks_end, @starts)

  // The last block overlaps the one before.
  if whole_blocks_end < length {
    block = classify(scan[2 * (length - lanes)..], thresholds)
    seen = lanes - length % lanes
    proof block_matches_plain(scan, thresholds, block, search.previous, whole_blocks_end, seen)
    search.add(block, whole_blocks_end, seen, edit @starts)
  }

  (@count, @marker_blocks) = (search.count, search.marker_blocks)
}

type Search { count: Size = 0, marker_blocks: Size = 0, previous: Block = before_tray }

// Records the spans that begin in a block, past the `seen` millimeters that come before `at`.
inline fn Search.add(edit self, block: Block, at: Size, seen: masks.Lane64, edit starts: [Size]) {
  spec changed = block.changes(old @previous)
  claim @count <= starts.size and old @count <= starts.size
  claim starts[..@count] == (old starts)[..old @count] + positions(changed >> seen, at)
  claim @marker_blocks == old @marker_blocks + ((changed & block.marker) >> seen).count_ones()
  claim @previous == block

  all_changes = block.changes(@previous)
  var changes = all_changes >> seen
  found = changes.count_ones()
  edit room = starts[@count..@count + lanes]

  // Few blocks have more than two changes. It's quicker to store two, even if they aren't there,
  // than to branch on how many there are.
  room[0] = at + take_first_bit(edit changes)
  spec after_one = changes
  room[1] = at + take_first_bit(edit changes)
  prove positions(all_changes >> seen, at) == room[..min(found, 1)] + positions(after_one, at)
  prove positions(all_changes >> seen, at) == room[..min(found, 2)] + positions(changes, at)
  if changes != 0 {
    for k in 2..found {
      invariant room[..k] + positions(changes, at) == positions(all_changes >> seen, at)

      room[k] = at + take_first_bit(edit changes)
    }
  }

  prove room[..found] == positions(all_changes >> seen, at)
  @count += found
  @marker_blocks += ((all_changes & block.marker) >> seen).count_ones()
  @previous = block
}

inline fn take_first_bit(edit mask: u64) -> Int {
  claim result == masks.first_set_bit(old mask) and mask == masks.clear_first_set_bit(old mask)

  position = masks.first_set_bit(mask)
  mask = masks.clear_first_set_bit(mask)
  position
}
