// Says what lies along a tray, from its scan.
//
// A scan has two bytes for each millimeter: the height above the tray's floor, and then the
// brightness.
import masks

pub type Kind = gap | rubble | crack | rock | marker

// Each is the lowest reading that meets it.
pub data Thresholds {
  rubble_height: u8 = 5,
  rock_height: u8 = 35,
  rock_brightness: u8 = 40,
  marker_height: u8 = 60,
  marker_brightness: u8 = 200,
}

// Half of a millimeter's reading means that the file was cut short.
pub type Scan = List<u8> where it.size % 2 == 0

// How many millimeters one mask covers.
const lanes = 64

// How many millimeters are searched between checks that there's room for their spans.
const window_size = 1024

// How far ahead a scan is fetched into the cache.
const prefetch_bytes = 2048

// A kind's position in Kind.all.
inline fn code_of(kind: Kind) -> u8 { u8(Int(kind)) }

// Each `if` only chooses between values, so that there's no branch to predict.
pub inline fn kind_at(scan: Scan, position: Size, thresholds: Thresholds) -> Kind {
  require position < scan.size / 2

  (height, brightness) = (scan[2 * position], scan[2 * position + 1])
  is_marker = (height >= thresholds.marker_height) & (brightness >= thresholds.marker_brightness)
  tall = code_of(:crack) + u8(brightness >= thresholds.rock_brightness)
  low = code_of(:gap) + u8(height >= thresholds.rubble_height)
  core = if height >= thresholds.rock_height { tall } else { low }
  Kind.all[if is_marker { code_of(:marker) } else { core }]
}

// The kinds of 64 millimeters, with a bit for each in each mask. A marker has all three bits set.
data Block {
  marker: u64 = 0,
  tall: u64 = 0,   // rock or a crack
  solid: u64 = 0,  // rock or rubble
}

inline fn classify(readings: [u8], thresholds: Thresholds) -> Block {
  require readings.size == 2 * lanes
  claim result.marker & ~result.tall == 0

  var heights = [u8(0); lanes], brightnesses = [u8(0); lanes]
  for k in 0..lanes { heights[k] = readings[2 * k] }
  for k in 0..lanes { brightnesses[k] = readings[2 * k + 1] }

  marker = masks.bitmask_x64(k => {
    (heights[k] >= thresholds.marker_height) & (brightnesses[k] >= thresholds.marker_brightness)
  })

  tall = masks.bitmask_x64(k => heights[k] >= thresholds.rock_height)
  raised = masks.bitmask_x64(k => heights[k] >= thresholds.rubble_height)
  bright = masks.bitmask_x64(k => brightnesses[k] >= thresholds.rock_brightness)
  Block { marker, tall: tall | marker, solid: (tall & bright) | (~tall & raised) | marker }
}

// Returns the bits that differ from the bit before them.
inline fn flips(mask: u64, previous: u64) -> u64 { mask ^ ((mask <<% 1) | (previous >> 63)) }

// Returns a bit for each millimeter whose kind isn't that of the one before.
inline fn Block.changes(self, previous: Block) -> u64 {
  claim if previous == before_tray and @marker & ~@tall == 0 {
    result.count_ones() > 0 and masks.first_set_bit(result) == 0
  } by bits

  flips(@marker, previous.marker) | flips(@tall, previous.tall) | flips(@solid, previous.solid)
}

// No kind is like this, so a span begins at a tray's first millimeter.
const before_tray = Block { marker: u64.max_value() }

// A span is a run of millimeters of one kind. None is empty, and neighbors are of different kinds.
// One Spans is used for tray after tray, so that its list is made only once.
pub type Spans {
  pub readonly count: Size = 0,
  pub readonly marker_blocks: Size = 0,
  starts: List<Size> = [],  // of each span, then the tray's end, and then spare room
}

pub fn Spans.new() -> Spans { Spans {} }

// Returns the millimeter at which a span begins. The span after the last begins at the tray's end.
pub inline fn Spans.start(self, index: Size) -> Size {
  require index <= @count

  @starts[index]
}

pub fn Spans.find(edit self, scan: Scan, thresholds: Thresholds) {
  // So the spans' lengths add up to the tray's.
  claim @start(0) == 0 and @start(@count) == scan.size / 2

  if scan.size / 2 < lanes {
    @find_singly(scan, thresholds)
  } else {
    @find_by_blocks(scan, thresholds)
  }

  @starts.grow_to(@count + 1, 0)
  @starts[@count] = scan.size / 2
}

fn Spans.find_singly(edit self, scan: Scan, thresholds: Thresholds) {
  claim if scan.size == 0 { @count == 0 } else { @count > 0 and @starts.get(0) == 0 }

  @starts.clear()
  @marker_blocks = 0
  for at in 0..scan.size / 2 {
    kind = kind_at(scan, at, thresholds)
    if at > 0 and kind == kind_at(scan, at - 1, thresholds) { continue }
    @starts.push(at)
    @marker_blocks += Int(kind is :marker)
  }

  @count = @starts.size
}

simd fn Spans.find_by_blocks(edit self, scan: Scan, thresholds: Thresholds) {
  require scan.size / 2 >= lanes
  claim @count > 0 and @starts.get(0) == 0

  length = scan.size / 2
  whole_blocks_end = length - length % lanes
  var search = Search {}
  for window_start in 0..whole_blocks_end by window_size {
    @starts.grow_to(search.count + window_size + lanes, 0)
    edit room = @starts[..]
    for at in window_start..min(window_start + window_size, whole_blocks_end) by lanes {
      invariant search.is_anchored(at, room)

      // Without these, a scan too large for the cache takes over twice as long.
      scan.prefetch(2 * at + prefetch_bytes)
      scan.prefetch(2 * at + prefetch_bytes + 64)
      search.add(classify(scan[2 * at..2 * (at + lanes)], thresholds), at, 0, edit room)
    }
  }

  // The last block overlaps the one before.
  if whole_blocks_end < length {
    block = classify(scan[2 * (length - lanes)..], thresholds)
    search.add(block, whole_blocks_end, lanes - length % lanes, edit @starts)
  }

  (@count, @marker_blocks) = (search.count, search.marker_blocks)
}

type Search { count: Size = 0, marker_blocks: Size = 0, previous: Block = before_tray }

// Once the search has left the tray's first millimeter, a span begins there.
spec fn Search.is_anchored(self, at: Int, starts: [Size]) -> Bool {
  if at == 0 { self == Search {} } else { @count > 0 and starts.get(0) == 0 }
}

// Records the spans that begin in a block, past the `seen` millimeters that come before `at`.
inline fn Search.add(edit self, block: Block, at: Size, seen: masks.Lane64, edit starts: [Size]) {
  claim if old @count > 0 { @count > 0 and starts.get(0) == old starts.get(0) }
  claim if old self == Search {} and at == 0 and seen == 0 and block.marker & ~block.tall == 0 {
    @count > 0 and starts.get(0) == 0
  }

  all_changes = block.changes(@previous)
  var changes = all_changes >> seen
  found = changes.count_ones()
  edit room = starts[@count..@count + lanes]

  // Few blocks have more than two changes. It's quicker to store two, even if they aren't there,
  // than to branch on how many there are.
  room[0] = at + take_first_bit(edit changes)
  room[1] = at + take_first_bit(edit changes)
  if changes != 0 {
    for k in 2..found { room[k] = at + take_first_bit(edit changes) }
  }

  @count += found
  @marker_blocks += ((all_changes & block.marker) >> seen).count_ones()
  @previous = block
}

inline fn take_first_bit(edit mask: u64) -> Int {
  position = masks.first_set_bit(mask)
  mask = masks.clear_first_set_bit(mask)
  position
}
