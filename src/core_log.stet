// Reads the geologist's log, which gives the order of the trays and what a scanner can't see.
//
//   start 12.000        the depth in meters at which the first tray begins
//   tray tray-01.scan   the next tray's file, which the lines below it are about
//   marker 13.500       the depth that's written on the tray's next marker block
//   handling 412        a break made in handling, in millimeters from the tray's start
//   natural 980         a break that was there in the ground, measured in the same way
import ./name_set { NameSet }
import ./notes { Cause, Note }

pub type Meters = Decimal(3)
pub type Depth = Meters where it >= 0

pub data Tray { file: Str, marker_depths: [Depth] = [], notes: [Note] = [] }

// Trays that follow one another. They share their lists, so that a tray needs no allocation.
pub type Batch {
  files: Text = "",
  marker_depths: List<Depth> = [],
  notes: List<Note> = [],
  starts: List<Offsets> = [],
}

// A place in each of a batch's lists.
data Offsets { file: Size, depth: Size, note: Size }

pub fn Batch.count(self) -> Size { @starts.size }

fn Batch.ends(self) -> Offsets {
  Offsets { file: @files.size, depth: @marker_depths.size, note: @notes.size }
}

pub fn Batch.tray(self, index: Size) -> Tray {
  require index < @count()

  start = @starts[index]
  end = @starts.get(index + 1) else @ends()
  Tray {
    file: @files[start.file..end.file],
    marker_depths: @marker_depths[start.depth..end.depth],
    notes: @notes[start.note..end.note],
  }
}

pub table Problem | message: Str {
  unknown_word    | "expected start, tray, marker, handling or natural"
  bad_depth       | "expected a depth in meters, to the millimeter, such as 13.500"
  bad_position    | "expected whole millimeters from the start of the tray, such as 412"
  not_deeper      | "each depth must be greater than the one before"
  late_start      | "start can only come once, before the first tray"
  no_tray_yet     | "expected a tray line before this one"
  no_file         | "expected the name of the tray's file"
  repeated_tray   | "this tray is already listed"
  bad_line_end    | "expected each line to end in LF or CR LF"
}

pub data BadLine { number: Int, problem: Problem }

const byte_order_mark = "\u{feff}"
const blanks = ascii_set(" \t\r\u{c}")

// Reads a log some lines at a time, and gives out its trays in batches. Each depth that it accepts
// is greater than the one before.
pub type Parser {
  batch_size: Size,
  pub readonly start: Depth? = none,
  line_number: Int = 0,
  last_depth: Depth? = none,
  files: NameSet = NameSet(),
  filling: Batch = Batch {},  // Later lines may add to its last tray.
  ready: Deque<Batch> = Deque(),
}

pub fn Parser.new(batch_size: Size) -> Parser {
  require batch_size > 0

  Parser { batch_size }
}

// The text has to end at the end of a line.
pub fn Parser.read(edit self, text: Str) {
  // Some editors begin a file with a byte-order mark, even if it has one already.
  lines = if @line_number > 0 {
    text
  } else {
    text.trim_prefix(byte_order_mark).trim_prefix(byte_order_mark)
  }

  var at: Size = 0
  while at < lines.size {
    @line_number += 1
    line_start = lines.bytes.skip(at, blanks)
    line_end = line_start + lines.bytes[line_start..].find_or_end('\n')
    @read_line(lines[line_start..line_end]) catch problem {
      fail BadLine { number: @line_number, problem }
    }

    at = line_end + 1
  }
}

// Says that the log has ended, which completes its last batch.
pub fn Parser.finish(edit self) {
  if @filling.count() > 0 { @end_batch() }
}

pub fn Parser.ready_batches(self) -> Size { @ready.size }

pub fn Parser.take_batch(edit self) -> Batch? { @ready.pop_front() }

fn Parser.end_batch(edit self) { @ready.push_back(replace(edit @filling, Batch {})) }

// The line has no blanks at its start.
fn Parser.read_line(edit self, line: Str) {
  // A `handling` or `natural` line adds its note to the latest tray, and changes nothing else.
  claim if succeeds and value_after("handling", line) is some(millimeters) {
    @has_added_note(old self, :handling, millimeters)
  }

  claim if succeeds and value_after("natural", line) is some(millimeters) {
    @has_added_note(old self, :natural, millimeters)
  }

  if value_after("tray", line) is some(file) {
    if file.is_empty() { fail Problem.no_file }
    if not @files.add(file) { fail Problem.repeated_tray }
    if @filling.count() == @batch_size { @end_batch() }
    @filling.starts.push(@filling.ends())
    @filling.files.add(file)
  } else if value_after("handling", line) is some(millimeters) {
    @read_note(:handling, millimeters)
  } else if value_after("natural", line) is some(millimeters) {
    @read_note(:natural, millimeters)
  } else if value_after("marker", line) is some(meters) {
    depth = @read_depth(meters)
    if @filling.count() == 0 { fail Problem.no_tray_yet }
    @filling.marker_depths.push(depth)
  } else if value_after("start", line) is some(meters) {
    if @start is not none or @filling.count() > 0 { fail Problem.late_start }
    @start = @read_depth(meters)
  } else if line.starts_with("#") {
    // A comment mustn't hide what an editor shows as the next line.
    if line.trim_end().chars.any(is_other_line_end) { fail Problem.bad_line_end }
  } else if not line.is_empty() {
    fail Problem.unknown_word
  }
}

spec fn Parser.has_added_note(self, before: Parser, cause: Cause, millimeters: Str) -> Bool {
  @filling.notes.last() is some(note)
    and note.cause() == cause
    and millimeters.to_int() == note.position()
    and @filling.notes == before.filling.notes + [note]
    and identical(self, Parser {
      ..before,
      filling: Batch { ..before.filling, notes: @filling.notes },
    })
}

inline fn Parser.read_note(edit self, cause: Cause, millimeters: Str) {
  number = millimeters.to_int() else fail Problem.bad_position
  position = Size.of(number) else fail Problem.bad_position
  if @filling.count() == 0 { fail Problem.no_tray_yet }
  @filling.notes.push(Note(cause, position))
}

fn is_other_line_end(char: Char) -> Bool {
  char is '\r' | '\u{b}' | '\u{c}' | '\u{85}' | '\u{2028}' | '\u{2029}'
}

// Returns the rest of a line whose first word is this one.
inline fn value_after(word: Str, line: Str) -> Str? {
  from line

  rest = try line.strip_prefix(word)
  if rest.is_empty() or blanks.has(rest[0]) { rest.trim() } else { none }
}

fn Parser.read_depth(edit self, text: Str) -> Depth {
  meters = Meters.read(text) else fail Problem.bad_depth
  depth = Depth.of(meters) else fail Problem.bad_depth
  if @last_depth is some(last) and depth <= last { fail Problem.not_deeper }
  @last_depth = depth
  depth
}
