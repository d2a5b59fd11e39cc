// Reads the geologist's log, which gives the order of the trays and what a scanner can't see.
//
//   start 12.000        the depth in meters at which the first tray begins
//   tray tray-01.scan   the next tray's file, which the lines below it are about
//   marker 13.500       the depth that's written on the tray's next marker block
//   handling 412        a break made in handling, in millimeters from the tray's start

pub type Meters = Decimal(3)
pub type Depth = Meters where it >= 0

pub data Tray { file: Text, marker_depths: List<Depth> = [], handling_notes: List<Size> = [] }

// Each depth in a log that was parsed is greater than the one before.
pub data CoreLog { start: Depth? = none, trays: List<Tray> = [] }

pub table Problem | message: Str {
  unknown_word    | "expected start, tray, marker or handling"
  bad_depth       | "expected a depth in meters, to the millimeter, such as 13.500"
  bad_position    | "expected whole millimeters from the start of the tray, such as 412"
  not_deeper      | "each depth must be greater than the one before"
  late_start      | "start can only come once, before the first tray"
  no_tray_yet     | "expected a tray line before this one"
  no_file         | "expected the name of the tray's file"
  repeated_tray   | "this tray is already listed"
}

pub data BadLine { number: Int, problem: Problem }

type Parser { log: CoreLog = CoreLog {}, last_depth: Depth? = none, files: Set<Text> = Set() }

pub fn parse(text: Str) -> CoreLog {
  var parser = Parser {}

  // Some editors begin a file with a byte-order mark.
  for index, line in text.trim_prefix("\u{feff}").lines() {
    parser.read_line(line.trim()) catch problem { fail BadLine { number: index + 1, problem } }
  }

  parser.log
}

fn Parser.read_line(edit self, line: Str) {
  word = line.words().first() else return
  if word.starts_with("#") { return }

  value = line.trim_prefix(word).trim()
  match word {
    "start" => {
      if @log.start is not none or not @log.trays.is_empty() { fail Problem.late_start }
      @log.start = @read_depth(value)
    }
    "tray" => {
      if value.is_empty() { fail Problem.no_file }
      if @files.has(value) { fail Problem.repeated_tray }
      @files.add(value)
      @log.trays.push(Tray { file: value })
    }
    "marker" => {
      depth = @read_depth(value)
      edit tray = @log.trays.last() else fail Problem.no_tray_yet
      tray.marker_depths.push(depth)
    }
    "handling" => {
      number = value.to_int() else fail Problem.bad_position
      position = Size.of(number) else fail Problem.bad_position
      edit tray = @log.trays.last() else fail Problem.no_tray_yet
      tray.handling_notes.push(position)
    }
    else => fail Problem.unknown_word
  }
}

fn Parser.read_depth(edit self, text: Str) -> Depth {
  meters = Meters.read(text) else fail Problem.bad_depth
  depth = Depth.of(meters) else fail Problem.bad_depth
  if @last_depth is some(last) and depth <= last { fail Problem.not_deeper }
  @last_depth = depth
  depth
}
