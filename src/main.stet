// drillcore FOLDER [OPTIONS]
//
// Reads a hole's log and its trays' scans, and prints recovery and soundness by depth.
import cli
import cores
import io
import system
import ./core_log { Batch, Tray }
import ./hole { Hole }
import ./log_stream { LogStream }
import ./report
import ./scan { Scan, Thresholds }
import ./stretch { MarkerMismatch, Settings, Stretch, logged }

const log_name = "log.txt"

const exit_flagged: u8 = 1
const exit_bad_input: u8 = 2
const exit_output_lost: u8 = 3

const defaults = Settings {}

// Reports the recovery and soundness of drill core by depth, from scans of its trays.
data Options {
  folder: cli.File,  // holds log.txt and the scans that it names
  sound_above: Size = defaults.sound_above,  // a longer piece is sound
  note_tolerance: Size = defaults.note_tolerance,  // how far a handling note may miss its break
  rubble_height: u8 = defaults.thresholds.rubble_height,  // anything lower is a gap
  rock_height: u8 = defaults.thresholds.rock_height,  // anything lower is rubble
  rock_brightness: u8 = defaults.thresholds.rock_brightness,  // darker rock is a crack
  marker_height: u8 = defaults.thresholds.marker_height,  // a marker block is at least this high
  marker_brightness: u8 = defaults.thresholds.marker_brightness,  // and at least this bright
} where rubble_height <= rock_height, "--rubble-height is above --rock-height"

Options is cli.Cli {
  folder as "FOLDER", sound_above as "--sound-above MM", note_tolerance as "--note-tolerance MM"
}

fn Options.settings(self) -> Settings {
  thresholds = Thresholds {
    rubble_height: @rubble_height,
    rock_height: @rock_height,
    rock_brightness: @rock_brightness,
    marker_height: @marker_height,
    marker_brightness: @marker_brightness,
  }

  Settings { sound_above: @sound_above, note_tolerance: @note_tolerance, thresholds }
}

type BadInput { message: Text }

fn read_whole_log(path: Path) -> LogStream {
  text = io.read_text(path) catch e { fail BadInput { message: e.unquoted() } }
  LogStream.of_text(text) catch e {
    fail BadInput { message: "{log_name}, line {e.number}: {e.problem.message}" }
  }
}

fn read_scan(folder: Path, tray: Tray) -> Scan {
  path = folder.inside(system.decode_file_name(tray.file))
    else fail BadInput { message: "{tray.file}: expected a plain path inside the hole's folder" }
  bytes = io.read(path) catch e { fail BadInput { message: e.unquoted() } }
  Scan.of(bytes)
    else fail BadInput { message: "{tray.file}: an odd number of bytes, so it's incomplete" }
}

// With the wrong thresholds there may be thousands of blocks, so this lists only the first few.
fn describe(mismatch: MarkerMismatch) -> Text {
  found = mismatch.found
  var text = "the log has {mismatch.logged.with_noun("marker", "markers")}"
  text.add(", but the scan shows {found.size}")
  if found.is_empty() { return text }

  listed = found.first_items(10)
  text.add(", at {listed.map(position => "{position} mm").join(", ")}")
  if listed.size < found.size { text.add(" and more") }
  text
}

fn read_stretch(folder: Path, batch: Batch, settings: Settings) -> Stretch {
  // Each tray is added once, in order, with its own scan and its own lines of the log.
  claim if succeeds {
    result.settings == settings
      and result.trays.size == batch.count()
      and every index in 0..batch.count() {
        any read_scan(_, tray) returned scan {
          tray == batch.tray(index) and result.trays[index] == logged(tray, scan)
        }
      }
  }

  var stretch = Stretch(settings)
  for index in 0..batch.count() {
    invariant stretch.settings == settings and stretch.trays.size == index

    tray = batch.tray(index)
    scan = read_scan(folder, tray)
    stretch.add_tray(tray, scan) catch mismatch {
      fail BadInput { message: "{tray.file}: {describe(mismatch)}" }
    }
  }

  stretch
}

// Each core holds one scan at a time. Of several bad trays, the shallowest is reported.
fn follow_log(folder: Path, take log: LogStream, settings: Settings) -> Hole {
  claim if succeeds {
    result.settings == settings and result.start == (old log).start()
  }

  if log.is_last_batch() { cores.at_most(1) }  // Threads take longer to start than a short hole.

  start = log.start()
  (whole, _) = cores.fold_stream(
    log,
    LogStream.next,
    :in_order,
    Hole(start, settings),
    batch => read_stretch(folder, batch, settings),
    (edit hole, take stretch) => hole.add(stretch),
  )

  whole
}

// Reads a long log as its trays are needed. Returns none if the log is short, has any fault or
// changes meanwhile, and it should then be read whole.
fn stream_hole(folder: Path, log_path: Path, settings: Settings) -> Hole? {
  before = try (io.stat(log_path) catch _ { none })
  if before.size <= log_stream.chunk_size { return none }

  hole = follow_log(folder, LogStream.open(log_path), settings) catch e {
    BadInput(bad_tray) = e else return none
    if has_changed(log_path, before) { return none }
    _ = read_whole_log(log_path)  // A fault further down the log may explain the tray's.
    fail bad_tray
  }

  if has_changed(log_path, before) { none } else { hole }
}

fn has_changed(path: Path, before: io.Stat) -> Bool {
  now = io.stat(path) catch _ { return true }
  now != before
}

fn read_hole(folder: Path, settings: Settings) -> Hole {
  claim if succeeds { result.settings == settings }

  log_path: Path = "{folder}/{log_name}"
  if stream_hole(folder, log_path, settings) is some(hole) { return hole }

  follow_log(folder, read_whole_log(log_path), settings) catch e {
    BadInput(bad_tray) = e else panic("a log that was read whole has no faults left to find")
    fail bad_tray
  }
}

fn main() -> u8 {
  // Unless the command line is refused, the hole is read, with the user's settings.
  claim cli.read<Options> failed _ or read_hole called
  claim before read_hole(_, settings) {
    any cli.read<Options>(_, _, _, _, _) returned options { settings == options.settings() }
  }

  // A flag always shows in the exit code, and a clean hole is never said to have one.
  claim every read_hole returned hole {
    result == exit_output_lost or result == if report.has_any_flag(hole) { exit_flagged } else { 0 }
  }

  claim if result == exit_output_lost { io.with_stdout failed _ }

  // Good input gets a report, and bad input gets none.
  claim not (read_hole returned _) or result == exit_output_lost or report.print returned _
  claim if read_hole failed _ { result == exit_bad_input and report.print never called }
  claim before report.print(hole) { last read_hole returned read and identical(read, hole) }

  options = cli.read<Options>("drillcore") catch e { return cli.report(e) }
  hole = read_hole(options.folder.path(), options.settings()) catch e {
    return io.report(exit_bad_input, "drillcore: {system.unquoted_line(e.message)}")
  }

  // The report prints by itself, from several cores. This catches any output that was lost.
  var has_flags = false
  io.with_stdout(_ => { has_flags = report.print(hole) }) catch e {
    return io.report(exit_output_lost, "drillcore: the report is incomplete: {e}")
  }

  if has_flags { exit_flagged } else { 0 }
}
