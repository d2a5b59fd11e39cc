// drillcore FOLDER [OPTIONS]
//
// Reads a hole's log and its trays' scans, and prints recovery and soundness by depth, or a list of
// the pieces.
import cli
import cores
import io
import system
import ./core_log { Batch, Tray }
import ./file_set { FileSet, InodeSet }
import ./hole { Hole }
import ./log_stream { LogStream }
import ./piece_list
import ./report
import ./scan { Scan, Thresholds }
import ./stretch { MarkerMismatch, Settings, Stretch, logged }

const log_name = "log.txt"

const exit_flagged: u8 = 1
const exit_bad_input: u8 = 2
const exit_output_lost: u8 = 3

const defaults = Settings {}

// Reports the recovery and soundness of drill core by depth, from scans of its trays.
data Options {
  folder: cli.File,  // holds log.txt and the scans that it names
  pieces: Bool,  // list each run of rock or rubble as CSV, in place of the report
  sound_above: Size = defaults.sound_above,  // a longer piece is sound
  note_tolerance: Size = defaults.note_tolerance,  // how far a note may miss its break
  max_speck: Size = defaults.max_speck,  // a crack up to this long, inside rock, is read as rock
  rubble_height: u8 = defaults.thresholds.rubble_height,  // anything lower is a gap
  rock_height: u8 = defaults.thresholds.rock_height,  // anything lower is rubble
  rock_brightness: u8 = defaults.thresholds.rock_brightness,  // darker rock is a crack
  marker_height: u8 = defaults.thresholds.marker_height,  // a marker block is at least this high
  marker_brightness: u8 = defaults.thresholds.marker_brightness,  // and at least this bright
} where rubble_height <= rock_height, "--rubble-height is above --rock-height"

Options is cli.Cli {
  folder as "FOLDER",
  sound_above as "--sound-above MM",
  note_tolerance as "--note-tolerance MM",
  max_speck as "--max-speck MM"
}

fn Options.settings(self) -> Settings {
  thresholds = Thresholds {
    rubble_height: @rubble_height,
    rock_height: @rock_height,
    rock_brightness: @rock_brightness,
    marker_height: @marker_height,
    marker_brightness: @marker_brightness,
  }

  Settings {
    sound_above: @sound_above,
    note_tolerance: @note_tolerance,
    max_speck: @max_speck,
    thresholds,
    keeps_runs: @pieces,
  }
}

type BadInput { message: Text }

fn read_whole_log(path: Path) -> LogStream {
  text = io.read_text(path) catch e { fail BadInput { message: e.unquoted() } }
  LogStream.of_text(text) catch e {
    fail BadInput { message: "{log_name}, line {e.number}: {e.problem.message}" }
  }
}

// `opened` is only for speed. A folder that can't be listed can't be opened.
type ScanFolder { path: Path, opened: io.Folder? }

fn ScanFolder.new(path: Path) -> ScanFolder {
  ScanFolder { path, opened: io.Folder.open_to_read(path) catch _ { none } }
}

// Asking the open folder takes a third of the system calls, but follows no link.
fn ScanFolder.stat(self, name: Str, path: Path) -> io.Stat {
  if @opened is some(opened) {
    found = opened.stat(name) catch _ { none }
    if found is some(stat) and stat.kind is :file { return stat }
  }

  io.stat(path) else fail io.error(path, :missing)
}

fn path_of(folder: Path, tray: Tray) -> Path {
  folder.inside(system.decode_file_name(tray.file))
    else fail BadInput { message: "{tray.file}: expected a plain path inside the hole's folder" }
}

// Also adds the scan's file to `files`.
fn read_scan(folder: ScanFolder, tray: Tray, edit files: List<io.Stat>) -> Scan {
  // The scan is all that was read, and no more.
  claim if succeeds { last io.read returned contents and result == contents }

  name = system.decode_file_name(tray.file)
  path = path_of(folder.path, tray)
  bytes = io.read(path) catch e { fail BadInput { message: e.unquoted() } }
  file = folder.stat(name, path) catch e { fail BadInput { message: e.unquoted() } }
  files.push(file)
  Scan.of(bytes)
    else fail BadInput { message: "{tray.file}: an odd number of bytes, so it's incomplete" }
}

// With the wrong thresholds there may be thousands of blocks, so this lists only the first few.
fn describe(mismatch: MarkerMismatch) -> Text {
  found = mismatch.found
  var text = "the log has {mismatch.logged.with_noun("marker", "markers")}"
  text.add(", but the scan shows {found.size}")
  if found.is_empty() { return text }

  listed = found.first_items(10)
  text.add(", at {listed.map(position => "{position} mm").join(", ")}")
  if listed.size < found.size { text.add(" and more") }
  text
}

fn read_stretch(
  folder: ScanFolder,
  batch: Batch,
  settings: Settings,
  edit files: List<io.Stat>,
) -> Stretch {
  // Each tray is added once, in order, with its own scan and its own lines of the log.
  claim if succeeds {
    result.settings == settings
      and result.trays.size == batch.count()
      and every index in 0..batch.count() {
        any read_scan(_, tray, _) returned scan {
          tray == batch.tray(index) and result.trays[index] == logged(tray, scan)
        }
      }
  }

  var stretch = Stretch(settings)
  for index in 0..batch.count() {
    invariant stretch.settings == settings and stretch.trays.size == index

    tray = batch.tray(index)
    scan = read_scan(folder, tray, edit files)
    stretch.add_tray(tray, scan) catch mismatch {
      fail BadInput { message: "{tray.file}: {describe(mismatch)}" }
    }
  }

  stretch
}

type Outcome = tallied(Stretch) | refused(BadInput)

// What a core made of a batch, with the file of each tray that it opened. A fault is held back,
// since a tray above it may yet turn out to be a repeat.
type Reading { batch: Batch, files: List<io.Stat>, outcome: Outcome }

fn read_batch(folder: Path, take batch: Batch, settings: Settings) -> Reading {
  // It passes on the batch's stretch, and hides no fault.
  claim (result.outcome is :refused(_)) == (read_stretch failed _)
  claim if result.outcome is :tallied(stretch) {
    last read_stretch returned read and identical(read, stretch)
  }

  var files = List<io.Stat>()
  outcome = Outcome.tallied(read_stretch(ScanFolder(folder), batch, settings, edit files)) catch e {
    :refused(e)
  }

  Reading { batch, files, outcome }
}

// The parser refuses a repeated name, but a file may have several, as through a link.
type Seen = files(FileSet) | inodes(InodeSet)

// A tray has an inode that was seen before. Only a FileSet can tell whether it's a repeat.
type PossibleRepeat {}

fn Seen.add(edit self, folder: Path, tray: Tray, file: io.Stat) {
  match edit self {
    :inodes(inodes) => if not inodes.add(file) { fail PossibleRepeat {} }
    :files(files) => {
      path = path_of(folder, tray)
      is_new = files.add(path, file) catch e { fail BadInput { message: e.unquoted() } }
      if is_new { return }
      fail BadInput { message: "{tray.file}: this tray is already listed, under another name" }
    }
  }
}

type Progress { hole: Hole, seen: Seen }

fn Progress.add(edit self, folder: Path, take reading: Reading) {
  // All of the batch's trays reach the hole, or else the hole is refused.
  claim if succeeds {
    (old reading).outcome is :tallied(stretch) and @hole.trays == old @hole.trays + stretch.trays
  }

  claim @hole.start == old @hole.start and @hole.settings == old @hole.settings

  for index, file in reading.files { @seen.add(folder, reading.batch.tray(index), file) }

  match take reading.outcome {
    :tallied(stretch) => @hole.add(stretch)
    :refused(fault) => fail fault
  }
}

// Each core holds one scan at a time. Of several bad trays, the shallowest is reported.
fn follow_log(folder: Path, take log: LogStream, take seen: Seen, settings: Settings) -> Hole {
  claim if succeeds {
    result.settings == settings and result.start == (old log).start()
  }

  if log.is_last_batch() { cores.at_most(1) }  // Threads take longer to start than a short hole.

  start = log.start()
  (done, _) = cores.fold_stream(
    log,
    LogStream.next,
    :in_order,
    Progress { hole: Hole(start, settings), seen },
    (take batch) => read_batch(folder, batch, settings),
    (edit progress, take reading) => progress.add(folder, reading),
  )

  done.hole
}

// Reads a long log as its trays are needed. Returns none if the log is short, has any fault,
// changes meanwhile or may list a file twice, and it should then be read whole.
fn stream_hole(folder: Path, log_path: Path, settings: Settings) -> Hole? {
  before = try (io.stat(log_path) catch _ { none })
  if before.size <= log_stream.chunk_size { return none }

  hole = follow_log(folder, LogStream.open(log_path), :inodes(InodeSet()), settings) catch e {
    BadInput(bad_tray) = e else return none
    if has_changed(log_path, before) { return none }
    _ = read_whole_log(log_path)  // A fault further down the log may explain the tray's.
    fail bad_tray
  }

  if has_changed(log_path, before) { none } else { hole }
}

fn has_changed(path: Path, before: io.Stat) -> Bool {
  now = io.stat(path) catch _ { return true }
  now != before
}

fn read_hole(folder: Path, settings: Settings) -> Hole {
  claim if succeeds { result.settings == settings }

  log_path: Path = "{folder}/{log_name}"
  if stream_hole(folder, log_path, settings) is some(hole) { return hole }

  follow_log(folder, read_whole_log(log_path), :files(FileSet()), settings) catch e {
    BadInput(bad_tray) = e else panic("with a whole log and a FileSet, only a tray can fail")
    fail bad_tray
  }
}

fn main() -> u8 {
  // Unless the command line is refused, the hole is read, with the user's settings.
  claim cli.read<Options> failed _ or read_hole called
  claim before read_hole(_, settings) {
    any cli.read<Options>(_, _, _, _, _) returned options { settings == options.settings() }
  }

  // A flag always shows in the exit code, and a clean hole is never said to have one. The codes
  // are written out, so that a slip in a constant can't change these claims too.
  claim every read_hole returned hole {
    result == 3 or result == if report.has_any_flag(hole) { 1 } else { 0 }
  }

  claim (result == 3) == (io.with_stdout failed _)

  // Good input gets the report or the list, whichever was asked for, and bad input gets neither.
  claim not (read_hole returned _)
    or result == 3
    or report.print returned _
    or piece_list.print returned _
  claim if read_hole failed _ {
    result == 2 and report.print never called and piece_list.print never called
  }

  claim before report.print(hole) { last read_hole returned read and identical(read, hole) }
  claim before piece_list.print(hole) { last read_hole returned read and identical(read, hole) }
  claim every cli.read<Options>(_, _, _, _, _) returned options {
    if options.pieces { report.print never called } else { piece_list.print never called }
  }

  options = cli.read<Options>("drillcore") catch e { return cli.report(e) }
  hole = read_hole(options.folder.path(), options.settings()) catch e {
    return io.report(exit_bad_input, "drillcore: {system.unquoted_line(e.message)}")
  }

  // Each prints by itself, the report from several cores. This catches any output that was lost.
  var has_flags = false
  io.with_stdout(_ => {
    has_flags = if options.pieces { piece_list.print(hole) } else { report.print(hole) }
  }) catch e {
    output = if options.pieces { "list" } else { "report" }
    return io.report(exit_output_lost, "drillcore: the {output} is incomplete: {e}")
  }

  if has_flags { exit_flagged } else { 0 }
}
