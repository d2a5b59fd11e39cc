// Reads a hole from its folder. It shares the log's batches among threads, and starts again if a
// long log can't be followed as it's read.
import cores
import io
import ./bad_input { BadInput }
import ./batch_reader { Reading, read_batch }
import ./hole { Hole }
import ./log_stream { LogStream }
import ./repeats { FileSet, InodeSet, Seen }
import ./stretch { Settings }

const log_name = "log.txt"

fn read_whole_log(path: Path) -> LogStream {
  text = io.read_text(path) catch e { fail BadInput { message: e.unquoted() } }
  LogStream.of_text(text) catch e {
    fail BadInput { message: "{log_name}, line {e.number}: {e.problem.message}" }
  }
}

type Progress { hole: Hole, seen: Seen }

fn Progress.add(edit self, folder: Path, take reading: Reading) {
  // All of the batch's trays reach the hole, or else the hole is refused.
  claim if succeeds {
    (old reading).outcome is :tallied(stretch) and @hole.trays == old @hole.trays + stretch.trays
  }

  claim @hole.start == old @hole.start and @hole.settings == old @hole.settings

  for index, file in reading.files { @seen.add(folder, reading.batch.tray(index), file) }

  match take reading.outcome {
    :tallied(stretch) => @hole.add(stretch)
    :refused(fault) => fail fault
  }
}

// Each core holds one scan at a time. Of several bad trays, the shallowest is reported.
fn follow_log(folder: Path, take log: LogStream, take seen: Seen, settings: Settings) -> Hole {
  claim if succeeds {
    result.settings == settings and result.start == (old log).start()
  }

  if log.is_last_batch() { cores.at_most(1) }  // Threads take longer to start than a short hole.

  start = log.start()
  (done, _) = cores.fold_stream(
    log,
    LogStream.next,
    :in_order,
    Progress { hole: Hole(start, settings), seen },
    (take batch) => read_batch(folder, batch, settings),
    (edit progress, take reading) => progress.add(folder, reading),
  )

  done.hole
}

// Reads a long log as its trays are needed. Returns none if the log is short, has any fault,
// changes meanwhile or may list a file twice, and it should then be read whole.
fn stream_hole(folder: Path, log_path: Path, settings: Settings) -> Hole? {
  before = try (io.stat(log_path) catch _ { none })
  if before.size <= log_stream.chunk_size { return none }

  hole = follow_log(folder, LogStream.open(log_path), :inodes(InodeSet()), settings) catch e {
    BadInput(bad_tray) = e else return none
    if has_changed(log_path, before) { return none }
    _ = read_whole_log(log_path)  // A fault further down the log may explain the tray's.
    fail bad_tray
  }

  if has_changed(log_path, before) { none } else { hole }
}

fn has_changed(path: Path, before: io.Stat) -> Bool {
  now = io.stat(path) catch _ { return true }
  now != before
}

pub fn read_hole(folder: Path, settings: Settings) -> Hole {
  claim if succeeds { result.settings == settings }

  log_path: Path = "{folder}/{log_name}"
  if stream_hole(folder, log_path, settings) is some(hole) { return hole }

  follow_log(folder, read_whole_log(log_path), :files(FileSet()), settings) catch e {
    BadInput(bad_tray) = e else panic("with a whole log and a FileSet, only a tray can fail")
    fail bad_tray
  }
}
