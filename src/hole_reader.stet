// Reads a hole from its folder. It shares the log's batches among threads, and starts again if a
// long log can't be followed as it's read.
import cores
import io
import ./bad_input { BadInput }
import ./batch_reader { Reading, read_batch }
import ./core_log { BadLine }
import ./hole { Hole }
import ./log_stream { LogStream }
import ./repeats { PossibleRepeat, RepeatCheck }
import ./settings { Settings }

const log_name = "log.txt"

// A long log is first streamed, which saves memory. Reading it whole settles whatever that can't.
pub fn read_hole(folder: Path, settings: Settings) -> Hole {
  claim if succeeds { result.settings == settings }

  log_path: Path = "{folder}/{log_name}"
  if version_of(log_path) is some(version) and version.size > log_stream.chunk_size {
    match stream_hole(folder, log_path, version, settings) {
      :finished(hole) => return hole
      :log_changed | :log_has_fault | :possible_repeat => {}
    }
  }

  follow_log(folder, read_whole_log(log_path), repeats.exact_check(), settings) catch e {
    BadInput(bad_tray) = e else panic("with a whole log and the exact check, only a tray can fail")
    fail bad_tray
  }
}

// The hole, or the reason to start again.
type Streamed = finished(Hole) | log_changed | log_has_fault | possible_repeat

// Reads this version of the log as its trays are needed.
fn stream_hole(folder: Path, log_path: Path, version: io.Stat, settings: Settings) -> Streamed {
  hole = follow_log(folder, LogStream.open(log_path), repeats.quick_check(), settings) catch e {
    match e {
      PossibleRepeat(_) => return :possible_repeat
      BadLine(_) | io.Error(_) => return :log_has_fault
      BadInput(bad_tray) => {
        if version_of(log_path) != version { return :log_changed }
        _ = read_whole_log(log_path)  // A fault further down the log may explain the tray's.
        fail bad_tray
      }
    }
  }

  if version_of(log_path) != version { :log_changed } else { :finished(hole) }
}

// If the log can't be looked at, reading it whole will say why.
fn version_of(log_path: Path) -> io.Stat? {
  io.stat(log_path) catch _ { none }
}

fn read_whole_log(path: Path) -> LogStream {
  text = io.read_text(path) catch e { fail BadInput { message: e.unquoted() } }
  LogStream.of_text(text) catch e {
    fail BadInput { message: "{log_name}, line {e.number}: {e.problem.message}" }
  }
}

type Progress { hole: Hole, repeat_check: RepeatCheck }

fn Progress.add(edit self, folder: Path, take reading: Reading) {
  // All of the batch's trays reach the hole, or else the hole is refused.
  claim if succeeds {
    (old reading).outcome is :tallied(stretch) and @hole.trays == old @hole.trays + stretch.trays
  }

  claim @hole.start == old @hole.start and @hole.settings == old @hole.settings

  for index, file in reading.files { @repeat_check.add(folder, reading.batch.tray(index), file) }

  match take reading.outcome {
    :tallied(stretch) => @hole.add(stretch)
    :refused(fault) => fail fault
  }
}

// Each thread holds one scan at a time. Of several bad trays, the shallowest is reported.
fn follow_log(
  folder: Path,
  take log: LogStream,
  take repeat_check: RepeatCheck,
  settings: Settings,
) -> Hole {
  claim if succeeds {
    result.settings == settings and result.start == (old log).start()
  }

  if log.is_last_batch() { cores.at_most(1) }  // Threads take longer to start than a short hole.

  start = log.start()
  (done, _) = cores.fold_stream(
    log,
    LogStream.next,
    :in_order,
    Progress { hole: Hole(start, settings), repeat_check },
    (take batch) => read_batch(folder, batch, settings),
    (edit progress, take reading) => progress.add(folder, reading),
  )

  done.hole
}
