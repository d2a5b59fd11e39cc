// Reads a batch of trays into a stretch. This is the work that threads do side by side.
import io
import ./bad_input { BadInput }
import ./core_log { Batch }
import ./plain_core { logged }
import ./scan_folder { ScanFolder, read_scan }
import ./settings { Settings }
import ./stretch { Stretch }
import ./tray_layout { MarkerMismatch }

pub type Outcome = tallied(Stretch) | refused(BadInput)

// What a thread made of a batch, with the file of each tray that it opened. A fault is held back,
// since a tray above it may yet turn out to be a repeat.
pub data Reading { batch: Batch, files: List<io.Stat>, outcome: Outcome }

pub fn read_batch(folder: Path, take batch: Batch, settings: Settings) -> Reading {
  // It passes on the batch's stretch, and hides no fault.
  claim (result.outcome is :refused(_)) == (read_stretch failed _)
  claim if result.outcome is :tallied(stretch) {
    last read_stretch returned read and identical(read, stretch)
  }

  var files = List<io.Stat>()
  outcome = Outcome.tallied(read_stretch(ScanFolder(folder), batch, settings, edit files)) catch e {
    :refused(e)
  }

  Reading { batch, files, outcome }
}

fn read_stretch(
  folder: ScanFolder,
  batch: Batch,
  settings: Settings,
  edit files: List<io.Stat>,
) -> Stretch {
  // Each tray is added once, in order, with its own scan and its own lines of the log.
  claim if succeeds {
    result.settings == settings
      and result.trays.size == batch.count()
      and every index in 0..batch.count() {
        any read_scan(_, tray, _) returned scan {
          tray == batch.tray(index) and result.trays[index] == logged(tray, scan)
        }
      }
  }

  var stretch = Stretch(settings)
  for index in 0..batch.count() {
    invariant stretch.settings == settings and stretch.trays.size == index

    tray = batch.tray(index)
    scan = read_scan(folder, tray, edit files)
    stretch.add_tray(tray, scan) catch mismatch {
      fail BadInput { message: "{tray.file}: {describe(mismatch)}" }
    }
  }

  stretch
}

// With the wrong thresholds there may be thousands of blocks, so this lists only the first few.
fn describe(mismatch: MarkerMismatch) -> Text {
  found = mismatch.found
  var text = "the log has {mismatch.logged.with_noun("marker", "markers")}"
  text.add(", but the scan shows {found.size}")
  if found.is_empty() { return text }

  listed = found.first_items(10)
  text.add(", at {listed.map(position => "{position} mm").join(", ")}")
  if listed.size < found.size { text.add(" and more") }
  text
}
