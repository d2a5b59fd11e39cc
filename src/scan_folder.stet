// Finds and reads the trays' scans in a hole's folder.
import io
import system
import ./bad_input { BadInput }
import ./core_log { Tray }
import ./scan { Scan }

// `opened` is only for speed. A folder that can't be listed can't be opened.
pub type ScanFolder { path: Path, opened: io.Folder? }

pub fn ScanFolder.new(path: Path) -> ScanFolder {
  ScanFolder { path, opened: io.Folder.open_to_read(path) catch _ { none } }
}

// Asking the open folder takes a third of the system calls, but follows no link.
fn ScanFolder.stat(self, name: Str, path: Path) -> io.Stat {
  if @opened is some(opened) {
    found = opened.stat(name) catch _ { none }
    if found is some(stat) and stat.kind is :file { return stat }
  }

  io.stat(path) else fail io.error(path, :missing)
}

pub fn path_of(folder: Path, tray: Tray) -> Path {
  folder.inside(system.decode_file_name(tray.file))
    else fail BadInput { message: "{tray.file}: expected a plain path inside the hole's folder" }
}

// Also adds the scan's file to `files`.
pub fn read_scan(folder: ScanFolder, tray: Tray, edit files: List<io.Stat>) -> Scan {
  // The scan is all that was read, and no more.
  claim if succeeds { last io.read returned contents and result == contents }

  name = system.decode_file_name(tray.file)
  path = path_of(folder.path, tray)
  bytes = io.read(path) catch e { fail BadInput { message: e.unquoted() } }
  file = folder.stat(name, path) catch e { fail BadInput { message: e.unquoted() } }
  files.push(file)
  Scan.of(bytes)
    else fail BadInput { message: "{tray.file}: an odd number of bytes, so it's incomplete" }
}
