// Refuses a tray whose file the log has already listed under another name, as through a link. The
// same name given twice never gets this far, since the log's parser refuses it.
//
// A tray is a repeat only if its name and an earlier one lead to one file at one moment. An inode
// that's new rules that out. One that was seen before proves nothing, since a file that's replaced
// or removed leaves its inode to another.
import io
import ./bad_input { BadInput }
import ./core_log { Tray }
import ./scan_folder { path_of }

// How often two names are compared, if one keeps being replaced, before that's called a fault.
const max_comparisons = 100

pub type RepeatCheck = quick(InodeSet) | exact(FileSet)

// Takes little memory, and fails with PossibleRepeat where only the exact check could tell.
pub fn quick_check() -> RepeatCheck { :quick(InodeSet {}) }

// Keeps every tray's path, and never fails with PossibleRepeat.
pub fn exact_check() -> RepeatCheck { :exact(FileSet {}) }

pub type PossibleRepeat {}

pub fn RepeatCheck.add(edit self, folder: Path, tray: Tray, file: io.Stat) {
  match edit self {
    :quick(inodes) => if not inodes.add(file) { fail PossibleRepeat {} }
    :exact(files) => {
      path = path_of(folder, tray)
      is_new = files.add(path, file) catch e { fail BadInput { message: e.unquoted() } }
      if is_new { return }
      fail BadInput { message: "{tray.file}: this tray is already listed, under another name" }
    }
  }
}

// The paths that have led to each device and inode.
type FileSet { paths: Map<(Int, Int), List<Path>> = Map() }

// Returns false if the file was there already.
fn FileSet.add(edit self, path: Path, file: io.Stat) -> Bool {
  // An inode that was seen before is never enough.
  claim if succeeds { result == not (is_one_file returned true) }

  if file.inode == 0 { return true }  // This disk doesn't number its files.

  edit others = @paths.get_or_insert((file.device, file.inode), [])
  for other in others {
    if is_one_file(other, path) { return false }
  }

  others.reserve_exact(1)  // There's seldom a second.
  others.push(path)
  true
}

// Whether two paths lead to one file at one moment. The first is held open, so that its inode can't
// pass to the second meanwhile.
fn is_one_file(first: Path, second: Path) -> Bool {
  for _ in 0..max_comparisons {
    held = io.open(first) catch io.Error { reason: :missing, .. } { return false }
    if leads_to(second, held) { return true }
    if leads_to(first, held) { return false }
  }

  fail io.error(first, :changed)
}

fn leads_to(path: Path, file: io.File) -> Bool {
  io.stat(path) is some(found) and found.is_same_file(file.stat())
}

// Files that were made together tend to have inodes close together, so 64 share an entry.
type InodeSet { groups: Map<(Int, Int), u64> = Map() }

// Returns false if the file's inode was there already.
fn InodeSet.add(edit self, file: io.Stat) -> Bool {
  if file.inode == 0 { return true }  // This disk doesn't number its files.

  edit group = @groups.get_or_insert((file.device, file.inode >> 6), 0)
  bit = u64(1) << (file.inode & 63)
  is_new = group & bit == 0
  group |= bit
  is_new
}
