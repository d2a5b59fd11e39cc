// A set of files, which knows each one whatever name it's reached by.
import io

// Files that were made together tend to have inodes close together, so 64 share an entry.
pub type FileSet { groups: Map<(Int, Int), u64> = Map() }

pub fn FileSet.new() -> FileSet { FileSet {} }

// Returns false if the file was there already.
pub fn FileSet.add(edit self, file: io.Stat) -> Bool {
  if file.inode == 0 { return true }  // This disk doesn't number its files.

  edit group = @groups.get_or_insert((file.device, file.inode >> 6), 0)
  bit = u64(1) << (file.inode & 63)
  is_new = group & bit == 0
  group |= bit
  is_new
}
