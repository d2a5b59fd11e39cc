// A set of file names that's small and quick when the names are numbered, in whatever order.
//
// Names that differ only in their last two digits, such as tray-0107.scan and tray-0142.scan, are
// a family. The set stores a family's lowest name once, with a bit for each of its hundred members.

type Members = [u64; 2]

pub type NameSet {
  families: Map<List<u8>, Members> = Map(),
  latest: Size = 0,       // the position of the family that was last added to
  lowest: List<u8> = [],  // scratch space
}

pub fn NameSet.new() -> NameSet { NameSet {} }

// Returns false if the name was there already.
pub fn NameSet.add(edit self, name: [u8]) -> Bool {
  @lowest.clear()
  @lowest.extend(name)
  member = take_last_digits(edit @lowest)
  if @families.is_empty() or @families.key_at(@latest) != @lowest {
    @latest = @families.position_or_insert(@lowest, [0, 0])
  }

  edit bits = @families.value_at(@latest)[member / 64]
  bit = u64(1) << (member % 64)
  is_new = bits & bit == 0
  bits |= bit
  is_new
}

// Changes a name's last two digits to zeros, and returns the number that they made. A name may
// have fewer, and they needn't be side by side.
fn take_last_digits(edit name: [u8]) -> Int {
  ones_at = name.find_last_where(byte => byte.is_digit()) else return 0
  ones = Int(replace(edit name[ones_at], '0') - '0')
  tens_at = name[..ones_at].find_last_where(byte => byte.is_digit()) else return ones
  10 * Int(replace(edit name[tens_at], '0') - '0') + ones
}
