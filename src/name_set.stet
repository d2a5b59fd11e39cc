// A set of file names that's small and quick when the names are numbered, in whatever order.
//
// Names that differ only in their last three digits, such as tray-1007.scan and tray-1942.scan, are
// a family. The set stores a family's lowest name once, and which of its members it has.

type Member = Int where 0 <= it < 1000

// Names that aren't numbered have a family each, so the bits are made only for a second member.
type Members = one(Member) | several(Box<[u64; 16]>)

pub type NameSet {
  families: Map<List<u8>, Members> = Map(),
  latest: Size = 0,       // the position of the family that was last added to
  lowest: List<u8> = [],  // scratch space
}

pub fn NameSet.new() -> NameSet { NameSet {} }

// Returns false if the name was there already.
pub fn NameSet.add(edit self, name: [u8]) -> Bool {
  @lowest.clear()
  @lowest.extend(name)
  member = take_last_digits(edit @lowest)
  if @families.is_empty() or @families.key_at(@latest) != @lowest {
    known_families = @families.size
    @latest = @families.position_or_insert(@lowest, :one(member))
    if @families.size > known_families { return true }
  }

  @families.value_at(@latest).add(member)
}

fn Members.add(edit self, member: Member) -> Bool {
  match edit self {
    :several(bits) => set_bit(edit bits.value, member)
    :one(first) => {
      var bits = [u64(0); 16]
      _ = set_bit(edit bits, first)
      is_new = set_bit(edit bits, member)
      self = :several(Box.of(bits))
      is_new
    }
  }
}

// Returns false if the bit was set already.
fn set_bit(edit bits: [u64; 16], member: Member) -> Bool {
  bit = u64(1) << (member % 64)
  was_clear = bits[member / 64] & bit == 0
  bits[member / 64] |= bit
  was_clear
}

// Changes a name's last three digits to zeros, and returns the number that they made. A name may
// have fewer, and they needn't be side by side.
fn take_last_digits(edit name: [u8]) -> Member {
  var number = 0, end = name.size
  for place in [1, 10, 100] {
    end = name[..end].find_last_where(byte => byte.is_digit()) else break
    number += place * Int(replace(edit name[end], '0') - '0')
  }

  number
}
