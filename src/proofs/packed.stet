// Why each number is read back from the bits that it was written to.
part of packed

spec fn bit_at(words: [u64], position: Int) -> Bool {
  opaque

  position >= 0 and has_bit(words.get(position / 64) else 0, position % 64)
}

// The `width` bits from `position` on are the whole of `value`.
spec fn is_stored(words: [u64], position: Int, width: Int, value: u64) -> Bool {
  every k in 0..64 {
    has_bit(value, k) == (k < width and bit_at(words, position + k))
  }
}

proof fn same_bits(a: u64, b: u64) {
  require every k in 0..64 { has_bit(a, k) == has_bit(b, k) }
  claim a == b
}

proof fn width_is_enough(value: u64, highest: u64) {
  require value <= highest
  claim every k in 0..64 { k < highest.bit_width() or not has_bit(value, k) } by bits
}
