// Why each number is read back from the bits that it was written to.
part of packed

spec fn bit_at(words: [u64], position: Int) -> Bool {
  opaque

  position >= 0 and has_bit(words.get(position / 64) else 0, position % 64)
}

// The `width` bits from `position` on are the whole of `value`.
spec fn is_stored(words: [u64], position: Int, width: Int, value: u64) -> Bool {
  every k in 0..64 {
    has_bit(value, k) == (k < width and bit_at(words, position + k))
  }
}

proof fn same_bits(a: u64, b: u64) {
  require every k in 0..64 { has_bit(a, k) == has_bit(b, k) }
  claim a == b

  prove every k in 0..64 { has_bit(a ^ b, k) == (has_bit(a, k) != has_bit(b, k)) }
  prove not has_bit(a ^ b, masks.first_set_bit(a ^ b))
}

proof fn written_bits(low: u64, high: u64, value: u64, shift: masks.Lane64) {
  claim every k in 0..64 {
    has_bit(low | (value <<% shift), k) == (has_bit(low, k) or has_bit(value, k - shift))
  } by bits

  claim every k in 0..64 {
    has_bit(high | ((value >> 1) >> (63 - shift)), k)
      == (has_bit(high, k) or has_bit(value, k + 64 - shift))
  } by bits
}

proof fn read_bits(low: u64, high: u64, shift: masks.Lane64) {
  claim every k in 0..64 {
    has_bit((low >> shift) | ((high <<% 1) <<% (63 - shift)), k)
      == (has_bit(low, k + shift) or has_bit(high, k + shift - 64))
  } by bits
}

proof fn masked_bits(bits: u64, width: masks.Lane64) {
  claim every k in 0..64 {
    has_bit(bits & ((u64(1) << width) - 1), k) == (k < width and has_bit(bits, k))
  } by bits
}

proof fn width_is_enough(value: u64, highest: u64) {
  require value <= highest
  claim every k in 0..64 { k < highest.bit_width() or not has_bit(value, k) } by bits
}
