// A list of numbers that takes only as many bits for each as their range needs.

pub type Natural = Int where it >= 0

// Each number is stored as its excess over the lowest, in `width` bits, and may cross two words.
pub type Packed { lowest: Natural, width: Int, words: List<u64> } where 0 <= width <= 63

pub fn Packed.of<T: Any>(items: [T], number_of: fn(T) -> Natural) -> Packed {
  require not items.is_empty()

  var lowest: Natural = Int.max_value(), highest: Natural = 0
  for item in items {
    lowest = min(lowest, number_of(item))
    highest = max(highest, number_of(item))
  }

  width = u64(highest - lowest).bit_width()

  // Spare words at the end let every number be treated as if it crossed.
  var words = List.filled((items.size - 1) * width / 64 + 2, u64(0))
  for index, item in items {
    excess = u64(number_of(item) - lowest)
    (word, shift) = (index * width / 64, index * width % 64)
    words[word] |= excess <<% shift
    words[word + 1] |= (excess >> 1) >> (63 - shift)
  }

  Packed { lowest, width, words }
}

pub inline fn Packed.get(self, index: Size) -> Natural {
  (word, shift) = (index * @width / 64, index * @width % 64)
  bits = (@words[word] >> shift) | ((@words[word + 1] <<% 1) <<% (63 - shift))
  @lowest + Int(bits & ((u64(1) << @width) - 1))
}
