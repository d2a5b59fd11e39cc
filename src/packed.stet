// A list of numbers that takes only as many bits for each as their range needs.
part proofs/packed

import masks

pub type Natural = Int where it >= 0

// Each number is stored as its excess over the lowest, in `width` bits, and may cross two words.
pub type Packed {
  lowest: Natural,
  width: Int,
  words: List<u64>,
  pub readonly numbers: ProofOnly<List<Natural>>,
} where 0 <= width <= 63
  claim every index, number in @numbers {
    number >= @lowest and is_stored(@words, index * @width, @width, u64(number - @lowest))
  }

pub fn Packed.of<T: Any>(items: [T], number_of: fn(T) -> Natural) -> Packed {
  require not items.is_empty()
  claim result.numbers.size == items.size
  claim every index, item in items { result.numbers[index] == number_of(item) }

  var lowest: Natural = Int.max_value(), highest: Natural = 0
  for index, item in items {
    invariant every i in 0..index { lowest <= number_of(items[i]) <= highest }

    lowest = min(lowest, number_of(item))
    highest = max(highest, number_of(item))
  }

  width = u64(highest - lowest).bit_width()

  // Spare words at the end let every number be treated as if it crossed.
  var words = List.filled((items.size - 1) * width / 64 + 2, u64(0))
  spec var numbers = List<Natural>()
  for index, item in items {
    invariant numbers.size == index and every i in 0..index { numbers[i] == number_of(items[i]) }

    // What's been written can be read back, and the bits after it are clear.
    invariant every i, number in numbers {
      number >= lowest and is_stored(words, i * width, width, u64(number - lowest))
    }

    invariant every position in index * width..64 * words.size { not bit_at(words, position) }

    next = number_of(item)
    excess = u64(next - lowest)
    proof width_is_enough(excess, u64(highest - lowest))
    put_bits(edit words, index * width, excess)
    spec numbers = numbers + [next]
  }

  Packed { lowest, width, words, numbers: proof_only(numbers) }
}

pub inline fn Packed.get(self, index: Size) -> Natural {
  proved require index < @numbers.size
  claim result == @numbers[index]

  excess = get_bits(@words, index * @width, @width)
  proof same_bits(excess, u64(@numbers[index] - @lowest))
  @lowest + Int(excess)
}

inline fn put_bits(edit words: [u64], position: Natural, value: u64) {
  claim position / 64 + 1 < words.size
  claim every at in 0..64 * words.size {
    bit_at(words, at) == (bit_at(old words, at) or has_bit(value, at - position))
  }

  (word, shift) = (position / 64, position % 64)
  words[word] |= value <<% shift
  words[word + 1] |= (value >> 1) >> (63 - shift)
}

inline fn get_bits(words: [u64], position: Natural, width: masks.Lane64) -> u64 {
  claim is_stored(words, position, width, result)

  (word, shift) = (position / 64, position % 64)
  bits = (words[word] >> shift) | ((words[word + 1] <<% 1) <<% (63 - shift))
  bits & ((u64(1) << width) - 1)
}
