import random

fn expect_plain_set(names: [List<u8>]) {
  var set = NameSet(), plain = Set<List<u8>>()
  for name in names {
    expect set.add(name) == not plain.has(name)
    plain.add(name)
  }
}

test "names with the same number are told apart, and each is found again" {
  names: List<Str> = ["", "a", "0", "00", "000", "7", "07", "a7", "7a", "a07", "0a7", "7a0", "a0"]
  expect_plain_set((names + names).map(name => copy name.bytes))
}

test "numbered names take one entry for each thousand" {
  var set = NameSet()
  for number in 0..3000 { expect set.add("tray-{number.zero_pad(4)}.scan") }
  for number in 0..3000 { expect not set.add("tray-{number.zero_pad(4)}.scan") }
  expect set.families.size == 3
}

test "any names match a plain set" (names: List<List<u8>>) { expect_plain_set(names + names) }

// The characters on each side of the digits are here too.
test "names that are much alike match a plain set" (seed: u32) {
  var rng = random.new(seed)
  expect_plain_set(List.filled_by(200, _ => {
    List.filled_by(rng.below(6), _ => "/013469:"[rng.below(8)])
  }))
}
