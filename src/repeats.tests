import random

test "files match a plain set, but those with no inode are all new" (seed: u32, stat: io.Stat) {
  var rng = random.new(seed), set = InodeSet {}, plain = Set<(Int, Int)>()
  for _ in 0..400 {
    device = rng.below(2)
    inode = [Int.min_value(), -70, Int.max_value() - 139][rng.below(3)] + rng.below(140)
    expect set.add(io.Stat { ..stat, device, inode })
      == (inode == 0 or not plain.has((device, inode)))
    plain.add((device, inode))
  }
}
