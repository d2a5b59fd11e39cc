// Why the masks give the plain scan's spans.
part of scan

spec fn Block.shows(self, lane: Int, kind: Kind) -> Bool {
  has_bit(@marker, lane) == (kind is :marker)
    and has_bit(@tall, lane) == (kind is :rock | :crack | :marker)
    and has_bit(@solid, lane) == (kind is :rock | :rubble | :marker)
}

// The block has the kinds of the 64 millimeters from `first` on.
spec fn Block.is_at(self, scan: [u8], thresholds: Thresholds, first: Int) -> Bool {
  every k in 0..64 { @shows(k, plain_scan.kind(scan, thresholds, first + k)) }
}

// The search has found what the plain scan finds in the first `end` millimeters.
spec fn Search.has_found(
  self,
  scan: [u8],
  thresholds: Thresholds,
  end: Int,
  starts: [Size],
) -> Bool {
  @count <= starts.size
    and starts[..@count] == plain_scan.span_starts(scan, thresholds, end)
    and @marker_blocks == plain_scan.block_count(scan, thresholds, end)
}

// The block ends with the millimeter before `at`.
spec fn Block.leads_to(self, scan: [u8], thresholds: Thresholds, at: Int) -> Bool {
  if at == 0 { self == before_tray } else { @shows(63, plain_scan.kind(scan, thresholds, at - 1)) }
}

// Where a mask's bits are, if its first stands for millimeter `at`.
spec fn positions(mask: u64, at: Int) -> [Int] {
  decreases mask
  claim result.size == mask.count_ones() by { one_bit_fewer(mask) }

  if mask == 0 { return [] }
  [at + masks.first_set_bit(mask)] + positions(masks.clear_first_set_bit(mask), at)
}

proof fn one_bit_fewer(mask: u64) {
  claim if mask != 0 {
    masks.clear_first_set_bit(mask).count_ones() == mask.count_ones() - 1
  }
}

proof fn changes_begin_spans(
  scan: [u8],
  thresholds: Thresholds,
  block: Block,
  previous: Block,
  at: Int,
  seen: masks.Lane64,
) {
  require at >= seen, block.is_at(scan, thresholds, at - seen)
  require seen > 0 or previous.leads_to(scan, thresholds, at)
  claim every k in seen..64 {
    has_bit(block.changes(previous), k) == plain_scan.begins_span(scan, thresholds, at - seen + k)
  }
}

// Taking a mask's bits one by one lists the spans that begin from lane `from` to lane `to`.
proof fn bits_list_spans(
  scan: [u8],
  thresholds: Thresholds,
  mask: u64,
  at: Int,
  from: Int,
  to: Int,
) {
  require at >= 0, 0 <= from <= to <= 64
  require every k in 0..64 {
    has_bit(mask, k) == (from <= k < to and plain_scan.begins_span(scan, thresholds, at + k))
  }

  decreases to - from
  claim plain_scan.span_starts(scan, thresholds, at + from) + positions(mask, at)
    == plain_scan.span_starts(scan, thresholds, at + to)

  first = masks.first_set_bit(mask)
  if from == to {
    prove mask == 0
  } else if has_bit(mask, from) {
    prove first == from
    bits_list_spans(scan, thresholds, masks.clear_first_set_bit(mask), at, from + 1, to)
  } else {
    bits_list_spans(scan, thresholds, mask, at, from + 1, to)
  }
}

proof fn bits_count_blocks(
  scan: [u8],
  thresholds: Thresholds,
  mask: u64,
  at: Int,
  from: Int,
  to: Int,
) {
  require at >= 0, 0 <= from <= to <= 64
  require every k in 0..64 {
    has_bit(mask, k) == (from <= k < to and plain_scan.begins_block(scan, thresholds, at + k))
  }

  decreases to - from
  claim plain_scan.block_count(scan, thresholds, at + from) + mask.count_ones()
    == plain_scan.block_count(scan, thresholds, at + to)

  if from == to { return }
  if has_bit(mask, from) {
    one_bit_fewer(mask)
    bits_count_blocks(scan, thresholds, masks.clear_first_set_bit(mask), at, from + 1, to)
  } else {
    bits_count_blocks(scan, thresholds, mask, at, from + 1, to)
  }
}

// What `Search.add` records of a block is what the plain scan finds there.
proof fn block_matches_plain(
  scan: [u8],
  thresholds: Thresholds,
  block: Block,
  previous: Block,
  at: Int,
  seen: masks.Lane64,
) {
  require at >= seen, block.is_at(scan, thresholds, at - seen)
  require seen > 0 or previous.leads_to(scan, thresholds, at)
  claim plain_scan.span_starts(scan, thresholds, at)
      + positions(block.changes(previous) >> seen, at)
    == plain_scan.span_starts(scan, thresholds, at + 64 - seen)
  claim plain_scan.block_count(scan, thresholds, at)
      + ((block.changes(previous) & block.marker) >> seen).count_ones()
    == plain_scan.block_count(scan, thresholds, at + 64 - seen)
  claim block.leads_to(scan, thresholds, at + 64 - seen)

  changes = block.changes(previous)
  changes_begin_spans(scan, thresholds, block, previous, at, seen)
  bits_list_spans(scan, thresholds, changes >> seen, at, 0, 64 - seen)

  bits_count_blocks(scan, thresholds, (changes & block.marker) >> seen, at, 0, 64 - seen)
}

proof fn starts_are_spans(scan: [u8], thresholds: Thresholds, end: Int) {
  spec starts = plain_scan.span_starts(scan, thresholds, end)

  require 0 <= end <= scan.size / 2

  claim starts.is_empty() == (end == 0)
  claim every index in 0..starts.size {
    is_span(scan, thresholds, starts[index], starts.get(index + 1) else end)
  }

  if end > 0 { starts_are_spans(scan, thresholds, end - 1) }
}
