test "segments come back unchanged, on each side of a page's end" {
  count = each(0, 1, page_size - 1, page_size, page_size + 1)
  longest = each(1000, 1 << 56)
  plain = List.filled_by(count, index => Segment {
    kind: SegmentKind.all[index % SegmentKind.all.size],
    length: longest / (index + 1),
    noted: Noted { handling: index % 2 == 0, natural: index % 3 == 0 },
  })

  var half = SegmentList(), whole = SegmentList()
  for segment in plain { half.push(segment) }
  for _ in 0..2 { whole.append(half) }
  expect List.filled_by(whole.count(), index => whole.get(index)) == plain + plain
}
