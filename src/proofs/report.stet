// Why a report that's made a page at a time is the whole plain table.
part of report

proof fn one_more_interval(summary: Summary, done: [Interval], next: Interval) {
  spec all = done + [next]

  require summary.covers(done)

  claim all.any(each => is_flagged(each)) == (summary.has_flags or is_flagged(next))
  claim if next.top is none or next.bottom is none { is_total(summary.total, all) }
  claim every total: Interval {
    if next.top is not none and next.bottom is not none and is_added(total, summary.total, next) {
      is_total(total, all)
    }
  }
}

spec fn is_added(total: Interval, before: Interval?, next: Interval) -> Bool {
  sum = before else return total == next
  total.top == sum.top
    and total.bottom == next.bottom
    and total.rock == sum.rock + next.rock
    and total.rubble == sum.rubble + next.rubble
    and total.gaps == sum.gaps + next.gaps
    and total.pieces == sum.pieces + next.pieces
    and total.sound == sum.sound + next.sound
}

proof fn rows_join(above: [Interval], below: [Interval], first_number: Int, ends: [Size; 10]) {
  claim plain_table.rows(above + below, first_number, ends)
    == plain_table.rows(above, first_number, ends)
      + plain_table.rows(below, first_number + above.size, ends)

  if below.size > 0 {
    rows_join(above, below[..below.size - 1], first_number, ends)
  }
}

proof fn pages_join(pages: [List<u8>], all: [Interval], first_number: Int, ends: [Size; 10]) {
  require (pages.size - 1) * page_size < all.size
  require every index, page in pages {
    page == plain_table.rows(
      all[index * page_size..min((index + 1) * page_size, all.size)],
      first_number + index * page_size,
      ends,
    )
  }

  claim pages.flat_map(page => page)
    == plain_table.rows(all[..min(pages.size * page_size, all.size)], first_number, ends)

  if pages.size > 0 {
    (last, end) = (pages.size - 1, min(pages.size * page_size, all.size))
    pages_join(pages[..last], all, first_number, ends)
    rows_join(all[..last * page_size], all[last * page_size..end], first_number, ends)
  }
}
