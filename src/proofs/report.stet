// Why a report that's made a page at a time is the whole plain table.
part of report

proof fn left_out_of_total(total: Interval?, intervals: [Interval], next: Interval) {
  require is_total(total, intervals)
  claim if next.top is none or next.bottom is none { is_total(total, intervals + [next]) }
}

proof fn rows_join(above: [Interval], below: [Interval], first_number: Int, ends: [Size; 10]) {
  claim plain_table.rows(above + below, first_number, ends)
    == plain_table.rows(above, first_number, ends)
      + plain_table.rows(below, first_number + above.size, ends)

  if below.size > 0 {
    rows_join(above, below[..below.size - 1], first_number, ends)
  }
}

proof fn pages_join(pages: [List<u8>], all: [Interval], first_number: Int, ends: [Size; 10]) {
  require (pages.size - 1) * page_size < all.size
  require every index, page in pages {
    page == plain_table.rows(
      all[index * page_size..min((index + 1) * page_size, all.size)],
      first_number + index * page_size,
      ends,
    )
  }

  claim pages.flat_map(page => page)
    == plain_table.rows(all[..min(pages.size * page_size, all.size)], first_number, ends)

  if pages.size > 0 {
    (last, end) = (pages.size - 1, min(pages.size * page_size, all.size))
    pages_join(pages[..last], all, first_number, ends)
    rows_join(all[..last * page_size], all[last * page_size..end], first_number, ends)
  }
}
