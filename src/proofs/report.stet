// Why a report that's made a page at a time is the whole plain table.
part of report

proof fn left_out_of_total(total: Interval?, intervals: [Interval], next: Interval) {
  require is_total(total, intervals)
  claim if next.top is none or next.bottom is none { is_total(total, intervals + [next]) }
}
