// Holds all that lies along a hole's trays until it's listed, in about two bytes a segment.
import ./notes { Noted }
import ./packed { Natural, Packed }
import ./segment { Segment, SegmentKind }

fn code_of(segment: Segment) -> Natural {
  noted = segment.noted
  32 * segment.length + 4 * Int(segment.kind) + 2 * Int(noted.natural) + Int(noted.handling)
}

fn segment_of(code: Natural) -> Segment {
  noted = Noted { handling: code % 2 == 1, natural: code / 2 % 2 == 1 }
  Segment { kind: SegmentKind.all[code / 4 % 8], length: code / 32, noted }
}

const page_size = 512

pub type SegmentList {
  pages: List<Packed> = [],
  recent: List<Segment> = [],
  pub readonly all: ProofOnly<List<Segment>> = proof_only([]),
}
  claim @recent.size < page_size and @all.size == @pages.size * page_size + @recent.size
  claim @recent == @all[@pages.size * page_size..]
  claim every index, page in @pages {
    page.numbers
      == @all[index * page_size..(index + 1) * page_size].map(segment => code_of(segment))
  }

pub fn SegmentList.new() -> SegmentList {
  claim result.all.is_empty()

  SegmentList {}
}

pub fn SegmentList.count(self) -> Size {
  claim result == @all.size

  @pages.size * page_size + @recent.size
}

pub fn SegmentList.get(self, index: Size) -> Segment {
  require index < @count()
  claim result == @all[index]

  page = @pages.get(index / page_size) else return @recent[index % page_size]
  segment_of(page.get(index % page_size))
}

pub fn SegmentList.push(edit self, segment: Segment) {
  claim @all == old @all + [segment]

  @all = proof_only(@all + [segment])
  @recent.push(segment)
  if @recent.size == page_size {
    @pages.push(Packed.of(@recent, each => code_of(each)))
    @recent.clear()
  }
}

pub fn SegmentList.append(edit self, next: SegmentList) {
  claim @all == old @all + next.all

  for index in 0..next.count() { @push(next.get(index)) }
}
