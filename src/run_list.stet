// Holds all that lies along a hole's trays until it can be listed, in about two bytes for each run.
import ./notes { Noted }
import ./packed { Natural, Packed }

// A crack is a gap here.
pub type What = rock | rubble | gap | marker | tray_end

// A span of a tray, or either end of one, which has no length. Rock has notes if it ends in a noted
// speck, and they're about the break below it.
pub data Run { what: What, length: Size = 0, noted: Noted = Noted {} }

fn Run.code(self) -> Natural {
  32 * @length + 4 * Int(@what) + 2 * Int(@noted.natural) + Int(@noted.handling)
}

fn run_of(code: Natural) -> Run {
  noted = Noted { handling: code % 2 == 1, natural: code / 2 % 2 == 1 }
  Run { what: What.all[code / 4 % 8], length: code / 32, noted }
}

const page_size = 512

pub type RunList {
  pages: List<Packed> = [],
  recent: List<Run> = [],
  pub readonly all: ProofOnly<List<Run>> = proof_only([]),
}
  claim @recent.size < page_size and @all.size == @pages.size * page_size + @recent.size
  claim @recent == @all[@pages.size * page_size..]
  claim every index, page in @pages {
    page.numbers == @all[index * page_size..(index + 1) * page_size].map(run => run.code())
  }

pub fn RunList.new() -> RunList {
  claim result.all.is_empty()

  RunList {}
}

pub fn RunList.count(self) -> Size {
  claim result == @all.size

  @pages.size * page_size + @recent.size
}

pub fn RunList.get(self, index: Size) -> Run {
  require index < @count()
  claim result == @all[index]

  page = @pages.get(index / page_size) else return @recent[index % page_size]
  run_of(page.get(index % page_size))
}

pub fn RunList.push(edit self, run: Run) {
  claim @all == old @all + [run]

  @all = proof_only(@all + [run])
  @recent.push(run)
  if @recent.size == page_size {
    @pages.push(Packed.of(@recent, each => each.code()))
    @recent.clear()
  }
}

pub fn RunList.append(edit self, next: RunList) {
  claim @all == old @all + next.all

  for index in 0..next.count() { @push(next.get(index)) }
}
