// Follows the core down a hole, a stretch at a time, and divides it into intervals at the marker
// blocks.
part proofs/hole, proofs/notes_rule

import ./core_log { Depth }
import ./interval { Interval }
import ./interval_list { IntervalList, page_size }
import ./notes { Cause, Place }
import ./plain_core {
  LoggedScan, PlainHole, Spot, by_interval, depths, joined_intervals, laid_out, last_interval,
}
import ./segment { are_segments_of, joined_segments }
import ./segment_list { SegmentList }
import ./settings { Settings }
import ./stretch as stretches { Stretch }
import ./tally as tallies { Tally, is_more_noted }

// How much of each kind the trays hold, in millimeters.
pub data Lengths { rock: Size = 0, rubble: Size = 0, gaps: Size = 0, markers: Size = 0 }

spec fn Lengths.sum(self) -> Int { @rock + @rubble + @gaps + @markers }

pub spec fn Lengths.are_of(self, intervals: [Interval]) -> Bool {
  @rock == intervals.sum(each => each.rock)
    and @rubble == intervals.sum(each => each.rubble)
    and @gaps == intervals.sum(each => each.gaps)
}

pub type Hole {
  pub readonly settings: Settings,
  pub readonly scanned: Size = 0,
  pub readonly stray_notes: List<Place> = [],
  // the rock below each break with both kinds of note
  pub readonly disagreements: List<Place> = [],
  pub readonly segments: SegmentList = SegmentList(),  // if the settings keep them
  pub readonly files: Text = "",  // the names of those segments' trays, each ending in LF
  finished: IntervalList = IntervalList(),
  passed: Lengths = Lengths {},  // the finished intervals, and their marker blocks
  top: Depth?,                   // where the interval that's being tallied began
  tally: Tally,
  pub readonly start: ProofOnly<Depth?>,
  pub readonly trays: ProofOnly<List<LoggedScan>> = proof_only([]),
}
  claim has_followed(@finished.all, @top, @tally, @plain())
  claim if @settings.keeps_segments { are_segments_of(@segments.all, @plain().spots) }
  claim @scanned == @trays.sum(tray => tray.scan.size / 2)
  claim @stray_notes.map(note => note.position)
    == @trays.flat_map(tray => tray.stray_notes(@settings))
  claim @disagreements.map(place => Int(place.position)) == plain_core.disagreements(@plain().spots)
  claim @scanned == @passed.sum() + @tally.length()
  claim if @finished.all.last() is some(last) { last.bottom == @top }
  claim @passed.are_of(@finished.all)

pub spec fn Hole.plain(self) -> PlainHole {
  PlainHole {
    start: @start,
    spots: laid_out(@trays, @settings),
    sound_above: @settings.sound_above,
  }
}

// A hole has just the plain intervals of its trays, however they were divided into stretches.
pub proof fn intervals_are_plain(hole: Hole) {
  claim hole.intervals().size == by_interval(hole.plain().spots).size
  claim every index, interval in hole.intervals() { hole.plain().has_interval(index, interval) }

  tallies.tally_is_plain(hole.tally, last_interval(hole.plain().spots))
}

// Adding `handling` lines anywhere in the log lowers no interval's sound length, and changes
// neither its depths nor its recovery.
pub proof fn handling_never_lowers_soundness(before: Hole, after: Hole, index: Size) {
  require after.adds_notes_to(before, :handling)
  claim is_as_sound(after.intervals(), before.intervals(), index)

  hole_is_more_noted(before, after, index)
}

// Adding `natural` lines raises none, and changes neither its depths nor its recovery.
pub proof fn natural_never_raises_soundness(before: Hole, after: Hole, index: Size) {
  require after.adds_notes_to(before, :natural)
  claim is_as_sound(before.intervals(), after.intervals(), index)

  hole_is_more_noted(after, before, index)
}

pub spec fn Hole.adds_notes_to(self, other: Hole, cause: Cause) -> Bool {
  @settings == other.settings
    and @start == other.start
    and @trays.size == other.trays.size
    and every at, tray in @trays { tray.adds_notes_to(other.trays[at], cause) }
}

// The interval at `index` is at least as sound as the other's, with the same depths and recovery.
pub spec fn is_as_sound(intervals: [Interval], others: [Interval], index: Size) -> Bool {
  if intervals.size != others.size { return false }
  other = others.get(index) else return true
  interval = intervals[index]
  interval.sound >= other.sound
    and (interval.top, interval.bottom) == (other.top, other.bottom)
    and (interval.rock, interval.rubble) == (other.rock, other.rubble)
}

pub fn Hole.new(start: Depth?, settings: Settings) -> Hole {
  claim result.trays.is_empty() and result.start == start and result.settings == settings

  Hole { settings, top: start, tally: Tally(settings.sound_above), start: proof_only(start) }
}

// Adds the stretch that comes next down the hole.
pub fn Hole.add(edit self, take stretch: Stretch) {
  require stretch.settings == @settings
  claim @trays == old @trays + stretch.trays
  claim @start == old @start and @settings == old @settings

  spec (above, below) = (@plain().spots, laid_out(stretch.trays, @settings))
  spec plain = PlainHole { ..@plain(), spots: above + below }
  proof stretches.trays_end_in_no_rock(@trays, @settings)
  proof finished_intervals_stay(@finished.all, @top, @plain(), below)
  @disagreements.append(stretch.disagreements_below(@tally, proof_only(above)))
  for index, section in stretch.ledger.sections {
    invariant @passed.sum() + @tally.length()
      == @scanned + stretch.ledger.sections[..index].sum(each => each.tally.length())
    invariant if @finished.all.last() is some(last) { last.bottom == @top }
    invariant @passed.are_of(@finished.all)
    invariant @finished.all.size == depths(above).size + index
    invariant are_first(@finished.all, @top, plain)
    invariant @tally.sound_above == plain.sound_above and @tally.is_of(carried(above, index))

    spec before = @tally
    @tally.append(section.tally)
    proof appended_tally(above, below, index, before, section.tally, @tally)
    proof tallies.tally_is_plain(@tally, by_interval(plain.spots)[@finished.all.size])
    prove plain.has_interval(@finished.all.size, interval_of(@tally, @top, section.bottom))
    @finished.push(interval_of(@tally, @top, section.bottom))
    @passed = @passed.plus(@tally)
    @top = section.bottom
    @tally = Tally(@settings.sound_above)
  }

  spec before_rest = @tally
  @tally.append(stretch.ledger.rest)
  proof appended_tally(
    above, below, stretch.ledger.sections.size, before_rest, stretch.ledger.rest, @tally,
  )
  @trays = proof_only(@trays + stretch.trays)
  prove laid_out(@trays, @settings) == above + below
  @passed.markers += stretch.ledger.markers
  @scanned += stretch.scanned
  proof joined_segments(@segments.all, above, stretch.ledger.segments.all, below)
  @segments.append(stretch.ledger.segments)
  @files.add(stretch.files)
  @stray_notes.append(stretch.into_stray_notes())
}

fn interval_of(tally: Tally, top: Depth?, bottom: Depth?) -> Interval {
  Interval {
    top,
    bottom,
    rock: tally.rock,
    rubble: tally.rubble,
    gaps: tally.gaps,
    pieces: tally.pieces,
    sound: tally.sound(),
  }
}

// The intervals from the top down. The last is whatever follows the last marker block.
pub spec fn Hole.intervals(self) -> [Interval] { @finished.all + [interval_of(@tally, @top, none)] }

pub fn Hole.page_count(self) -> Size {
  claim result == @intervals().size.ceil_div(page_size)

  @finished.page_count()
}

pub fn Hole.page(self, index: Size) -> List<Interval> {
  require index < @page_count()
  claim result == @intervals()[index * page_size..min((index + 1) * page_size, @intervals().size)]

  var intervals = @finished.page(index)
  if index == @page_count() - 1 { intervals.push(interval_of(@tally, @top, none)) }
  intervals
}

// The first interval's number, which is 0 if it gets no row.
pub fn Hole.first_number(self) -> Int { Int(@page(0)[0].has_row()) }

pub fn Hole.lengths(self) -> Lengths {
  claim result.rock + result.rubble + result.gaps + result.markers == @scanned

  // The running totals are those of the intervals, so none can be lost from one and not the other.
  claim result.are_of(@intervals())

  @passed.plus(@tally)
}

fn Lengths.plus(self, tally: Tally) -> Lengths {
  Lengths {
    rock: @rock + tally.rock,
    rubble: @rubble + tally.rubble,
    gaps: @gaps + tally.gaps,
    markers: @markers,
  }
}
