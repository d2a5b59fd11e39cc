// Why a tally's few numbers are enough to give the plain core's pieces.
part of tally

// A tally's numbers, without their limits.
pub spec data Count {
  sound_above: Int,
  rock: Int = 0,
  rubble: Int = 0,
  gaps: Int = 0,
  pieces: Int = 0,
  last_piece: Int = 0,
  sound_before_last: Int = 0,
  last_break: Break = Break {},
  first_break: Break = Break {},
  first_piece: Int = 0,
}

pub spec fn Tally.count(self) -> Count {
  Count {
    sound_above: @sound_above,
    rock: @rock,
    rubble: @rubble,
    gaps: @gaps,
    pieces: @pieces,
    last_piece: @last_piece,
    sound_before_last: @sound_before_last,
    last_break: @last_break,
    first_break: @first_break,
    first_piece: @first_piece,
  }
}

spec fn Count.sound_in(self, piece: Int) -> Int {
  if piece > @sound_above { piece } else { 0 }
}

spec fn Count.sound(self) -> Int { @sound_before_last + @sound_in(@last_piece) }

spec fn Count.with_new_piece(self) -> Count {
  Count {
    ..self,
    first_break: if @pieces == 0 { @last_break } else { @first_break },
    first_piece: if @pieces == 1 { @last_piece } else { @first_piece },
    sound_before_last: @sound(),
    last_piece: 0,
    pieces: @pieces + 1,
  }
}

pub spec fn Count.with_rock(self, length: Int, is_touching: Bool) -> Count {
  is_rejoined = @pieces > 0 and (is_touching or @last_break.is_from_handling())
  begun = if is_rejoined { self } else { @with_new_piece() }
  Count {
    ..begun,
    rock: @rock + length,
    last_piece: begun.last_piece + length,
    last_break: Break {},
  }
}

pub spec fn Count.with_break(
  self,
  rubble: Int,
  gaps: Int,
  has_tray_end: Bool,
  noted: Noted,
) -> Count {
  Count {
    ..self,
    rubble: @rubble + rubble,
    gaps: @gaps + gaps,
    last_break: @last_break.followed_by(Break { has_rubble: rubble > 0, has_tray_end, noted }),
  }
}

pub spec fn Count.with_segment(self, segment: Segment) -> Count {
  if segment.kind is :rock {
    return @with_rock(segment.length, false).with_break(0, 0, false, segment.noted)
  }

  @with_break(
    if segment.kind is :rubble { segment.length } else { 0 },
    if segment.kind is :gap { segment.length } else { 0 },
    segment.kind is :tray_end,
    segment.noted,
  )
}

spec fn Count.with_spot(self, spot: Spot, is_touching: Bool) -> Count {
  if spot.kind is :rock {
    return @with_rock(1, is_touching).with_break(0, 0, false, spot.noted)
  }

  @with_break(Int(spot.kind is :rubble), Int(spot.kind is :gap), spot.kind is :tray_end, spot.noted)
}

pub spec fn Count.with_count(self, next: Count) -> Count {
  sums = Count { ..self, rubble: @rubble + next.rubble, gaps: @gaps + next.gaps }
  if next.pieces == 0 {
    return Count { ..sums, last_break: @last_break.followed_by(next.last_break) }
  }

  first = if next.pieces == 1 { next.last_piece } else { next.first_piece }
  joined =
    Count { ..sums, last_break: @last_break.followed_by(next.first_break) }.with_rock(first, false)
  if next.pieces == 1 { return Count { ..joined, last_break: next.last_break } }

  begun = joined.with_new_piece()
  Count {
    ..begun,
    pieces: begun.pieces + next.pieces - 2,
    rock: @rock + next.rock,
    sound_before_last: begun.sound_before_last + next.sound_before_last - @sound_in(first),
    last_piece: next.last_piece,
    last_break: next.last_break,
  }
}

// With no break below it, as there is below a noted speck.
pub spec fn ends_in_rock(core: [Spot]) -> Bool {
  core.last() is some(last) and last.kind is :rock and last.noted == Noted {}
}

// Rock with no break inside it, and these notes at its end.
pub spec fn is_unbroken_rock(added: [Spot], noted: Noted) -> Bool {
  added.size > 0 and every at, spot in added {
    spot.kind is :rock
      and spot.depth is none
      and spot.noted == if at == added.size - 1 { noted } else { Noted {} }
  }
}

pub spec fn count_of(core: [Spot], sound_above: Int) -> Count {
  claim result.sound_above == sound_above
  claim result.pieces >= 0 and result.last_piece >= 0
  claim if result.pieces == 0 { result.last_piece == 0 and result.sound_before_last == 0 }
  claim if result.pieces == 1 { result.sound_before_last == 0 }
  claim if result.pieces < 2 { result.rock == result.last_piece }
  claim if ends_in_rock(core) { result.pieces > 0 and result.last_break == Break {} }

  last = core.last() else return Count { sound_above }
  above = core[..core.size - 1]
  count_of(above, sound_above).with_spot(last, ends_in_rock(above))
}

proof fn last_break_is_counted(core: [Spot], sound_above: Int) {
  spec between = plain_core.last_break(core)
  spec counted = count_of(core, sound_above).last_break
  claim between.is_empty() == (core.is_empty() or ends_in_rock(core))
  claim counted.noted == notes_on(between)
  claim counted.has_rubble == (length_of(between, :rubble) > 0)
  claim counted.has_tray_end == (length_of(between, :tray_end) > 0)

  if core.size > 0 { last_break_is_counted(core[..core.size - 1], sound_above) }
}

proof fn count_is_plain(core: [Spot], sound_above: Int) {
  spec count = count_of(core, sound_above)
  spec pieces = plain_core.pieces(core)
  claim count.rock == length_of(core, :rock)
  claim count.rubble == length_of(core, :rubble) and count.gaps == length_of(core, :gap)
  claim count.pieces == pieces.size and count.last_piece == (pieces.last() else 0)
  claim count.sound() == plain_core.sound_length(core, sound_above)

  if core.size > 0 {
    count_is_plain(core[..core.size - 1], sound_above)
    last_break_is_counted(core[..core.size - 1], sound_above)
  }
}

pub spec fn Count.notes_disagree(self) -> Bool { @pieces > 0 and @last_break.noted.has_both() }

pub spec fn Count.notes_disagree_above(self, next: Count) -> Bool {
  @pieces > 0 and next.pieces > 0 and @last_break.noted.plus(next.first_break.noted).has_both()
}

pub proof fn disagreement_is_counted(core: [Spot], sound_above: Int) {
  claim plain_core.notes_disagree(core) == count_of(core, sound_above).notes_disagree()

  count_is_plain(core, sound_above)
  last_break_is_counted(core, sound_above)
}

pub proof fn adding_rock(core: [Spot], added: [Spot], noted: Noted, sound_above: Int) {
  require not ends_in_rock(core), is_unbroken_rock(added, noted)
  claim count_of(core + added, sound_above)
    == count_of(core, sound_above).with_rock(added.size, false).with_break(0, 0, false, noted)

  if added.size > 1 {
    adding_rock(core, added[..added.size - 1], Noted {}, sound_above)
  }
}

pub proof fn adding_break(core: [Spot], added: [Spot], kind: SegmentKind, sound_above: Int) {
  require kind is not :rock, every spot in added { spot.kind == kind }
  claim count_of(core + added, sound_above) == count_of(core, sound_above).with_break(
    if kind is :rubble { added.size } else { 0 },
    if kind is :gap { added.size } else { 0 },
    kind is :tray_end and added.size > 0,
    notes_on(added),
  )

  if added.size > 0 {
    adding_break(core, added[..added.size - 1], kind, sound_above)
  }
}

// So it makes no difference where the core is divided into stretches.
pub proof fn adding_core(above: [Spot], below: [Spot], sound_above: Int) {
  require not ends_in_rock(above)
  claim count_of(above + below, sound_above)
    == count_of(above, sound_above).with_count(count_of(below, sound_above))

  if below.size > 0 {
    prove (above + below)[..above.size + below.size - 1] == above + below[..below.size - 1]
    adding_core(above, below[..below.size - 1], sound_above)
  }
}

// The same core, perhaps with more handling notes, and perhaps with fewer natural ones.
pub spec fn is_more_noted(mended: [Spot], plain: [Spot]) -> Bool {
  mended.size == plain.size and every at, spot in plain {
    mended[at].kind == spot.kind
      and mended[at].depth == spot.depth
      and rejoins_as_much(mended[at].noted, spot.noted)
  }
}

spec fn rejoins_as_much(mended: Noted, plain: Noted) -> Bool {
  (mended.handling or not plain.handling) and (plain.natural or not mended.natural)
}

// The mended count's last piece reaches at least as far back as the plain one's. Any sound pieces
// that only the plain count has finished lie in that extra length, which is then sound by itself.
spec fn is_no_worse(mended: Count, plain: Count) -> Bool {
  extra = mended.last_piece - plain.last_piece
  extra >= 0
    and plain.sound_before_last <= mended.sound_before_last + plain.sound_in(extra)
    and (mended.pieces == 0) == (plain.pieces == 0)
    and mended.rock == plain.rock
    and mended.rubble == plain.rubble
    and rejoins_as_much(mended.last_break.noted, plain.last_break.noted)
    and mended.last_break.has_rubble == plain.last_break.has_rubble
    and mended.last_break.has_tray_end == plain.last_break.has_tray_end
}

proof fn notes_leave_it_no_worse(mended: [Spot], plain: [Spot], sound_above: Int) {
  require is_more_noted(mended, plain), sound_above >= 0
  claim is_no_worse(count_of(mended, sound_above), count_of(plain, sound_above))

  if mended.size > 0 {
    notes_leave_it_no_worse(mended[..mended.size - 1], plain[..plain.size - 1], sound_above)
  }
}

pub proof fn more_noted_core(mended: [Spot], plain: [Spot], sound_above: Int) {
  require is_more_noted(mended, plain), sound_above >= 0
  claim plain_core.sound_length(mended, sound_above) >= plain_core.sound_length(plain, sound_above)
  claim length_of(mended, :rock) == length_of(plain, :rock)
  claim length_of(mended, :rubble) == length_of(plain, :rubble)

  notes_leave_it_no_worse(mended, plain, sound_above)
  count_is_plain(mended, sound_above)
  count_is_plain(plain, sound_above)
}
