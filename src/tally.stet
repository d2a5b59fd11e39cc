// Adds up the core between two marker blocks, and rejoins the pieces that were broken in handling.
// All lengths are in millimeters.
part proofs/tally

import ./notes { Noted }
import ./plain_core { Spot, length_of, notes_on }
import ./segment { Segment, SegmentKind }

// What has been met since the last rock.
data Break { has_rubble: Bool = false, has_tray_end: Bool = false, noted: Noted = Noted {} }

// Rubble shows that the rock was already broken where a tray ends, unless a note says otherwise.
// A natural note outranks all else.
fn Break.is_from_handling(self) -> Bool {
  not @noted.natural and (@noted.handling or (@has_tray_end and not @has_rubble))
}

fn Break.followed_by(self, next: Break) -> Break {
  Break {
    has_rubble: @has_rubble or next.has_rubble,
    has_tray_end: @has_tray_end or next.has_tray_end,
    noted: @noted.plus(next.noted),
  }
}

pub type Tally {
  pub readonly sound_above: Size,
  pub readonly rock: Size = 0,
  pub readonly rubble: Size = 0,
  pub readonly gaps: Size = 0,
  pub readonly pieces: Size = 0,
  pub readonly last_piece: Size = 0,  // The next rock may still be joined to this one.
  sound_before_last: Size = 0,
  last_break: Break = Break {},
  first_break: Break = Break {},  // what came before the first rock, for `append`
  first_piece: Size = 0,          // known once there's a second
}
  claim @sound_before_last + @last_piece <= @rock
  claim if @pieces == 0 { @last_piece == 0 }
  claim if @pieces < 2 { @first_piece == 0 and @rock == @last_piece }
  claim 0 <= @sound_between() <= @rock - @first_piece - @last_piece

// Whether this is the tally of that core.
pub spec fn Tally.is_of(self, core: [Spot]) -> Bool { @count() == count_of(core, @sound_above) }

// A tally's numbers are the plain ones, so it rejoins just the breaks that `is_one_piece` says.
pub proof fn tally_is_plain(tally: Tally, core: [Spot]) {
  require tally.is_of(core)
  claim tally.rock == length_of(core, :rock)
  claim tally.rubble == length_of(core, :rubble) and tally.gaps == length_of(core, :gap)
  claim tally.pieces == plain_core.pieces(core).size
  claim tally.sound() == plain_core.sound_length(core, tally.sound_above)

  count_is_plain(core, tally.sound_above)
}

pub fn Tally.new(sound_above: Size) -> Tally { Tally { sound_above } }

pub inline fn Tally.add(edit self, segment: Segment) {
  require segment.kind is not :marker  // A block ends a tally.
  claim @count() == (old self).count().with_segment(segment)

  if segment.kind is :rock {
    @add_rock(segment.length)
  } else if segment.kind is :tray_end {
    @last_break.has_tray_end = true
  } else {
    // One of these adds nothing, which is quicker than a branch that can't be predicted.
    rubble = if segment.kind is :rubble { segment.length } else { 0 }
    @rubble += rubble
    @gaps += segment.length - rubble
    @last_break.has_rubble |= rubble > 0
  }

  // Few segments have notes, so it's quicker to ask first.
  if segment.noted != Noted {} { @last_break.noted = @last_break.noted.plus(segment.noted) }
}

inline fn Tally.add_rock(edit self, length: Size) {
  claim @count() == (old self).count().with_rock(length, false)

  if not @rejoins_next() { @begin_piece() }
  @last_piece += length
  @rock += length
  @last_break = Break {}
}

// Whether the next rock would be part of the last piece.
pub fn Tally.rejoins_next(self) -> Bool { @pieces > 0 and @last_break.is_from_handling() }

// The notes since the last rock.
pub fn Tally.last_notes(self) -> Noted { @last_break.noted }

fn Tally.begin_piece(edit self) {
  if @pieces == 0 { @first_break = @last_break }
  if @pieces == 1 { @first_piece = @last_piece }
  @sound_before_last += sound_part(@last_piece, @sound_above)
  @last_piece = 0
  @pieces += 1
}

// Has the effect of adding each of the segments that `next` was given. Only its first piece can be
// rejoined to anything here.
pub fn Tally.append(edit self, next: Tally) {
  require next.sound_above == @sound_above
  claim @count() == (old self).count().with_count(next.count())

  @rubble += next.rubble
  @gaps += next.gaps
  if next.pieces == 0 {
    @last_break = @last_break.followed_by(next.last_break)
    return
  }

  first = if next.pieces == 1 { next.last_piece } else { next.first_piece }
  @last_break = @last_break.followed_by(next.first_break)
  @add_rock(first)
  if next.pieces > 1 {
    @begin_piece()
    @pieces += next.pieces - 2
    @rock += next.rock - first
    @sound_before_last += next.sound_between()
    @last_piece = next.last_piece
  }

  @last_break = next.last_break
}

// Whether the next rock would lie below a break that has both kinds of note.
pub fn Tally.notes_disagree(self) -> Bool { @last_break.noted.has_both() and @pieces > 0 }

// Whether the first rock of `next` would, if it were appended.
pub fn Tally.notes_disagree_above(self, next: Tally) -> Bool {
  @pieces > 0 and next.pieces > 0 and @last_break.noted.plus(next.first_break.noted).has_both()
}

// The sound length after the first piece and before the last.
fn Tally.sound_between(self) -> Int { @sound_before_last - sound_part(@first_piece, @sound_above) }

fn sound_part(piece: Size, sound_above: Size) -> Size {
  if piece > sound_above { piece } else { 0 }
}

// The length of rock that's in pieces longer than `sound_above`.
pub fn Tally.sound(self) -> Size {
  claim result <= @rock

  @sound_before_last + sound_part(@last_piece, @sound_above)
}

pub fn Tally.length(self) -> Int { @rock + @rubble + @gaps }
