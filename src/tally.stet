// Adds up the core between two marker blocks, and rejoins the pieces that were broken in handling.
// All lengths are in millimeters.

// What's met on the way along the core. A crack is a gap here.
pub type Step = rock(Size) | rubble(Size) | gap(Size) | tray_end | handling_note

// What has been met since the last rock.
data Break { has_rubble: Bool = false, has_tray_end: Bool = false, is_noted: Bool = false }

// Rubble shows that the rock was already broken where a tray ends, unless a note says otherwise.
fn Break.is_from_handling(self) -> Bool { @is_noted or (@has_tray_end and not @has_rubble) }

pub type Tally {
  pub readonly sound_above: Size,
  pub readonly rock: Size = 0,
  pub readonly rubble: Size = 0,
  pub readonly gaps: Size = 0,
  pub readonly pieces: Size = 0,
  last_piece: Size = 0,  // The next rock may still be joined to this one.
  sound_before_last: Size = 0,
  last_break: Break = Break {},
}
  claim @sound_before_last + @last_piece <= @rock

pub fn Tally.new(sound_above: Size) -> Tally { Tally { sound_above } }

pub fn Tally.add(edit self, step: Step) {
  // Each length goes into its own total, once, whatever is rejoined.
  claim @rock == old @rock + if step is :rock(length) { length } else { 0 }
  claim @rubble == old @rubble + if step is :rubble(length) { length } else { 0 }
  claim @gaps == old @gaps + if step is :gap(length) { length } else { 0 }

  match step {
    :rock(length) => {
      if @last_piece == 0 or not @last_break.is_from_handling() {
        @sound_before_last += sound_part(@last_piece, @sound_above)
        @last_piece = 0
        @pieces += 1
      }

      @last_piece += length
      @rock += length
      @last_break = Break {}
    }
    :rubble(length) => {
      @rubble += length
      @last_break.has_rubble = true
    }
    :gap(length) => @gaps += length
    :tray_end => @last_break.has_tray_end = true
    :handling_note => @last_break.is_noted = true
  }
}

fn sound_part(piece: Size, sound_above: Size) -> Size {
  if piece > sound_above { piece } else { 0 }
}

// The length of rock that's in pieces longer than `sound_above`.
pub fn Tally.sound(self) -> Size {
  claim result <= @rock

  @sound_before_last + sound_part(@last_piece, @sound_above)
}

pub fn Tally.recovered(self) -> Size { @rock + @rubble }

// States the rule about handling notes, for the prover. It tallies the same core twice, and the
// second time adds a note before each step that's paired with true.
pub fn notes_never_lower_soundness(steps: [(Step, Bool)], sound_above: Size) -> Bool {
  claim result

  var plain = Tally(sound_above), noted = Tally(sound_above)
  for (step, has_extra_note) in steps {
    invariant is_no_worse(noted, plain)

    if has_extra_note { noted.add(:handling_note) }
    plain.add(step)
    noted.add(step)
  }

  noted.sound() >= plain.sound()
}

// The noted tally's last piece reaches at least as far back as the plain one's. Any sound pieces
// that only the plain tally has finished lie in that extra length, which is then sound by itself.
spec fn is_no_worse(noted: Tally, plain: Tally) -> Bool {
  extra = noted.last_piece - plain.last_piece
  sound_extra = if extra > plain.sound_above { extra } else { 0 }
  extra >= 0
    and plain.sound_before_last <= noted.sound_before_last + sound_extra
    and (noted.last_break.is_noted or not plain.last_break.is_noted)
    and noted.last_break.has_rubble == plain.last_break.has_rubble
    and noted.last_break.has_tray_end == plain.last_break.has_tray_end
}
