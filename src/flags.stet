// A hole's flags, which the report and the list give in the same words.
import printf
import ./hole { Hole }
import ./interval { Flag }
import ./plain_table { is_flagged }

const lines_per_write = 512

pub spec fn has_any_flag(hole: Hole) -> Bool {
  hole.intervals().any(each => is_flagged(each))
    or hole.stray_notes.size > 0
    or hole.disagreements.size > 0
}

pub inline fn add_interval_flag(edit out: Text, flag: Flag) {
  match flag {
    :over_recovered(excess) => out.add("OVER-RECOVERED by {excess} mm")
    :depth_unknown => out.add("DEPTH UNKNOWN")
  }
}

pub fn has_note_flags(hole: Hole) -> Bool {
  hole.stray_notes.size > 0 or hole.disagreements.size > 0
}

// Passes the STRAY NOTE and NOTES DISAGREE lines to `write`, several at a time.
pub fn write_note_flags<E>(hole: Hole, write: fn(Str) fails E) {
  for notes in hole.stray_notes.chunks(lines_per_write) {
    var lines = ""
    for note in notes {
      lines.add("STRAY NOTE: {printf.replace_control_chars(note.file)} has no break")
      lines.add(" within {hole.settings.note_tolerance} mm of {note.position} mm\n")
    }

    write(lines)
  }

  for rocks in hole.disagreements.chunks(lines_per_write) {
    var lines = ""
    for rock in rocks {
      lines.add("NOTES DISAGREE: the break above {rock.position} mm")
      lines.add(" in {printf.replace_control_chars(rock.file)}\n")
    }

    write(lines)
  }
}
