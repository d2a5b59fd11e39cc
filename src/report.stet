// Lays out what was found in a hole, as a table by depth.
import printf
import unicode
import ./core_log { Depth }
import ./hole { Hole }
import ./interval { Interval }

pub data Report { text: Text, has_flags: Bool }

type Percent = Decimal(1)

const heading: List<Text> = [
  "interval", "top_m", "bottom_m", "drilled_mm", "recovered_mm", "recovery_%", "rubble_mm",
  "pieces", "sound_mm", "soundness_%", "flag",
]

pub fn make(hole: Hole) -> Report {
  // The space before the first marker block and after the last is often empty.
  intervals = hole.intervals().filter(each => each.drilled() is not none or each.recovered() > 0)
  var rows: List<List<Text>> = [heading]
  for index, interval in intervals { rows.push(row("{index + 1}", interval)) }
  if total_of(intervals) is some(total) { rows.push(row("total", total)) }

  // Only the flag, in the last column, is aligned left.
  var text = unicode.format_table(rows, List.filled(heading.size - 1, unicode.Align.right))
  lengths = hole.lengths()
  text.add("\nSound rock is in pieces above {hole.settings.sound_above} mm.\n")
  text.add("Scanned {hole.scanned} mm = {lengths.rock} rock + {lengths.rubble} rubble")
  text.add(" + {lengths.gaps} gaps + {lengths.markers} markers\n")
  for note in hole.stray_notes {
    text.add("STRAY NOTE: {printf.replace_control_chars(note.file)} has no break")
    text.add(" within {hole.settings.note_tolerance} mm of {note.position} mm\n")
  }

  has_flags = intervals.any(each => each.flag() is not none) or not hole.stray_notes.is_empty()
  Report { text, has_flags }
}

// Adds up the intervals whose depths are known, which follow one another without a break.
fn total_of(intervals: [Interval]) -> Interval? {
  known = intervals.filter(each => each.drilled() is not none)
  Interval {
    top: (try known.first()).top,
    bottom: (try known.last()).bottom,
    rock: known.sum(each => each.rock),
    rubble: known.sum(each => each.rubble),
    gaps: known.sum(each => each.gaps),
    pieces: known.sum(each => each.pieces),
    sound: known.sum(each => each.sound),
  }
}

fn row(label: Str, interval: Interval) -> List<Text> {
  drilled = interval.drilled()
  [
    label,
    depth_text(interval.top),
    depth_text(interval.bottom),
    drilled.map(length => "{length}") else "?",
    "{interval.recovered()}",
    percent_text(interval.recovered(), drilled),
    "{interval.rubble}",
    "{interval.pieces}",
    "{interval.sound}",
    percent_text(interval.sound, drilled),
    flag_text(interval),
  ]
}

fn depth_text(depth: Depth?) -> Text { depth.map(meters => meters.text()) else "?" }

fn percent_text(length: Size, drilled: Int?) -> Text {
  whole = drilled else return "?"
  percent = Percent.from_ratio(100 * length, whole, :half_up)
    else panic("depths increase, and no scan is long enough to overflow a percentage")
  percent.text()
}

fn flag_text(interval: Interval) -> Text {
  match interval.flag() else return "" {
    :over_recovered(excess) => "OVER-RECOVERED by {excess} mm"
    :depth_unknown => "DEPTH UNKNOWN"
  }
}
