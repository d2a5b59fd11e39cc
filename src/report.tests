// Compares the report with a plain one, which makes a text for every cell and then measures them.
import printf
import random
import system { FakeStdout }
import unicode
import ./core_log { Meters, Tray }
import ./notes { Note }
import ./samples { intervals_of, scan_of }
import ./scan { Kind }
import ./settings { Settings }
import ./stretch { Stretch }

with Stdout = FakeStdout.new()

type Percent = Decimal(1)

const heading: List<Text> = [
  "interval", "top_m", "bottom_m", "drilled_mm", "recovered_mm", "recovery_%", "rubble_mm",
  "pieces", "sound_mm", "soundness_%", "flag",
]

fn plain_report(hole: Hole) -> (Text, Bool) {
  // The space before the first marker block and after the last is often empty.
  intervals = intervals_of(hole).filter(each => each.drilled() is not none or each.recovered() > 0)
  var rows: List<List<Text>> = [heading]
  for index, interval in intervals { rows.push(row("{index + 1}", interval)) }
  if plain_total(intervals) is some(total) { rows.push(row("total", total)) }

  // Only the flag, in the last column, is aligned left.
  var text = unicode.format_table(rows, List.filled(heading.size - 1, unicode.Align.right))
  lengths = hole.lengths()
  text.add("\nSound rock is in pieces above {hole.settings.sound_above} mm.\n")
  text.add("Scanned {hole.scanned} mm = {lengths.rock} rock + {lengths.rubble} rubble")
  text.add(" + {lengths.gaps} gaps + {lengths.markers} markers\n")
  for note in hole.stray_notes {
    text.add("STRAY NOTE: {printf.replace_control_chars(note.file)} has no break")
    text.add(" within {hole.settings.note_tolerance} mm of {note.position} mm\n")
  }

  for rock in hole.disagreements {
    file = printf.replace_control_chars(rock.file)
    text.add("NOTES DISAGREE: the break above {rock.position} mm in {file}\n")
  }

  has_flags = intervals.any(each => each.flag() is not none)
    or not hole.stray_notes.is_empty()
    or not hole.disagreements.is_empty()
  (text, has_flags)
}

// Adds up the intervals whose depths are known, which follow one another without a break.
fn plain_total(intervals: [Interval]) -> Interval? {
  known = intervals.filter(each => each.drilled() is not none)
  Interval {
    top: (try known.first()).top,
    bottom: (try known.last()).bottom,
    rock: known.sum(each => each.rock),
    rubble: known.sum(each => each.rubble),
    gaps: known.sum(each => each.gaps),
    pieces: known.sum(each => each.pieces),
    sound: known.sum(each => each.sound),
  }
}

fn row(label: Str, interval: Interval) -> List<Text> {
  drilled = interval.drilled()
  [
    label,
    depth_text(interval.top),
    depth_text(interval.bottom),
    drilled.map(length => "{length}") else "?",
    "{interval.recovered()}",
    percent_text(interval.recovered(), drilled),
    "{interval.rubble}",
    "{interval.pieces}",
    "{interval.sound}",
    percent_text(interval.sound, drilled),
    flag_text(interval),
  ]
}

fn depth_text(depth: Depth?) -> Text { depth.map(meters => meters.text()) else "?" }

fn percent_text(length: Size, drilled: Int?) -> Text {
  whole = drilled else return "?"
  percent = Percent.from_ratio(100 * length, whole, :half_up)
    else panic("depths increase, and no scan is long enough to overflow a percentage")
  percent.text()
}

fn flag_text(interval: Interval) -> Text {
  match interval.flag() else return "" {
    :over_recovered(excess) => "OVER-RECOVERED by {excess} mm"
    :depth_unknown => "DEPTH UNKNOWN"
  }
}

fn expect_plain_report(hole: Hole) {
  has_flags = print(hole)
  expect (Stdout.out.utf8_lossy(), has_flags) == plain_report(hole)
}

fn depth_at(millimeters: Int) -> Depth { Meters.units(millimeters) }

// Each tray is some core and then a block, except that the last has no block.
fn random_hole(seed: u32, blocks: Size) -> Hole {
  var rng = random.new(seed), stretch = Stretch(Settings { sound_above: 5 })
  var depth = rng.below(1 << rng.below(60))
  var hole = Hole(if rng.below(3) > 0 { depth_at(depth) } else { none }, stretch.settings)
  longest_step = 1 << rng.below(50)
  for index in 0..=blocks {
    var layout = List<(Kind, Int)>(), marker_depths = List<Depth>()
    for _ in 0..rng.below(4) { layout.push((Kind.all[rng.below(4)], 1 + rng.below(12))) }
    if index < blocks {
      depth += 1 + rng.below(longest_step)
      layout.push((:marker, 1))
      marker_depths.push(depth_at(depth))
    }

    notes: List<Note> = if rng.below(20) == 0 {
      [Note(:handling, 3), Note(:natural, rng.below(12))]
    } else {
      []
    }

    stretch.add_tray(Tray { file: "a\tb", marker_depths, notes }, scan_of(layout))
  }

  hole.add(stretch)
  hole
}

test "short reports match the plain one" (seed: u32, blocks: u8) {
  expect_plain_report(random_hole(seed, Int(blocks) % 6))
}

test "a report of several pages matches the plain one" {
  expect_plain_report(random_hole(each(1, 2, 3), 1500))
}

fn hole_of(start: Depth?, layout: [(Kind, Int)], marker_depths: List<Depth>) -> Hole {
  var hole = Hole(start, Settings {}), stretch = Stretch(Settings {})
  stretch.add_tray(Tray { file: "a", marker_depths }, scan_of(layout))
  hole.add(stretch)
  hole
}

test "a column is widened for one row's huge percentage" {
  layout: List<(Kind, Int)> = [(:rock, 1_000_000), (:marker, 1), (:gap, 1), (:marker, 1)]
  expect_plain_report(hole_of(0.0, layout, [0.001, 5000.0]))
}

test "the greatest depth is reported" {
  expect_plain_report(hole_of(0.0, [(:rock, 9), (:marker, 1)], [depth_at(Int.max_value())]))
}
