// Writes the rows of the list as CSV. All lengths and depths are in millimeters until then.
import ./flags { add_interval_flag }
import ./interval { Flag }
import ./long_output { LongOutput }

const headings: [Str; 13] = [
  "interval", "tray", "from_mm", "to_mm", "kind", "min_depth_m", "max_depth_m", "piece", "piece_mm",
  "sound", "break_above", "break_mm", "flag",
]

// How many bytes are gathered before they're written.
const buffer_size = 64 * 1024

pub table BreakKind | word: Str {
  natural           | "natural"
  handling          | "handling"
  tray_end          | "tray-end"
  fracture          | "fracture"
}

pub data BreakAbove { kind: BreakKind, length: Size }

// What a row says of rock, and leaves empty for rubble.
pub data Rock { piece: Size, piece_length: Size, is_sound: Bool, break_above: BreakAbove? }

pub data Row {
  interval: Int,
  tray: Size,  // how many come before it
  start: Size,
  end: Size,
  min_depth: u64?,  // Core may lie below the greatest depth that a log can give.
  max_depth: u64?,
  rock: Rock?,
  flag: Flag?,
}

pub type CsvWriter {
  files: Str,  // the names of the trays that haven't been reached, each ending in LF
  trays_reached: Size = 0,
  tray_field: Text = "",
  lines: Text,
  output: LongOutput = LongOutput(),
  pub readonly rows: ProofOnly<List<Row>> = proof_only([]),  // all that were added
}

pub fn CsvWriter.new(files: Str) -> CsvWriter {
  claim result.rows.is_empty()

  CsvWriter { files, lines: "{headings.join(",")}\n" }
}

// Rows have to come from the top down.
pub fn CsvWriter.add(edit self, row: Row) {
  claim @rows == old @rows + [row]

  @rows = proof_only(@rows + [row])
  while @trays_reached <= row.tray {
    (file, some(rest)) = @files.cut('\n') else panic("each tray has a name")
    @tray_field = quoted(file)
    @files = rest
    @trays_reached += 1
  }

  add_line(edit @lines, row, @tray_field)
  if @lines.size >= buffer_size { @flush() }
}

pub fn CsvWriter.flush(edit self) {
  @output.write(@lines)
  @lines.clear()
}

const needs_quotes = ascii_set(",\"\r")

fn quoted(name: Str) -> Text {
  if name.find_in(needs_quotes) is none { return name }
  `"` + name.replace(`"`, `""`) + `"`
}

fn add_line(edit out: Text, row: Row, tray_field: Str) {
  kind = if row.rock is none { "rubble" } else { "rock" }
  out.add("{row.interval},{tray_field},{row.start},{row.end},{kind},")
  add_depth(edit out, row.min_depth)
  add_depth(edit out, row.max_depth)
  match row.rock {
    none => out.add(",,,")
    some(rock) => {
      sound = if rock.is_sound { "yes" } else { "no" }
      out.add("{rock.piece},{rock.piece_length},{sound},")
    }
  }

  match row.rock?.break_above {
    none => out.add(",,")
    some(above) => out.add("{above.kind.word},{above.length},")
  }

  if row.flag is some(flag) { add_interval_flag(edit out, flag) }
  out.push('\n')
}

fn add_depth(edit out: Text, depth: u64?) {
  if depth is some(units) { out.add("{units / 1000}.{(units % 1000).zero_pad(3)}") }
  out.push(',')
}
