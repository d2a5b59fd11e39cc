import random

data PlainTray { file: Text, marker_depths: List<Depth> = [], notes: List<(Cause, Size)> = [] }
data CoreLog { start: Depth? = none, trays: List<PlainTray> = [] }

fn parse(text: Str) -> CoreLog { parse_pieces([text], 2) }

fn parse_pieces(pieces: [Text], batch_size: Size) -> CoreLog {
  var parser = Parser(batch_size), trays = List<PlainTray>()
  for piece in pieces {
    parser.read(piece)
    take_trays(edit parser, edit trays)
  }

  parser.finish()
  take_trays(edit parser, edit trays)
  CoreLog { start: parser.start, trays }
}

fn take_trays(edit parser: Parser, edit trays: List<PlainTray>) {
  while parser.take_batch() is some(batch) {
    for index in 0..batch.count() {
      tray = batch.tray(index)
      notes = tray.notes.map(note => (note.cause(), note.position()))
      trays.push(PlainTray { file: tray.file, marker_depths: tray.marker_depths, notes })
    }
  }
}

test "a log with each kind of line" {
  log = parse("# Hole 7\nstart 12\n\ntray a.scan\n  marker 13.5\n  marker 15.001\ntray box #2\n")
  expect log.start == 12.0
  expect log.trays
    == [PlainTray { file: "a.scan", marker_depths: [13.5, 15.001] }, PlainTray { file: "box #2" }]
}

test "tabs, CR LF and a byte-order mark are accepted" {
  expect parse("\u{feff}tray\ta \r\n\tmarker\t0\r\n") == parse("tray a\nmarker 0")
}

test "a depth is never rounded or guessed at" {
  depth = each("", "-1", "1.0005", "1,5", "1 m", "99999999999999999")
  expect parse("start {depth}") fails BadLine { number: 1, problem: :bad_depth }
}

test "depths have to increase, within a tray and from one to the next" {
  expect parse("start 2\ntray a\nmarker 2") fails BadLine { number: 3, problem: :not_deeper }
  expect parse("tray a\nmarker 2\ntray b\nmarker 1") fails BadLine {
    number: 4,
    problem: :not_deeper,
  }
}

test "a line that's unknown or out of place is refused" {
  expect parse("\ntrey a") fails BadLine { number: 2, problem: :unknown_word }
  expect parse("start 1\nstart 2") fails BadLine { number: 2, problem: :late_start }
  expect parse("tray a\nstart 2") fails BadLine { number: 2, problem: :late_start }
  expect parse("marker 1") fails BadLine { number: 1, problem: :no_tray_yet }
  expect parse("tray") fails BadLine { number: 1, problem: :no_file }
  expect parse("tray a\ntray b\ntray a") fails BadLine { number: 3, problem: :repeated_tray }
}

test "a note is a whole number of millimeters along a tray" {
  cause = each(Cause.all)
  word = cause.name
  expect parse("tray a\n{word} 9\n{word} 0").trays[0].notes == [(cause, 9), (cause, 0)]
  expect parse("tray a\n{word} {1 << 56}").trays[0].notes == [(cause, 1 << 56)]
  expect parse("{word} 9") fails BadLine { number: 1, problem: :no_tray_yet }
  position = each("", "-1", "1.5", "9 mm", "99999999999999999999")
  expect parse("tray a\n{word} {position}") fails BadLine { number: 2, problem: :bad_position }
}

// The plain parser, which takes the whole log at once.
type PlainParser { log: CoreLog = CoreLog {}, last_depth: Depth? = none, files: Set<Text> = Set() }

fn plain_parse(text: Str) -> CoreLog {
  var parser = PlainParser {}

  for index, line in text.trim_prefix("\u{feff}").lines() {
    parser.read_line(line.trim()) catch problem { fail BadLine { number: index + 1, problem } }
  }

  parser.log
}

fn PlainParser.read_line(edit self, line: Str) {
  word = line.words().first() else return
  if word.starts_with("#") { return }

  value = line.trim_prefix(word).trim()
  match word {
    "start" => {
      if @log.start is not none or not @log.trays.is_empty() { fail Problem.late_start }
      @log.start = @read_depth(value)
    }
    "tray" => {
      if value.is_empty() { fail Problem.no_file }
      if @files.has(value) { fail Problem.repeated_tray }
      @files.add(value)
      @log.trays.push(PlainTray { file: value })
    }
    "marker" => {
      depth = @read_depth(value)
      edit tray = @log.trays.last() else fail Problem.no_tray_yet
      tray.marker_depths.push(depth)
    }
    "handling" | "natural" => {
      number = value.to_int() else fail Problem.bad_position
      position = Size.of(number) else fail Problem.bad_position
      edit tray = @log.trays.last() else fail Problem.no_tray_yet
      tray.notes.push((if word == "natural" { :natural } else { :handling }, position))
    }
    else => fail Problem.unknown_word
  }
}

fn PlainParser.read_depth(edit self, text: Str) -> Depth {
  meters = Meters.read(text) else fail Problem.bad_depth
  depth = Depth.of(meters) else fail Problem.bad_depth
  if @last_depth is some(last) and depth <= last { fail Problem.not_deeper }
  @last_depth = depth
  depth
}

fn pick(edit rng: random.Rng, choices: [Str]) -> Text { choices[rng.below(choices.size)] }

// Most lines are good, so that a bad one may come late.
fn random_line(edit rng: random.Rng, index: Int) -> Text {
  (word, value) = match if index == 0 { 2 * rng.below(2) } else { 2 + rng.below(38) } {
    0 => ("start", "{index}.5")
    1..=19 => ("tray", "{pick(edit rng, ["t", "é ", "#", "0"])}{rng.below(200)}")
    20..=27 => (pick(edit rng, ["handling", "natural"]), "{rng.below(1000)}")
    28..=35 => ("marker", "{index}.{rng.below(1000)}")
    36 | 37 => (pick(edit rng, ["", "#", "#tray"]), "")
    else => (
      pick(edit rng, [
        "start",
        "tray",
        "marker",
        "handling",
        "natural",
        "trays",
        "\u{feff}tray",
        "\u{b}",
      ]),
      pick(edit rng, ["", "1", "+7", "-0", "-1", "1e3", "0.0001", "1 2", "\u{b}1", "a\rb"]),
    )
  }

  margins: List<Str> = ["", "", "  ", "\t", "\r", "\u{c} "]
  between = if rng.below(60) == 0 { "" } else { pick(edit rng, margins[2..]) }
  "{pick(edit rng, margins)}{word}{between}{value}{pick(edit rng, margins)}"
}

type Outcome = accepted(CoreLog) | refused(BadLine)

fn outcome_of(attempt: fn() -> CoreLog fails BadLine) -> Outcome {
  log = attempt() catch bad { return :refused(bad) }
  :accepted(log)
}

test "any log, cut between any lines, is read as the plain parser reads it" (seed: u32) {
  var rng = random.new(seed), pieces: List<Text> = ["\u{feff}".repeat(rng.below(3))]
  line_count = rng.below(25)
  for index in 0..line_count {
    if index > 0 and rng.below(3) == 0 { pieces.push("") }
    pieces[pieces.size - 1].add(random_line(edit rng, index))
    if index + 1 < line_count or rng.below(2) == 0 { pieces[pieces.size - 1].add("\n") }
  }

  trace(pieces)
  batch_size = 1 + rng.below(4)
  expect outcome_of(() => parse_pieces(pieces, batch_size))
    == outcome_of(() => plain_parse(pieces.join("")))
}
