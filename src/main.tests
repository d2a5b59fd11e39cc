// These tests run the real main on a simulated machine.
import file_details
import random
import sim
import system { FakeDisk }
import server/scenarios { CommandResult, run_command, start_command, write_file }
import ./samples { scan_of }

// Runs a scene on a machine whose folder `hole` has this log, and just these scans.
fn with_hole(log: Str, scans: [(Str, [u8])], scene: fn()) {
  scenarios.run(main, autostart: false, files: [("hole/log.txt", log)], () => {
    for (name, scan) in scans { write_file("hole/{name}", scan) }
    scene()
  })
}

// An ordinary hole, for the tests that vary only its log or the options.
const two_trays = "start 10\ntray a\nmarker 10.3\ntray b\nmarker 10.6\n"
const scan_a = scan_of([(:rock, 150), (:crack, 2), (:rock, 50), (:marker, 20), (:rock, 60)])
const scan_b = scan_of([(:gap, 9), (:rock, 70), (:rubble, 40), (:marker, 25), (:gap, 5)])

fn with_two_scans(log: Str, scene: fn()) { with_hole(log, [("a", scan_a), ("b", scan_b)], scene) }

// Returns a line of the report, with single spaces between its cells.
fn line_of(result: CommandResult, index: Size) -> Text {
  result.stdout.lines()[index].words().list().join(" ")
}

// `lines` are all that follows the heading. `top_width` is the width of the column top_m.
fn reported(lines: Str, exit_code: u8 = 0, top_width: Size = 5) -> CommandResult {
  heading = "interval  {"top_m".pad_start(top_width)}  bottom_m  drilled_mm  recovered_mm"
    + "  recovery_%  rubble_mm  pieces  sound_mm  soundness_%  flag\n"
  CommandResult { exit_code, stdout: heading + lines }
}

fn listing(rows: Str, exit_code: u8 = 0, stderr: Str = "") -> CommandResult {
  heading = "interval,tray,from_mm,to_mm,kind,min_depth_m,max_depth_m,"
    + "piece,piece_mm,sound,break_above,break_mm,flag\n"
  CommandResult { exit_code, stdout: heading + rows, stderr }
}

fn refusal(message: Str) -> CommandResult {
  CommandResult { exit_code: 2, stderr: "drillcore: {message}\n" }
}

test "a whole report" with scenarios {
  expected = """
           1  10.000    10.300         300           200        66.7          0       2       150         50.0
           2  10.300    10.600         300           170        56.7         40       1       130         43.3
       total  10.000    10.600         600           370        61.7         40       3       280         46.7

    Sound rock is in pieces above 100 mm.
    Scanned 431 mm = 330 rock + 40 rubble + 16 gaps + 45 markers

    """
  with_two_scans(two_trays, () => {
    expect run_command("hole") == reported(expected, top_width: 6)
  })
}

test "excess recovery is flagged and shown in full, even if the total hides it" with scenarios {
  with_two_scans(two_trays.replace("10.3", "10.1"), () => {
    result = run_command("hole")
    expect result.exit_code == 1
    expect line_of(result, 1)
      == "1 10.000 10.100 100 200 200.0 0 2 150 150.0 OVER-RECOVERED by 100 mm"
    expect line_of(result, 3) == "total 10.000 10.600 600 370 61.7 40 3 280 46.7"
  })
}

test "an excess too small to show in the percentage is flagged" with scenarios {
  a = scan_of([(:rubble, 3001), (:marker, 1)])
  with_hole("start 0\ntray a\nmarker 3", [("a", a)], () => {
    expect line_of(run_command("hole"), 1)
      == "1 0.000 3.000 3000 3001 100.0 3001 0 0 0.0 OVER-RECOVERED by 1 mm"
  })
}

test "core with no depth is flagged, and left out of the total" with scenarios {
  with_hole("tray a\nmarker 10.3", [("a", scan_a)], () => {
    result = run_command("hole")
    expect result.exit_code == 1
    expect line_of(result, 1) == "1 ? 10.300 ? 200 ? 0 2 150 ? DEPTH UNKNOWN"
    expect line_of(result, 2) == "2 10.300 ? ? 60 ? 0 1 0 ? DEPTH UNKNOWN"
    expect line_of(result, 3) == ""
  })
}

fn total_with(option: Str) -> Text { line_of(run_command("hole {option}"), 3) }

test "the options change what's found" with scenarios {
  with_two_scans(two_trays, () => {
    expect total_with("--sound-above 49") == "total 10.000 10.600 600 370 61.7 40 3 330 55.0"
    expect total_with("--rubble-height 21") == "total 10.000 10.600 600 330 55.0 0 3 280 46.7"
    expect total_with("--rock-height 20") == "total 10.000 10.600 600 370 61.7 0 3 320 53.3"
    expect total_with("--rock-brightness 10") == "total 10.000 10.600 600 372 62.0 40 2 332 55.3"

    missed = refusal("a: the log has 1 marker, but the scan shows 0")
    expect run_command("hole --marker-height 71") == missed
    expect run_command("hole --marker-brightness 241") == missed
    expect run_command("hole --rubble-height 36").exit_code == 2
    expect run_command("hole --sound-above -1").exit_code == 2
  })
}

// The owner's cases have such scans. A space is 32, ! is 33, # is 35, R is 82 and z is 122.
test "printable bytes are read as the usual ones are, given thresholds to suit" with scenarios {
  output = each("", " --pieces")
  a = scan_of([(:gap, 1), (:rubble, 2), (:crack, 4), (:rock, 8), (:marker, 1)])
  with_hole("start 0\ntray a\nmarker 1\n", [("a", a)], () => {
    usual = run_command("hole{output}")
    expect usual.exit_code == 0

    write_file("hole/a", "  !!!!########RRRRRRRRRRRRRRRRzz")
    expect run_command("hole{output} --rubble-height 33 --marker-brightness 120") == usual
  })
}

test "a handling note rejoins a break, and one that misses is flagged" with scenarios {
  with_two_scans(two_trays.replace("tray b", "handling 148\ntray b"), () => {
    rejoined = run_command("hole")
    expect rejoined.exit_code == 0
    expect line_of(rejoined, 1) == "1 10.000 10.300 300 200 66.7 0 1 200 66.7"

    missed = run_command("hole --note-tolerance 1")
    expect missed.exit_code == 1
    expect line_of(missed, 1) == "1 10.000 10.300 300 200 66.7 0 2 150 50.0"
    expect line_of(missed, 7) == "STRAY NOTE: a has no break within 1 mm of 148 mm"
  })
}

test "bad input gets a message and no report" with scenarios {
  with_hole("tray a", [("a", scan_a)], () => {
    expect run_command("none") == refusal("none/log.txt: no such file or folder")
    expect run_command("hole")
      == refusal("a: the log has 0 markers, but the scan shows 1, at 202 mm")
    write_file("hole/a", "odd")
    expect run_command("hole") == refusal("a: an odd number of bytes, so it's incomplete")
    write_file("hole/log.txt", "tray c")
    expect run_command("hole") == refusal("hole/c: no such file or folder")
    write_file("hole/log.txt", "tray ../a")
    expect run_command("hole") == refusal("../a: expected a plain path inside the hole's folder")
    write_file("hole/log.txt", "tray a\ntray a")
    expect run_command("hole") == refusal("log.txt, line 2: this tray is already listed")
  })
}

test "a long list of unexpected blocks is cut short" {
  text = describe(MarkerMismatch { logged: 1, found: List.filled_by(11, i => i) })
  expect text.ends_with("8 mm, 9 mm and more")
}

test "a reader that goes away ends the tool with 141" with scenarios {
  with_two_scans(two_trays, () => {
    process = start_command("hole")
    process.close_output()
    expect process.wait_for_exit(1m) == 141
  })
}

// More than one read of the log, so that it's streamed.
fn long_comment() -> Text { "# {"é".repeat(log_stream.chunk_size / 2)}\n" }

test "a long log gives the same report as a short one" with scenarios {
  before = each("start", "tray a", "tray b", "marker 10.6")
  ending = each("\n", "")
  with_two_scans(two_trays, () => {
    expected = run_command("hole")
    long = two_trays.replace(before, long_comment() + before).trim_end() + ending
    write_file("hole/log.txt", "\u{feff}{long}")
    expect run_command("hole") == expected
  })
}

test "a fault late in a long log is reported before a bad tray's" with scenarios {
  var log = ""
  for number in 0..300 { log.add("tray {number}\n") }
  log.add(long_comment() + long_comment())
  with_hole(log, [], () => {
    expect run_command("hole") == refusal("hole/0: no such file or folder")
    write_file("hole/log.txt", log + "tray 7")
    expect run_command("hole") == refusal("log.txt, line 303: this tray is already listed")
    write_file("hole/log.txt", concat(["trey\n", log, [u8(255)]]))
    expect run_command("hole") == refusal("hole/log.txt: it isn't UTF-8 text")
  })
}

// Rewrites a long log just before each of the command's file operations in turn.
fn expect_old_or_new_report(new_log: Str) {
  operation = each(1..=20)
  with_two_scans(long_log(), () => {
    old_report = run_command("hole")
    (result, rewrite) = sim.pause_at_file_operation(
      operation,
      1m,
      () => run_command("hole"),
      _ => write_file("hole/log.txt", new_log),
    )

    if operation == 20 { expect rewrite is none }  // So no operation was left out.
    expect result.exit_code == 0
    expect result == old_report or result == run_command("hole")
  })
}

fn long_log() -> Text { two_trays.replace("tray b", long_comment() + "tray b") }

test "a long log that's rewritten during a run isn't mixed with its old self" with scenarios {
  expect_old_or_new_report(long_log().replace("10", "20"))
}

// Half of each log would give tray a two markers.
test "a tray isn't refused for a mix of a long log's old and new lines" with scenarios {
  expect_old_or_new_report(two_trays.replace("marker 10.3", long_comment() + "marker 10.4"))
}

test "a piece is rejoined across batches, whichever core finishes first" with scenarios {
  var log = "start 0\n"
  for number in 0..520 { log.add("tray {number}\n") }
  with_hole("{log}tray a\nmarker 1", [("a", scan_a)], () => {
    for number in 0..520 { write_file("hole/{number}", scan_of([(:rock, 1)])) }
    simulate(only: [], () => {
      expect line_of(run_command("hole"), 1) == "1 0.000 1.000 1000 720 72.0 0 2 670 67.0"
    })
  })
}

test "a long log is refused for a byte that isn't UTF-8, though its trays are good" with scenarios {
  with_two_scans(two_trays, () => {
    write_file("hole/log.txt", concat([two_trays, long_comment(), "# ", [u8(255)]]))
    expect run_command("hole") == refusal("hole/log.txt: it isn't UTF-8 text")
  })
}

test "a log whose lines end in CR alone isn't taken for one long comment" with scenarios {
  with_two_scans("# Hole 7\n{two_trays}".replace("\n", "\r"), () => {
    expect run_command("hole")
      == refusal("log.txt, line 1: expected each line to end in LF or CR LF")
  })
}

// All that Unicode takes to end a line, and so all that an editor may show as one.
const line_ends: List<Text> = [
  "\n",
  "\r\n",
  "\r",
  "\u{b}",
  "\u{c}",
  "\u{85}",
  "\u{2028}",
  "\u{2029}",
]

test "no line of the log is passed over, however the one above it ends" with scenarios {
  log = "# Hole 7\nstart 10\n#\ntray a\n\nhandling 150\n # é\nmarker 10.3\ntray b\nmarker 10.6\n"
  (changed, ending) = (each(0..log.count("\n")), each(line_ends))
  with_two_scans(log, () => {
    expected = run_command("hole")
    expect expected.exit_code == 0

    var text = ""
    for index, line in log.lines() {
      text.add(line + if index == changed { ending } else { "\n" })
    }

    write_file("hole/log.txt", text)
    result = run_command("hole")
    is_refused = result.exit_code == 2 and result.stdout.is_empty()
    expect result == expected or (is_refused and not ending.ends_with("\n"))
  })
}

// In a Path, that character would stand for the byte 0x80.
test "a tray's file has just the name that the log gives" with scenarios {
  with_hole("tray \u{10fe80}", [], () => {
    write_file(system.decode_file_name("hole/\u{10fe80}"), scan_of([(:rock, 7)]))
    result = run_command("hole")
    expect result.stderr == ""
    expect line_of(result, 1) == "1 ? ? ? 7 ? 0 1 0 ? DEPTH UNKNOWN"
  })
}

test "a scan isn't counted again under another name" with scenarios {
  with_hole("start 10\ntray a\nmarker 10.3\ntray A\nmarker 10.6\n", [("a", scan_a)], () => {
    scenarios.main_host().edit_disk(disk => { disk.ignores_case = true })
    expect run_command("hole") == refusal("A: this tray is already listed, under another name")
  })
}

type Alias = symbolic_link | hard_link | linked_folder | other_case | copied_file

// Returns another name for the bytes of a scan. Only a copy is another file.
fn make_alias(alias: Alias, number: Int) -> Text {
  original: Path = "hole/t{number}"
  match alias {
    :symbolic_link => {
      file_details.make_symlink_below(io.Folder.open_to_edit("hole"), "alias", "t{number}")
    }
    :hard_link => file_details.make_hard_link(original, "hole/alias")
    :copied_file => io.copy_file(original, "hole/alias")
    :linked_folder => {
      file_details.make_symlink(".", "hole/alias")
      return "alias/t{number}"
    }
    :other_case => return "T{number}"
  }

  "alias"
}

// A hole of `count` scans of 1 mm, from t0 on, whose log also has an alias of the `original`.
data AliasedHole {
  count: Int,
  alias: Alias,
  original: Int,
  second: Int,  // how many trays the log has above the alias
  damaged: Int? = none,
  log_ending: Text = "",
}

// Returns the alias's name.
fn AliasedHole.write(self) -> Text {
  io.make_folders("hole")
  var names = List.filled_by(@count, number => "t{number}")
  for number, name in names {
    scan: List<u8> = if @damaged == number { [1] } else { scan_of([(:rock, 1)]) }
    io.save("hole/{name}", scan, durable: false)
  }

  names.insert(@second, make_alias(@alias, @original))
  io.save("hole/log.txt", names.map(name => "tray {name}").join("\n") + @log_ending)
  names[@second]
}

fn length_or_fault() -> Text {
  "{read_hole("hole", defaults).scanned} mm" catch e { e.message }
}

// The two names may be in one batch or in two, with a damaged scan above, between or below them.
test "no file is counted twice, and the shallowest fault is reported" (seed: u32, alias: Alias)
    with Fs, Disk, FileInfo, FileControl = FakeDisk.new() {
  Fs.ignores_case = alias is :other_case
  var rng = random.new(seed)
  count = 2 + rng.below(if rng.below(4) == 0 { 600 } else { 6 })
  (second, damaged) = (1 + rng.below(count - 1), rng.below(2 * count))
  second_name = AliasedHole { count, alias, original: rng.below(second), second, damaged }.write()
  found = length_or_fault()
  if alias is not :copied_file and second <= damaged {
    expect found == "{second_name}: this tray is already listed, under another name"
  } else if damaged < count {
    expect found == "t{damaged}: an odd number of bytes, so it's incomplete"
  } else {
    expect found == "{count + 1} mm"
  }
}

// Replaces two scans with copies, as a sync tool does. The second copy gets the inode that the
// first scan had, as it does on ext4.
fn replace_scans(first: Path, second: Path) {
  io.copy_file(first, "hole/copy")
  file_details.make_hard_link(first, "hole/freed")
  io.rename("hole/copy", first)
  reused = io.open_to_write("hole/freed")
  reused.resize(0)
  reused.add(io.read(second))
  io.rename("hole/freed", second)
}

// Replaces the scans just before a run's nth file operation, and returns false if it has fewer.
fn expect_despite_replacing(first: Path, second: Path, operation: Int, expected: Str) -> Bool {
  (exit_code, replaced) = sim.pause_at_file_operation(
    operation,
    1m,
    () => sim.process(() => {
      expect length_or_fault() == expected
      0
    }),
    _ => replace_scans(first, second) catch e { panic("{e}") },
  )

  expect exit_code == 0
  replaced is not none
}

test "a good hole isn't refused because its scans are replaced during the run"
    with Fs, Disk, FileInfo, FileControl = FakeDisk.new() {
  Fs.files["hole/log.txt"] = "tray a\ntray b\n{each("", long_comment())}".into_bytes()
  Fs.files["hole/a"] = scan_of([(:rock, 1)])
  Fs.files["hole/b"] = scan_of([(:rock, 2)])
  operation = each(1..=40)
  were_replaced = expect_despite_replacing("hole/a", "hole/b", operation, "3 mm")
  if operation == 40 { expect not were_replaced }  // So no operation was left out.
}

// Any two other scans are replaced, at any moment, so a false repeat may come before a real one.
test "a tray is a repeat just if its file is listed twice, whichever scans are replaced" (
  seed: u32,
  alias: Alias,
  is_long: Bool,
) with Fs, Disk, FileInfo, FileControl = FakeDisk.new() {
  Fs.ignores_case = alias is :other_case
  var rng = random.new(seed)
  count = 3 + rng.below(if rng.below(16) == 0 { 400 } else { 4 })
  original = rng.below(count)
  var others = List.filled_by(count, number => "t{number}").filter(name => name != "t{original}")
  rng.shuffle(edit others)
  second = original + 1 + rng.below(count - original)
  log_ending = "\n" + if is_long { long_comment() } else { "" }
  second_name = AliasedHole { count, alias, original, second, log_ending }.write()
  expected = if alias is :copied_file {
    "{count + 1} mm"
  } else {
    "{second_name}: this tray is already listed, under another name"
  }

  _ = expect_despite_replacing(
    "hole/{others[0]}",
    "hole/{others[1]}",
    1 + rng.below(4 * count + 10),
    expected,
  )
}

// The core was broken to fit tray a, which it fills to the end.
test "a note at a tray's end is about the break there" with scenarios {
  a = scan_of([(:rock, 60), (:crack, 1), (:rock, 3)])
  b = scan_of([(:rock, 60), (:marker, 20)])
  with_hole("start 0\ntray a\nhandling 64\ntray b\nmarker 1", [("a", a), ("b", b)], () => {
    // It doesn't rejoin a natural crack that's further off.
    expect line_of(run_command("hole"), 1) == "1 0.000 1.000 1000 123 12.3 0 2 0 0.0"

    write_file("hole/a", scan_of([(:rock, 64)]))
    expect run_command("hole").exit_code == 0

    // Chips from the break went into the next tray.
    write_file("hole/b", scan_of([(:rubble, 2), (:rock, 60), (:marker, 20)]))
    expect line_of(run_command("hole"), 1) == "1 0.000 1.000 1000 126 12.6 2 1 124 12.4"
  })
}

test "a natural note opens a tray's end, and a handling note there is flagged" with scenarios {
  log = two_trays + "natural 9\n"
  with_two_scans(log, () => {
    opened = run_command("hole")
    expect opened.exit_code == 0
    expect line_of(opened, 2) == "2 10.300 10.600 300 170 56.7 40 2 0 0.0"

    write_file("hole/log.txt", log.replace("tray b", "handling 282\ntray b"))
    flagged = opened.stdout + "NOTES DISAGREE: the break above 9 mm in b\n"
    expect run_command("hole") == CommandResult { exit_code: 1, stdout: flagged }
  })
}

test "the list shows a break rejoined at a tray's end, and a natural note opens it" with scenarios {
  log = "start 12.000\ntray a.scan\nhandling 161\ntray b.scan\nmarker 12.400\nmarker 12.601\n"
  rows = """
    1,a.scan,0,120,rock,12.000,12.045,1,120,yes,,,
    1,a.scan,122,162,rock,12.120,12.165,2,105,yes,fracture,2,
    1,a.scan,165,230,rock,12.160,12.205,2,105,yes,handling,3,
    1,a.scan,230,250,rubble,12.225,12.270,,,,,,
    1,a.scan,250,310,rock,12.245,12.290,3,110,yes,fracture,20,
    1,b.scan,4,54,rock,12.305,12.350,3,110,yes,tray-end,14,
    2,b.scan,59,159,rock,12.400,12.400,1,100,no,,,
    2,b.scan,160,261,rock,12.500,12.500,2,101,yes,fracture,1,

    """
  corrected = """
           1  12.000    12.400         400           355        88.8         20       4       225         56.3
           2  12.400    12.601         201           201       100.0          0       2       101         50.2
       total  12.000    12.601         601           556        92.5         20       6       326         54.2

    Sound rock is in pieces above 100 mm.
    Scanned 586 mm = 536 rock + 20 rubble + 20 gaps + 10 markers

    """
  a = scan_of([
    (:rock, 120),
    (:crack, 2),
    (:rock, 40),
    (:gap, 3),
    (:rock, 65),
    (:rubble, 20),
    (:rock, 60),
    (:gap, 10),
  ])
  b = scan_of([
    (:gap, 4),
    (:rock, 50),
    (:marker, 5),
    (:rock, 100),
    (:crack, 1),
    (:rock, 101),
    (:marker, 5),
  ])
  with_hole(log, [("a.scan", a), ("b.scan", b)], () => {
    expect run_command("hole --pieces") == listing(rows)
    write_file("hole/log.txt", log.replace("tray b", "natural 310\ntray b"))
    expect run_command("hole") == reported(corrected, top_width: 6)
  })
}

test "strays and disagreements follow the report, but stay out of the list" with scenarios {
  log = """
    start 5.000
    tray a.scan
    natural 30
    handling 60
    natural 61
    natural 60
    handling 124
    handling 90
    tray b.scan
    natural 14
    tray c.scan
    marker 5.250
    natural 0
    handling 41
    natural 41
    """
  summary = """
           1  5.000     5.250         250           230        92.0          0       4         0          0.0
       total  5.000     5.250         250           230        92.0          0       4         0          0.0

    Sound rock is in pieces above 100 mm.
    Scanned 258 mm = 230 rock + 0 rubble + 23 gaps + 5 markers

    """
  flags = """
    STRAY NOTE: a.scan has no break within 5 mm of 30 mm
    STRAY NOTE: a.scan has no break within 5 mm of 90 mm
    NOTES DISAGREE: the break above 61 mm in a.scan
    NOTES DISAGREE: the break above 12 mm in b.scan

    """
  rows = """
    1,a.scan,0,60,rock,5.000,5.020,1,60,no,,,
    1,a.scan,61,121,rock,5.060,5.080,2,60,no,natural,1,
    1,b.scan,12,82,rock,5.120,5.140,3,70,no,natural,20,
    1,c.scan,0,40,rock,5.190,5.210,4,40,no,natural,0,

    """
  a = scan_of([(:rock, 60), (:crack, 1), (:rock, 60), (:gap, 8)])
  b = scan_of([(:gap, 12), (:rock, 70)])
  c = scan_of([(:rock, 40), (:gap, 2), (:marker, 5)])
  with_hole(log, [("a.scan", a), ("b.scan", b), ("c.scan", c)], () => {
    expect run_command("hole") == reported(summary + flags, exit_code: 1)
    expect run_command("hole --pieces") == listing(rows, 1, flags)
  })
}

test "the list quotes names, shows flags, and leaves unknown depths empty" with scenarios {
  log = """
    tray box 1, "top".scan
    marker 1.000
    marker 1.040
    marker 1.100
    tray box 2.scan
    marker 1.110
    """
  rows = """
    1,"box 1, ""top"".scan",0,10,rock,,,1,10,no,,,DEPTH UNKNOWN
    2,"box 1, ""top"".scan",13,43,rock,1.000,1.000,1,30,yes,,,OVER-RECOVERED by 10 mm
    2,"box 1, ""top"".scan",44,59,rock,1.030,1.030,2,15,no,fracture,1,OVER-RECOVERED by 10 mm
    2,"box 1, ""top"".scan",61,66,rock,1.045,1.045,3,5,no,fracture,2,OVER-RECOVERED by 10 mm
    4,"box 1, ""top"".scan",78,86,rubble,1.100,1.100,,,,,,OVER-RECOVERED by 2 mm
    4,box 2.scan,0,4,rubble,1.108,1.108,,,,,,OVER-RECOVERED by 2 mm
    5,box 2.scan,7,14,rock,1.110,,1,7,no,,,DEPTH UNKNOWN
    5,box 2.scan,14,16,rubble,1.117,,,,,,,DEPTH UNKNOWN

    """
  upper = scan_of([
    (:rock, 10),
    (:marker, 3),
    (:rock, 30),
    (:crack, 1),
    (:rock, 15),
    (:crack, 2),
    (:rock, 5),
    (:marker, 3),
    (:gap, 6),
    (:marker, 3),
    (:rubble, 8),
  ])
  lower = scan_of([(:rubble, 4), (:marker, 3), (:rock, 7), (:rubble, 2)])
  with_hole(log, [("box 1, \"top\".scan", upper), ("box 2.scan", lower)], () => {
    expect run_command("hole --pieces --sound-above 15") == listing(rows, 1)
  })
}

test "a listed piece goes on past empty trays and noted rubble" with scenarios {
  log = """
    tray a.scan
    marker 0.000
    tray b.scan
    tray c.scan
    tray d.scan
    handling 30
    tray e.scan
    handling 33
    tray f.scan
    marker 1.000
    """
  rows = """
    1,a.scan,9,49,rock,0.000,0.850,1,105,yes,,,
    1,d.scan,0,30,rock,0.040,0.890,1,105,yes,tray-end,210,
    1,e.scan,0,20,rock,0.070,0.920,1,105,yes,handling,0,
    1,e.scan,20,45,rubble,0.090,0.940,,,,,,
    1,e.scan,46,51,rubble,0.115,0.965,,,,,,
    1,e.scan,51,66,rock,0.120,0.970,1,105,yes,handling,31,
    1,e.scan,66,69,rubble,0.135,0.985,,,,,,
    1,f.scan,0,12,rock,0.138,0.988,2,12,no,fracture,3,

    """
  a = scan_of([(:gap, 5), (:marker, 4), (:rock, 40), (:gap, 10)])
  b = scan_of([(:gap, 200)])
  c = scan_of([])
  d = scan_of([(:rock, 30)])
  e = scan_of([(:rock, 20), (:rubble, 25), (:gap, 1), (:rubble, 5), (:rock, 15), (:rubble, 3)])
  f = scan_of([(:rock, 12), (:marker, 4)])
  scans: List<(Str, [u8])> = [
    ("a.scan", a),
    ("b.scan", b),
    ("c.scan", c),
    ("d.scan", d),
    ("e.scan", e),
    ("f.scan", f),
  ]
  with_hole(log, scans, () => { expect run_command("hole --pieces") == listing(rows) })
}

test "a natural note covers its whole break, even from an empty tray" with scenarios {
  log = """
    start 0.000
    tray a.scan
    tray b.scan
    natural 25
    tray c.scan
    natural 63
    tray d.scan
    marker 0.223
    """
  rows = """
    1,a.scan,0,60,rock,0.000,0.000,1,60,no,,,
    1,c.scan,0,60,rock,0.060,0.060,2,60,no,natural,50,
    1,c.scan,61,65,rock,0.120,0.120,3,103,yes,natural,1,
    1,d.scan,0,99,rock,0.124,0.124,3,103,yes,tray-end,0,

    """
  nearer_the_end = """
    1,a.scan,0,60,rock,0.000,0.000,1,60,no,,,
    1,c.scan,0,60,rock,0.060,0.060,2,60,no,natural,50,
    1,c.scan,61,65,rock,0.120,0.120,3,4,no,fracture,1,
    1,d.scan,0,99,rock,0.124,0.124,4,99,no,natural,0,

    """
  a = scan_of([(:rock, 60)])
  b = scan_of([(:gap, 50)])
  c = scan_of([(:rock, 60), (:crack, 1), (:rock, 4)])
  d = scan_of([(:rock, 99), (:marker, 4)])
  with_hole(log, [("a.scan", a), ("b.scan", b), ("c.scan", c), ("d.scan", d)], () => {
    expect run_command("hole --pieces") == listing(rows)

    // 63 is midway between the crack and the tray's end.
    write_file("hole/log.txt", log.replace("natural 63", "natural 64"))
    expect run_command("hole --pieces") == listing(nearer_the_end)
  })
}

test "a bad tray below a good one gives no list" with scenarios {
  log = "start 0.000\ntray a.scan\nmarker 0.120\ntray b.scan\nmarker 0.200\nnatural 0\n"
  a = scan_of([(:rock, 120), (:marker, 4)])
  b = scan_of([(:rock, 50)])
  with_hole(log, [("a.scan", a), ("b.scan", b)], () => {
    expect run_command("hole --pieces")
      == refusal("b.scan: the log has 1 marker, but the scan shows 0")
  })
}

test "a hole with no trays gets only the list's heading" with scenarios {
  with_hole("", [], () => { expect run_command("hole --pieces") == listing("") })
}

test "core is listed below the greatest depth" with scenarios {
  a = scan_of([(:rock, 200), (:rubble, 1)])
  with_hole("start 9223372036854775.807\ntray a", [("a", a)], () => {
    expect line_of(run_command("hole --pieces"), 2)
      == "1,a,200,201,rubble,9223372036854776.007,,,,,,,DEPTH UNKNOWN"
  })
}

test "--max-speck reads short cracks as rock, and 0 reads none" with scenarios {
  speckled = """
           1  10.000    10.300         300           283        94.3          0       2       193         64.3
       total  10.000    10.300         300           283        94.3          0       2       193         64.3

    Sound rock is in pieces above 100 mm.
    Dark specks of up to 2 mm are read as rock.
    Scanned 293 mm = 283 rock + 0 rubble + 7 gaps + 3 markers

    """
  rows = """
    1,a.scan,0,193,rock,10.000,10.017,1,193,yes,,,
    1,a.scan,196,286,rock,10.193,10.210,2,90,no,fracture,3,

    """
  cracked = """
           1  10.000    10.300         300           280        93.3          0       4         0          0.0
       total  10.000    10.300         300           280        93.3          0       4         0          0.0

    Sound rock is in pieces above 100 mm.
    Scanned 293 mm = 280 rock + 0 rubble + 10 gaps + 3 markers

    """
  a = scan_of([
    (:rock, 60),
    (:crack, 1),
    (:rock, 60),
    (:crack, 2),
    (:rock, 70),
    (:crack, 3),
    (:rock, 90),
    (:gap, 4),
    (:marker, 3),
  ])
  with_hole("start 10.000\ntray a.scan\nmarker 10.300\n", [("a.scan", a)], () => {
    expect run_command("hole --max-speck 2") == reported(speckled, top_width: 6)
    expect run_command("hole --max-speck 2 --pieces") == listing(rows)
    expect run_command("hole --max-speck 0") == reported(cracked, top_width: 6)
    expect run_command("hole") == reported(cracked, top_width: 6)
  })
}

test "a bad --max-speck is refused as a bad --sound-above is" with scenarios {
  value = each("1.5", "-1", "two", "99999999999999999999")
  with_two_scans(two_trays, () => {
    message = run_command("hole --sound-above {value}").stderr.replace("sound-above", "max-speck")
    expect message.contains("--max-speck")
    expect run_command("hole --max-speck {value}")
      == CommandResult { exit_code: 2, stderr: message }
  })
}

test "the report gives --max-speck, even if there are no specks" with scenarios {
  with_two_scans(two_trays, () => {
    line = "Dark specks of up to 1 mm are read as rock.\n"
    expect run_command("hole --max-speck 1")
      == CommandResult { stdout: run_command("hole").stdout.replace("Scanned", "{line}Scanned") }
  })
}

test "a crack that touches anything but rock is no speck" with scenarios {
  rows = """
    1,a.scan,0,20,rock,0.000,0.015,1,20,no,,,
    1,a.scan,21,41,rock,0.020,0.035,2,20,no,fracture,1,
    1,a.scan,43,63,rock,0.040,0.055,3,20,no,fracture,2,
    1,a.scan,64,69,rubble,0.060,0.075,,,,,,
    1,a.scan,70,90,rock,0.065,0.080,4,20,no,fracture,7,
    2,a.scan,95,115,rock,0.100,0.104,1,20,no,,,
    2,a.scan,115,116,rubble,0.120,0.124,,,,,,
    2,a.scan,116,126,rock,0.121,0.125,2,25,no,fracture,1,
    2,b.scan,1,16,rock,0.131,0.135,2,25,no,tray-end,2,

    """
  log = "start 0.000\ntray a.scan\nmarker 0.100\ntray b.scan\nmarker 0.150\n"
  a = scan_of([
    (:rock, 20),
    (:gap, 1),
    (:rock, 20),
    (:crack, 1),
    (:gap, 1),
    (:rock, 20),
    (:crack, 1),
    (:rubble, 5),
    (:crack, 1),
    (:rock, 20),
    (:crack, 1),
    (:marker, 3),
    (:crack, 1),
    (:rock, 20),
    (:rubble, 1),
    (:rock, 10),
    (:crack, 1),
  ])
  b = scan_of([(:crack, 1), (:rock, 15), (:marker, 3)])
  with_hole(log, [("a.scan", a), ("b.scan", b)], () => {
    expect run_command("hole --pieces --max-speck 2") == listing(rows)
  })
}

test "specks count in a piece's length, even with one millimeter between them" with scenarios {
  expected = """
           1  0.000     0.210         210           201        95.7          0       2       101         48.1
       total  0.000     0.210         210           201        95.7          0       2       101         48.1

    Sound rock is in pieces above 100 mm.
    Dark specks of up to 2 mm are read as rock.
    Scanned 209 mm = 201 rock + 0 rubble + 5 gaps + 3 markers

    """
  a = scan_of([
    (:rock, 63),
    (:crack, 2),
    (:rock, 1),
    (:crack, 1),
    (:rock, 33),
    (:gap, 3),
    (:rock, 50),
    (:crack, 1),
    (:rock, 50),
    (:gap, 2),
    (:marker, 3),
  ])
  with_hole("start 0.000\ntray a.scan\nmarker 0.210\n", [("a.scan", a)], () => {
    expect run_command("hole --max-speck 2") == reported(expected)
  })
}

test "in speckled rock, a note rejoins or opens a crack that's too long to be a speck"
    with scenarios {
  rows = """
    1,a.scan,0,61,rock,5.000,5.016,1,123,yes,,,
    1,a.scan,64,105,rock,5.061,5.077,1,123,yes,handling,3,
    1,b.scan,1,22,rock,5.102,5.118,1,123,yes,tray-end,3,
    1,b.scan,25,136,rock,5.123,5.139,2,111,yes,natural,3,

    """
  log = "start 5.000\ntray a.scan\nhandling 62\ntray b.scan\nmarker 5.250\nnatural 23\n"
  a = scan_of([
    (:rock, 30),
    (:crack, 1),
    (:rock, 30),
    (:crack, 3),
    (:rock, 20),
    (:crack, 1),
    (:rock, 20),
    (:gap, 2),
  ])
  b = scan_of([
    (:gap, 1),
    (:rock, 10),
    (:crack, 1),
    (:rock, 10),
    (:crack, 3),
    (:rock, 55),
    (:crack, 1),
    (:rock, 55),
    (:marker, 3),
  ])
  with_hole(log, [("a.scan", a), ("b.scan", b)], () => {
    expect run_command("hole --pieces --max-speck 1") == listing(rows)
  })
}

test "specks can make an interval over-recovered" with scenarios {
  expected = """
           1  0.000     0.100         100           102       102.0          0       1       102        102.0  OVER-RECOVERED by 2 mm
       total  0.000     0.100         100           102       102.0          0       1       102        102.0  OVER-RECOVERED by 2 mm

    Sound rock is in pieces above 100 mm.
    Dark specks of up to 1 mm are read as rock.
    Scanned 105 mm = 102 rock + 0 rubble + 0 gaps + 3 markers

    """
  a = scan_of([(:rock, 40), (:crack, 1), (:rock, 40), (:crack, 1), (:rock, 20), (:marker, 3)])
  with_hole("start 0.000\ntray a.scan\nmarker 0.100\n", [("a.scan", a)], () => {
    expect run_command("hole --max-speck 1") == reported(expected, exit_code: 1)
  })
}

test "a noted speck is a break in the list, and ends the row above it" with scenarios {
  log = "start 0\ntray a.scan\nhandling 49\nnatural 103\nhandling 164\nnatural 163\nmarker 0.2\n"
  rows = """
    1,a.scan,0,52,rock,0.000,0.005,1,102,yes,,,
    1,a.scan,52,102,rock,0.052,0.057,1,102,yes,handling,0,
    1,a.scan,102,165,rock,0.102,0.107,2,63,no,natural,0,
    1,a.scan,165,195,rock,0.165,0.170,3,30,no,natural,0,

    """
  a = scan_of([
    (:rock, 50),
    (:crack, 2),
    (:rock, 49),
    (:crack, 1),
    (:rock, 30),
    (:crack, 1),
    (:rock, 30),
    (:crack, 2),
    (:rock, 30),
    (:marker, 3),
  ])
  with_hole(log, [("a.scan", a)], () => {
    expect run_command("hole --pieces --max-speck 2")
      == listing(rows, 1, "NOTES DISAGREE: the break above 165 mm in a.scan\n")
  })
}

test "a natural note at a row's from_mm needs no tolerance" with scenarios {
  expected = """
           1  0.000     0.200         200           180        90.0          0       2         0          0.0
       total  0.000     0.200         200           180        90.0          0       2         0          0.0

    Sound rock is in pieces above 100 mm.
    Scanned 187 mm = 180 rock + 0 rubble + 4 gaps + 3 markers

    """
  log = "start 0.000\ntray a\ntray b\nmarker 0.200\nnatural 4\n"
  a = scan_of([(:rock, 90)])
  b = scan_of([(:gap, 4), (:rock, 90), (:marker, 3)])
  with_hole(log, [("a", a), ("b", b)], () => {
    expect run_command("hole --note-tolerance 0") == reported(expected)
  })
}

test "a note may miss by as much below a break as above it" with scenarios {
  rejoined = """
           1  0.000     0.200         200           180        90.0          0       1       180         90.0
           2  0.200     0.400         200           180        90.0          0       1       180         90.0
       total  0.000     0.400         400           360        90.0          0       2       360         90.0

    Sound rock is in pieces above 100 mm.
    Scanned 374 mm = 360 rock + 0 rubble + 8 gaps + 6 markers

    """
  missed = """
           1  0.000     0.200         200           180        90.0          0       2         0          0.0
       total  0.000     0.200         200           180        90.0          0       2         0          0.0

    Sound rock is in pieces above 100 mm.
    Scanned 187 mm = 180 rock + 0 rubble + 4 gaps + 3 markers
    STRAY NOTE: a has no break within 5 mm of 84 mm
    STRAY NOTE: a has no break within 5 mm of 100 mm

    """
  log = "start 0.000\ntray a\nmarker 0.200\n"
  near_enough = log + "handling 99\ntray b\nmarker 0.400\nhandling 85\n"
  scan = scan_of([(:rock, 90), (:gap, 4), (:rock, 90), (:marker, 3)])
  with_hole(near_enough, [("a", scan), ("b", scan)], () => {
    expect run_command("hole") == reported(rejoined)
    write_file("hole/log.txt", log + "handling 84\nhandling 100\n")
    expect run_command("hole") == reported(missed, exit_code: 1)
  })
}

test "a note midway between two gaps goes to the shallower" with scenarios {
  log = "start 0.000\ntray a\nmarker 0.200\nhandling 102\ntray b\nmarker 0.400\nhandling 103\n"
  rows = """
    1,a,0,95,rock,0.000,0.049,1,101,yes,,,
    1,a,99,105,rock,0.095,0.144,1,101,yes,handling,4,
    1,a,109,159,rock,0.101,0.150,2,50,no,fracture,4,
    2,b,0,95,rock,0.200,0.249,1,95,no,,,
    2,b,99,105,rock,0.295,0.344,2,56,no,fracture,4,
    2,b,109,159,rock,0.301,0.350,2,56,no,handling,4,

    """
  scan = scan_of([(:rock, 95), (:gap, 4), (:rock, 6), (:gap, 4), (:rock, 50), (:marker, 3)])
  with_hole(log, [("a", scan), ("b", scan)], () => {
    expect run_command("hole --pieces") == listing(rows)
  })
}

test "with no tolerance, a note may be on a break's lower face, but not past it" with scenarios {
  rows = """
    1,a,0,60,rock,0.000,0.009,1,61,no,,,
    1,a,60,70,rubble,0.060,0.069,,,,,,
    1,a,70,71,rock,0.070,0.079,1,61,no,handling,10,
    1,a,72,132,rock,0.071,0.080,2,60,no,fracture,1,
    1,a,134,194,rock,0.131,0.140,3,60,no,fracture,2,

    """
  a = scan_of([
    (:rock, 60),
    (:rubble, 10),
    (:rock, 1),
    (:crack, 1),
    (:rock, 60),
    (:gap, 2),
    (:rock, 60),
    (:marker, 3),
  ])
  with_hole("start 0.000\ntray a\nmarker 0.200\nhandling 70\nhandling 135\n", [("a", a)], () => {
    expect run_command("hole --pieces --note-tolerance 0")
      == listing(rows, 1, "STRAY NOTE: a has no break within 0 mm of 135 mm\n")
  })
}

test "a note on a speck's lower face parts it, and the speck can make a piece sound"
    with scenarios {
  rows = """
    1,a,0,101,rock,0.000,0.000,1,101,yes,,,
    1,a,101,200,rock,0.101,0.101,2,99,no,natural,0,

    """
  a = scan_of([(:rock, 99), (:crack, 2), (:rock, 99), (:marker, 3)])
  with_hole("start 0.000\ntray a\nmarker 0.200\nnatural 101\n", [("a", a)], () => {
    expect run_command("hole --pieces --note-tolerance 0 --max-speck 2") == listing(rows)
  })
}

test "with a wide tolerance, a distant tie still goes to the shallower" with scenarios {
  rows = """
    1,a,0,80,rock,0.000,0.010,1,170,yes,,,
    1,a,81,171,rock,0.080,0.090,1,170,yes,handling,1,
    1,a,172,242,rock,0.170,0.180,2,70,no,fracture,1,

    """
  log = "start 0.000\ntray a\nmarker 0.250\nhandling 126\nhandling 5000\n"
  a = scan_of([(:rock, 80), (:crack, 1), (:rock, 90), (:crack, 1), (:rock, 70), (:marker, 3)])
  with_hole(log, [("a", a)], () => {
    expect run_command("hole --pieces --note-tolerance 999999999") == listing(rows)
  })
}

test "a scan that's cut short is a shorter tray, and can raise soundness" with scenarios {
  whole = scan_of([(:rock, 90), (:rubble, 10)])
  b = scan_of([(:rock, 90), (:marker, 3)])
  with_hole("start 0\ntray a\ntray b\nmarker 0.200\n", [("a", whole), ("b", b)], () => {
    expect line_of(run_command("hole"), 1) == "1 0.000 0.200 200 190 95.0 10 2 0 0.0"

    write_file("hole/a", whole[..180])
    cut = run_command("hole")
    expect cut.exit_code == 0 and line_of(cut, 1) == "1 0.000 0.200 200 180 90.0 0 1 180 90.0"
  })
}
