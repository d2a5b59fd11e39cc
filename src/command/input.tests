// Logs and scans that are faulty or unusual.
import system
import server/scenarios { run_command, write_file }
import ../main { line_of, listing, refusal, reported, scan_a, two_trays, with_hole, with_two_scans }
import ../samples { scan_of }

test "bad input gets a message and no report" with scenarios {
  with_hole("tray a", [("a", scan_a)], () => {
    expect run_command("none") == refusal("none/log.txt: no such file or folder")
    expect run_command("hole")
      == refusal("a: the log has 0 markers, but the scan shows 1, at 202 mm")
    write_file("hole/a", "odd")
    expect run_command("hole") == refusal("a: an odd number of bytes, so it's incomplete")
    write_file("hole/log.txt", "tray c")
    expect run_command("hole") == refusal("hole/c: no such file or folder")
    write_file("hole/log.txt", "tray ../a")
    expect run_command("hole") == refusal("../a: expected a plain path inside the hole's folder")
    write_file("hole/log.txt", "tray a\ntray a")
    expect run_command("hole") == refusal("log.txt, line 2: this tray is already listed")
  })
}

test "a fault in the log is reported before a bad scan above it" with scenarios {
  log = "start 0.000\ntray a\ntray b\nmarker 0.500\nmarker 0.500\n"
  a = scan_of([(:rock, 11)])
  b = scan_of([(:rock, 10), (:marker, 3), (:rock, 10), (:marker, 3)])
  with_hole(log, [("a", a[..21]), ("b", b)], () => {
    expect run_command("hole")
      == refusal("log.txt, line 5: each depth must be greater than the one before")
  })
}

test "of two bad trays, the shallower is reported" with scenarios {
  log = "start 0.000\ntray a\ntray b\ntray c\nmarker 0.500\n"
  rock = scan_of([(:rock, 11)])
  with_hole(log, [("a", rock[..20]), ("b", rock[..21]), ("c", rock[..20])], () => {
    expect run_command("hole") == refusal("b: an odd number of bytes, so it's incomplete")
  })
}

test "an untidy log is understood, and a scan that it doesn't list is ignored" with scenarios {
  log = "\u{feff}# Hole 7\r\nstart 7\r\n\r\ntray box #1 \r\n\t# Nothing was noted.\r\n"
    + "tray\tempty\r\ntray box #2\r\n\thandling\t53\r\n  marker 7.2"
  rows = """
    1,box #1,0,60,rock,7.000,7.044,1,150,yes,,,
    1,box #2,0,50,rock,7.060,7.104,1,150,yes,tray-end,5,
    1,box #2,50,56,rubble,7.110,7.154,,,,,,
    1,box #2,56,96,rock,7.116,7.160,1,150,yes,handling,6,

    """
  upper = scan_of([(:rock, 60), (:gap, 5)])
  lower = scan_of([(:rock, 50), (:rubble, 6), (:rock, 40), (:marker, 3)])
  with_hole(log, [("box #1", upper), ("empty", ""), ("box #2", lower), ("unlisted", "odd")], () => {
    expect run_command("hole --pieces") == listing(rows)
  })
}

test "a log whose lines end in CR alone isn't taken for one long comment" with scenarios {
  with_two_scans("# Hole 7\n{two_trays}".replace("\n", "\r"), () => {
    expect run_command("hole")
      == refusal("log.txt, line 1: expected each line to end in LF or CR LF")
  })
}

// All that Unicode takes to end a line, and so all that an editor may show as one.
const line_ends: List<Text> = [
  "\n",
  "\r\n",
  "\r",
  "\u{b}",
  "\u{c}",
  "\u{85}",
  "\u{2028}",
  "\u{2029}",
]

test "no line of the log is passed over, however the one above it ends" with scenarios {
  log = "# Hole 7\nstart 10\n#\ntray a\n\nhandling 150\n # é\nmarker 10.3\ntray b\nmarker 10.6\n"
  (changed, ending) = (each(0..log.count("\n")), each(line_ends))
  with_two_scans(log, () => {
    expected = run_command("hole")
    expect expected.exit_code == 0

    var text = ""
    for index, line in log.lines() {
      text.add(line + if index == changed { ending } else { "\n" })
    }

    write_file("hole/log.txt", text)
    result = run_command("hole")
    is_refused = result.exit_code == 2 and result.stdout.is_empty()
    expect result == expected or (is_refused and not ending.ends_with("\n"))
  })
}

// In a Path, that character would stand for the byte 0x80.
test "a tray's file has just the name that the log gives" with scenarios {
  with_hole("tray \u{10fe80}", [], () => {
    write_file(system.decode_file_name("hole/\u{10fe80}"), scan_of([(:rock, 7)]))
    result = run_command("hole")
    expect result.stderr == ""
    expect line_of(result, 1) == "1 ? ? ? 7 ? 0 1 0 ? DEPTH UNKNOWN"
  })
}

test "a scan that's cut short is a shorter tray, and can raise soundness" with scenarios {
  whole = scan_of([(:rock, 90), (:rubble, 10)])
  b = scan_of([(:rock, 90), (:marker, 3)])
  with_hole("start 0\ntray a\ntray b\nmarker 0.200\n", [("a", whole), ("b", b)], () => {
    expect line_of(run_command("hole"), 1) == "1 0.000 0.200 200 190 95.0 10 2 0 0.0"

    write_file("hole/a", whole[..180])
    cut = run_command("hole")
    expect cut.exit_code == 0 and line_of(cut, 1) == "1 0.000 0.200 200 180 90.0 0 1 180 90.0"
  })
}
