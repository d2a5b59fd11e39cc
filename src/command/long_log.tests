// Logs that are read a part at a time, or whose trays are shared among threads.
import sim
import server/scenarios { run_command, write_file }
import ../main {
  line_of, long_comment, refusal, reported, scan_a, two_trays, with_hole, with_two_scans,
}
import ../samples { scan_of }

test "a long log gives the same report as a short one" with scenarios {
  before = each("start", "tray a", "tray b", "marker 10.6")
  ending = each("\n", "")
  with_two_scans(two_trays, () => {
    expected = run_command("hole")
    long = two_trays.replace(before, long_comment() + before).trim_end() + ending
    write_file("hole/log.txt", "\u{feff}{long}")
    expect run_command("hole") == expected
  })
}

test "a piece is rejoined across batches, whichever thread finishes first" with scenarios {
  var log = "start 0\n"
  for number in 0..520 { log.add("tray {number}\n") }
  with_hole("{log}tray a\nmarker 1", [("a", scan_a)], () => {
    for number in 0..520 { write_file("hole/{number}", scan_of([(:rock, 1)])) }
    simulate(only: [], () => {
      expect line_of(run_command("hole"), 1) == "1 0.000 1.000 1000 720 72.0 0 2 670 67.0"
    })
  })
}

test "notes disagree about the break between two batches of a long log" with scenarios {
  expected = """
           1  0.000     1.000        1000           520        52.0          0       2       512         51.2
       total  0.000     1.000        1000           520        52.0          0       2       512         51.2

    Sound rock is in pieces above 100 mm.
    Scanned 523 mm = 520 rock + 0 rubble + 0 gaps + 3 markers
    NOTES DISAGREE: the break above 0 mm in t513

    """
  var log = "start 0.000\n"
  for number in 1..=520 {
    log.add("tray t{number}\n")
    if number == 299 { log.add("# {"-".repeat(30_000)}\n") }
    if number == 512 { log.add("handling 1\n") }
    if number == 513 { log.add("natural 0\n") }
  }

  with_hole("{log}tray end\nmarker 1.000\n", [("end", scan_of([(:marker, 3)]))], () => {
    for number in 1..=520 { write_file("hole/t{number}", scan_of([(:rock, 1)])) }
    expect run_command("hole") == reported(expected, exit_code: 1)
  })
}

test "a fault late in a long log is reported before a bad tray's" with scenarios {
  var log = ""
  for number in 0..300 { log.add("tray {number}\n") }
  log.add(long_comment() + long_comment())
  with_hole(log, [], () => {
    expect run_command("hole") == refusal("hole/0: no such file or folder")
    write_file("hole/log.txt", log + "tray 7")
    expect run_command("hole") == refusal("log.txt, line 303: this tray is already listed")
    write_file("hole/log.txt", concat(["trey\n", log, [u8(255)]]))
    expect run_command("hole") == refusal("hole/log.txt: it isn't UTF-8 text")
  })
}

test "a long log is refused for a byte that isn't UTF-8, though its trays are good" with scenarios {
  with_two_scans(two_trays, () => {
    write_file("hole/log.txt", concat([two_trays, long_comment(), "# ", [u8(255)]]))
    expect run_command("hole") == refusal("hole/log.txt: it isn't UTF-8 text")
  })
}

fn long_log() -> Text { two_trays.replace("tray b", long_comment() + "tray b") }

// Rewrites a long log just before each of the command's file operations in turn.
fn expect_old_or_new_report(new_log: Str) {
  operation = each(1..=20)
  with_two_scans(long_log(), () => {
    old_report = run_command("hole")
    (result, rewrite) = sim.pause_at_file_operation(
      operation,
      1m,
      () => run_command("hole"),
      _ => write_file("hole/log.txt", new_log),
    )

    if operation == 20 { expect rewrite is none }  // So no operation was left out.
    expect result.exit_code == 0
    expect result == old_report or result == run_command("hole")
  })
}

test "a long log that's rewritten during a run isn't mixed with its old self" with scenarios {
  expect_old_or_new_report(long_log().replace("10", "20"))
}

// Half of each log would give tray a two markers.
test "a tray isn't refused for a mix of a long log's old and new lines" with scenarios {
  expect_old_or_new_report(two_trays.replace("marker 10.3", long_comment() + "marker 10.4"))
}
