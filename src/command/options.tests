// What each option sets, and which values are refused.
import server/scenarios { CommandResult, run_command, write_file }
import ../main { line_of, refusal, reported, two_trays, with_hole, with_two_scans }
import ../samples { scan_of }

fn total_with(option: Str) -> Text { line_of(run_command("hole {option}"), 3) }

test "the options change what's found" with scenarios {
  with_two_scans(two_trays, () => {
    expect total_with("--sound-above 49") == "total 10.000 10.600 600 370 61.7 40 3 330 55.0"
    expect total_with("--rubble-height 21") == "total 10.000 10.600 600 330 55.0 0 3 280 46.7"
    expect total_with("--rock-height 20") == "total 10.000 10.600 600 370 61.7 0 3 320 53.3"
    expect total_with("--rock-brightness 10") == "total 10.000 10.600 600 372 62.0 40 2 332 55.3"

    missed = refusal("a: the log has 1 marker, but the scan shows 0")
    expect run_command("hole --marker-height 71") == missed
    expect run_command("hole --marker-brightness 241") == missed
    expect run_command("hole --rubble-height 36").exit_code == 2
    expect run_command("hole --sound-above -1").exit_code == 2
  })
}

// The owner's cases have such scans. A space is 32, ! is 33, # is 35, R is 82 and z is 122.
test "printable bytes are read as the usual ones are, given thresholds to suit" with scenarios {
  output = each("", " --pieces")
  a = scan_of([(:gap, 1), (:rubble, 2), (:crack, 4), (:rock, 8), (:marker, 1)])
  with_hole("start 0\ntray a\nmarker 1\n", [("a", a)], () => {
    usual = run_command("hole{output}")
    expect usual.exit_code == 0

    write_file("hole/a", "  !!!!########RRRRRRRRRRRRRRRRzz")
    expect run_command("hole{output} --rubble-height 33 --marker-brightness 120") == usual
  })
}

test "a reading that equals a threshold meets it, with all five of them set" with scenarios {
  expected = """
           1  0.000     0.200         200           182        91.0          0       2       122         61.0
       total  0.000     0.200         200           182        91.0          0       2       122         61.0

    Sound rock is in pieces above 100 mm.
    Scanned 189 mm = 182 rock + 0 rubble + 4 gaps + 3 markers

    """
  rock = "RR".repeat(60)
  a = "{rock}####{rock}!!!!!!!!{"RR".repeat(50)}{"xx".repeat(10)}zzzzzz"
  heights = "--rubble-height 33 --rock-height 33 --marker-height 122"
  brightnesses = "--rock-brightness 35 --marker-brightness 120"
  with_hole("start 0.000\ntray a\nmarker 0.200\n", [("a", a)], () => {
    expect run_command("hole {heights} {brightnesses}") == reported(expected)
  })
}

test "a bad --max-speck is refused as a bad --sound-above is" with scenarios {
  value = each("1.5", "-1", "two", "99999999999999999999")
  with_two_scans(two_trays, () => {
    message = run_command("hole --sound-above {value}").stderr.replace("sound-above", "max-speck")
    expect message.contains("--max-speck")
    expect run_command("hole --max-speck {value}")
      == CommandResult { exit_code: 2, stderr: message }
  })
}
