// The report, its flags and its exit code.
import server/scenarios { run_command, start_command }
import ../main { line_of, reported, scan_a, two_trays, with_hole, with_two_scans }
import ../samples { scan_of }

test "a whole report" with scenarios {
  expected = """
           1  10.000    10.300         300           200        66.7          0       2       150         50.0
           2  10.300    10.600         300           170        56.7         40       1       130         43.3
       total  10.000    10.600         600           370        61.7         40       3       280         46.7

    Sound rock is in pieces above 100 mm.
    Scanned 431 mm = 330 rock + 40 rubble + 16 gaps + 45 markers

    """
  with_two_scans(two_trays, () => {
    expect run_command("hole") == reported(expected, top_width: 6)
  })
}

test "excess recovery is flagged and shown in full, even if the total hides it" with scenarios {
  with_two_scans(two_trays.replace("10.3", "10.1"), () => {
    result = run_command("hole")
    expect result.exit_code == 1
    expect line_of(result, 1)
      == "1 10.000 10.100 100 200 200.0 0 2 150 150.0 OVER-RECOVERED by 100 mm"
    expect line_of(result, 3) == "total 10.000 10.600 600 370 61.7 40 3 280 46.7"
  })
}

test "an excess too small to show in the percentage is flagged" with scenarios {
  a = scan_of([(:rubble, 3001), (:marker, 1)])
  with_hole("start 0\ntray a\nmarker 3", [("a", a)], () => {
    expect line_of(run_command("hole"), 1)
      == "1 0.000 3.000 3000 3001 100.0 3001 0 0 0.0 OVER-RECOVERED by 1 mm"
  })
}

test "core with no depth is flagged, and left out of the total" with scenarios {
  with_hole("tray a\nmarker 10.3", [("a", scan_a)], () => {
    result = run_command("hole")
    expect result.exit_code == 1
    expect line_of(result, 1) == "1 ? 10.300 ? 200 ? 0 2 150 ? DEPTH UNKNOWN"
    expect line_of(result, 2) == "2 10.300 ? ? 60 ? 0 1 0 ? DEPTH UNKNOWN"
    expect line_of(result, 3) == ""
  })
}

test "the total is of the known intervals, with unknown ones above and below" with scenarios {
  expected = """
           1      ?     1.000           ?            25           ?          5       1         0            ?  DEPTH UNKNOWN
           2  1.000     1.400         400           201        50.3          0       2       101         25.3
           3  1.400         ?           ?             7           ?          0       1         0            ?  DEPTH UNKNOWN
       total  1.000     1.400         400           201        50.3          0       2       101         25.3

    Sound rock is in pieces above 100 mm.
    Scanned 241 mm = 228 rock + 5 rubble + 2 gaps + 6 markers

    """
  a = scan_of([
    (:rock, 20),
    (:rubble, 5),
    (:marker, 3),
    (:rock, 100),
    (:gap, 2),
    (:rock, 101),
    (:marker, 3),
  ])
  b = scan_of([(:rock, 7)])
  with_hole("tray a\nmarker 1.000\nmarker 1.400\ntray b\n", [("a", a), ("b", b)], () => {
    expect run_command("hole") == reported(expected, exit_code: 1)
  })
}

test "a log with no trays gets an empty report, though its folder has a scan" with scenarios {
  expected = """

    Sound rock is in pieces above 100 mm.
    Scanned 0 mm = 0 rock + 0 rubble + 0 gaps + 0 markers

    """
  with_hole("start 3.000\n", [("a", scan_of([(:rock, 2)]))], () => {
    expect run_command("hole") == reported(expected)
  })
}

test "a reader that goes away ends the tool with 141" with scenarios {
  with_two_scans(two_trays, () => {
    process = start_command("hole")
    process.close_output()
    expect process.wait_for_exit(1m) == 141
  })
}
