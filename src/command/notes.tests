// Which break a handling or natural note goes to, and what it does there.
import server/scenarios { CommandResult, run_command, write_file }
import ../main { line_of, listing, reported, two_trays, with_hole, with_two_scans }
import ../samples { scan_of }

test "a handling note rejoins a break, and one that misses is flagged" with scenarios {
  with_two_scans(two_trays.replace("tray b", "handling 148\ntray b"), () => {
    rejoined = run_command("hole")
    expect rejoined.exit_code == 0
    expect line_of(rejoined, 1) == "1 10.000 10.300 300 200 66.7 0 1 200 66.7"

    missed = run_command("hole --note-tolerance 1")
    expect missed.exit_code == 1
    expect line_of(missed, 1) == "1 10.000 10.300 300 200 66.7 0 2 150 50.0"
    expect line_of(missed, 7) == "STRAY NOTE: a has no break within 1 mm of 148 mm"
  })
}

test "a natural note opens a tray's end, and a handling note there is flagged" with scenarios {
  log = two_trays + "natural 9\n"
  with_two_scans(log, () => {
    opened = run_command("hole")
    expect opened.exit_code == 0
    expect line_of(opened, 2) == "2 10.300 10.600 300 170 56.7 40 2 0 0.0"

    write_file("hole/log.txt", log.replace("tray b", "handling 282\ntray b"))
    flagged = opened.stdout + "NOTES DISAGREE: the break above 9 mm in b\n"
    expect run_command("hole") == CommandResult { exit_code: 1, stdout: flagged }
  })
}

// The core was broken to fit tray a, which it fills to the end.
test "a note at a tray's end is about the break there" with scenarios {
  a = scan_of([(:rock, 60), (:crack, 1), (:rock, 3)])
  b = scan_of([(:rock, 60), (:marker, 20)])
  with_hole("start 0\ntray a\nhandling 64\ntray b\nmarker 1", [("a", a), ("b", b)], () => {
    // It doesn't rejoin a natural crack that's further off.
    expect line_of(run_command("hole"), 1) == "1 0.000 1.000 1000 123 12.3 0 2 0 0.0"

    write_file("hole/a", scan_of([(:rock, 64)]))
    expect run_command("hole").exit_code == 0

    // Chips from the break went into the next tray.
    write_file("hole/b", scan_of([(:rubble, 2), (:rock, 60), (:marker, 20)]))
    expect line_of(run_command("hole"), 1) == "1 0.000 1.000 1000 126 12.6 2 1 124 12.4"
  })
}

test "a natural note covers its whole break, even from an empty tray" with scenarios {
  log = """
    start 0.000
    tray a.scan
    tray b.scan
    natural 25
    tray c.scan
    natural 63
    tray d.scan
    marker 0.223
    """
  rows = """
    1,a.scan,0,60,rock,0.000,0.000,1,60,no,,,
    1,c.scan,0,60,rock,0.060,0.060,2,60,no,natural,50,
    1,c.scan,61,65,rock,0.120,0.120,3,103,yes,natural,1,
    1,d.scan,0,99,rock,0.124,0.124,3,103,yes,tray-end,0,

    """
  nearer_the_end = """
    1,a.scan,0,60,rock,0.000,0.000,1,60,no,,,
    1,c.scan,0,60,rock,0.060,0.060,2,60,no,natural,50,
    1,c.scan,61,65,rock,0.120,0.120,3,4,no,fracture,1,
    1,d.scan,0,99,rock,0.124,0.124,4,99,no,natural,0,

    """
  a = scan_of([(:rock, 60)])
  b = scan_of([(:gap, 50)])
  c = scan_of([(:rock, 60), (:crack, 1), (:rock, 4)])
  d = scan_of([(:rock, 99), (:marker, 4)])
  with_hole(log, [("a.scan", a), ("b.scan", b), ("c.scan", c), ("d.scan", d)], () => {
    expect run_command("hole --pieces") == listing(rows)

    // 63 is midway between the crack and the tray's end.
    write_file("hole/log.txt", log.replace("natural 63", "natural 64"))
    expect run_command("hole --pieces") == listing(nearer_the_end)
  })
}

test "strays and disagreements follow the report, but stay out of the list" with scenarios {
  log = """
    start 5.000
    tray a.scan
    natural 30
    handling 60
    natural 61
    natural 60
    handling 124
    handling 90
    tray b.scan
    natural 14
    tray c.scan
    marker 5.250
    natural 0
    handling 41
    natural 41
    """
  summary = """
           1  5.000     5.250         250           230        92.0          0       4         0          0.0
       total  5.000     5.250         250           230        92.0          0       4         0          0.0

    Sound rock is in pieces above 100 mm.
    Scanned 258 mm = 230 rock + 0 rubble + 23 gaps + 5 markers

    """
  flags = """
    STRAY NOTE: a.scan has no break within 5 mm of 30 mm
    STRAY NOTE: a.scan has no break within 5 mm of 90 mm
    NOTES DISAGREE: the break above 61 mm in a.scan
    NOTES DISAGREE: the break above 12 mm in b.scan

    """
  rows = """
    1,a.scan,0,60,rock,5.000,5.020,1,60,no,,,
    1,a.scan,61,121,rock,5.060,5.080,2,60,no,natural,1,
    1,b.scan,12,82,rock,5.120,5.140,3,70,no,natural,20,
    1,c.scan,0,40,rock,5.190,5.210,4,40,no,natural,0,

    """
  a = scan_of([(:rock, 60), (:crack, 1), (:rock, 60), (:gap, 8)])
  b = scan_of([(:gap, 12), (:rock, 70)])
  c = scan_of([(:rock, 40), (:gap, 2), (:marker, 5)])
  with_hole(log, [("a.scan", a), ("b.scan", b), ("c.scan", c)], () => {
    expect run_command("hole") == reported(summary + flags, exit_code: 1)
    expect run_command("hole --pieces") == listing(rows, 1, flags)
  })
}

test "a note may miss by as much below a break as above it" with scenarios {
  rejoined = """
           1  0.000     0.200         200           180        90.0          0       1       180         90.0
           2  0.200     0.400         200           180        90.0          0       1       180         90.0
       total  0.000     0.400         400           360        90.0          0       2       360         90.0

    Sound rock is in pieces above 100 mm.
    Scanned 374 mm = 360 rock + 0 rubble + 8 gaps + 6 markers

    """
  missed = """
           1  0.000     0.200         200           180        90.0          0       2         0          0.0
       total  0.000     0.200         200           180        90.0          0       2         0          0.0

    Sound rock is in pieces above 100 mm.
    Scanned 187 mm = 180 rock + 0 rubble + 4 gaps + 3 markers
    STRAY NOTE: a has no break within 5 mm of 84 mm
    STRAY NOTE: a has no break within 5 mm of 100 mm

    """
  log = "start 0.000\ntray a\nmarker 0.200\n"
  near_enough = log + "handling 99\ntray b\nmarker 0.400\nhandling 85\n"
  scan = scan_of([(:rock, 90), (:gap, 4), (:rock, 90), (:marker, 3)])
  with_hole(near_enough, [("a", scan), ("b", scan)], () => {
    expect run_command("hole") == reported(rejoined)
    write_file("hole/log.txt", log + "handling 84\nhandling 100\n")
    expect run_command("hole") == reported(missed, exit_code: 1)
  })
}

test "a natural note at a row's from_mm needs no tolerance" with scenarios {
  expected = """
           1  0.000     0.200         200           180        90.0          0       2         0          0.0
       total  0.000     0.200         200           180        90.0          0       2         0          0.0

    Sound rock is in pieces above 100 mm.
    Scanned 187 mm = 180 rock + 0 rubble + 4 gaps + 3 markers

    """
  log = "start 0.000\ntray a\ntray b\nmarker 0.200\nnatural 4\n"
  a = scan_of([(:rock, 90)])
  b = scan_of([(:gap, 4), (:rock, 90), (:marker, 3)])
  with_hole(log, [("a", a), ("b", b)], () => {
    expect run_command("hole --note-tolerance 0") == reported(expected)
  })
}

test "with no tolerance, a note may be on a break's lower face, but not past it" with scenarios {
  rows = """
    1,a,0,60,rock,0.000,0.009,1,61,no,,,
    1,a,60,70,rubble,0.060,0.069,,,,,,
    1,a,70,71,rock,0.070,0.079,1,61,no,handling,10,
    1,a,72,132,rock,0.071,0.080,2,60,no,fracture,1,
    1,a,134,194,rock,0.131,0.140,3,60,no,fracture,2,

    """
  a = scan_of([
    (:rock, 60),
    (:rubble, 10),
    (:rock, 1),
    (:crack, 1),
    (:rock, 60),
    (:gap, 2),
    (:rock, 60),
    (:marker, 3),
  ])
  with_hole("start 0.000\ntray a\nmarker 0.200\nhandling 70\nhandling 135\n", [("a", a)], () => {
    expect run_command("hole --pieces --note-tolerance 0")
      == listing(rows, 1, "STRAY NOTE: a has no break within 0 mm of 135 mm\n")
  })
}

test "a note midway between two gaps goes to the shallower" with scenarios {
  log = "start 0.000\ntray a\nmarker 0.200\nhandling 102\ntray b\nmarker 0.400\nhandling 103\n"
  rows = """
    1,a,0,95,rock,0.000,0.049,1,101,yes,,,
    1,a,99,105,rock,0.095,0.144,1,101,yes,handling,4,
    1,a,109,159,rock,0.101,0.150,2,50,no,fracture,4,
    2,b,0,95,rock,0.200,0.249,1,95,no,,,
    2,b,99,105,rock,0.295,0.344,2,56,no,fracture,4,
    2,b,109,159,rock,0.301,0.350,2,56,no,handling,4,

    """
  scan = scan_of([(:rock, 95), (:gap, 4), (:rock, 6), (:gap, 4), (:rock, 50), (:marker, 3)])
  with_hole(log, [("a", scan), ("b", scan)], () => {
    expect run_command("hole --pieces") == listing(rows)
  })
}

test "with a wide tolerance, a distant tie still goes to the shallower" with scenarios {
  rows = """
    1,a,0,80,rock,0.000,0.010,1,170,yes,,,
    1,a,81,171,rock,0.080,0.090,1,170,yes,handling,1,
    1,a,172,242,rock,0.170,0.180,2,70,no,fracture,1,

    """
  log = "start 0.000\ntray a\nmarker 0.250\nhandling 126\nhandling 5000\n"
  a = scan_of([(:rock, 80), (:crack, 1), (:rock, 90), (:crack, 1), (:rock, 70), (:marker, 3)])
  with_hole(log, [("a", a)], () => {
    expect run_command("hole --pieces --note-tolerance 999999999") == listing(rows)
  })
}
