// Which cracks --max-speck reads as rock, and what a note does to one.
import server/scenarios { CommandResult, run_command }
import ../main { listing, reported, two_trays, with_hole, with_two_scans }
import ../samples { scan_of }

test "--max-speck reads short cracks as rock, and 0 reads none" with scenarios {
  speckled = """
           1  10.000    10.300         300           283        94.3          0       2       193         64.3
       total  10.000    10.300         300           283        94.3          0       2       193         64.3

    Sound rock is in pieces above 100 mm.
    Dark specks of up to 2 mm are read as rock.
    Scanned 293 mm = 283 rock + 0 rubble + 7 gaps + 3 markers

    """
  rows = """
    1,a.scan,0,193,rock,10.000,10.017,1,193,yes,,,
    1,a.scan,196,286,rock,10.193,10.210,2,90,no,fracture,3,

    """
  cracked = """
           1  10.000    10.300         300           280        93.3          0       4         0          0.0
       total  10.000    10.300         300           280        93.3          0       4         0          0.0

    Sound rock is in pieces above 100 mm.
    Scanned 293 mm = 280 rock + 0 rubble + 10 gaps + 3 markers

    """
  a = scan_of([
    (:rock, 60),
    (:crack, 1),
    (:rock, 60),
    (:crack, 2),
    (:rock, 70),
    (:crack, 3),
    (:rock, 90),
    (:gap, 4),
    (:marker, 3),
  ])
  with_hole("start 10.000\ntray a.scan\nmarker 10.300\n", [("a.scan", a)], () => {
    expect run_command("hole --max-speck 2") == reported(speckled, top_width: 6)
    expect run_command("hole --max-speck 2 --pieces") == listing(rows)
    expect run_command("hole --max-speck 0") == reported(cracked, top_width: 6)
    expect run_command("hole") == reported(cracked, top_width: 6)
  })
}

test "the report gives --max-speck, even if there are no specks" with scenarios {
  with_two_scans(two_trays, () => {
    line = "Dark specks of up to 1 mm are read as rock.\n"
    expect run_command("hole --max-speck 1")
      == CommandResult { stdout: run_command("hole").stdout.replace("Scanned", "{line}Scanned") }
  })
}

test "a crack that touches anything but rock is no speck" with scenarios {
  rows = """
    1,a.scan,0,20,rock,0.000,0.015,1,20,no,,,
    1,a.scan,21,41,rock,0.020,0.035,2,20,no,fracture,1,
    1,a.scan,43,63,rock,0.040,0.055,3,20,no,fracture,2,
    1,a.scan,64,69,rubble,0.060,0.075,,,,,,
    1,a.scan,70,90,rock,0.065,0.080,4,20,no,fracture,7,
    2,a.scan,95,115,rock,0.100,0.104,1,20,no,,,
    2,a.scan,115,116,rubble,0.120,0.124,,,,,,
    2,a.scan,116,126,rock,0.121,0.125,2,25,no,fracture,1,
    2,b.scan,1,16,rock,0.131,0.135,2,25,no,tray-end,2,

    """
  log = "start 0.000\ntray a.scan\nmarker 0.100\ntray b.scan\nmarker 0.150\n"
  a = scan_of([
    (:rock, 20),
    (:gap, 1),
    (:rock, 20),
    (:crack, 1),
    (:gap, 1),
    (:rock, 20),
    (:crack, 1),
    (:rubble, 5),
    (:crack, 1),
    (:rock, 20),
    (:crack, 1),
    (:marker, 3),
    (:crack, 1),
    (:rock, 20),
    (:rubble, 1),
    (:rock, 10),
    (:crack, 1),
  ])
  b = scan_of([(:crack, 1), (:rock, 15), (:marker, 3)])
  with_hole(log, [("a.scan", a), ("b.scan", b)], () => {
    expect run_command("hole --pieces --max-speck 2") == listing(rows)
  })
}

test "specks count in a piece's length, even with one millimeter between them" with scenarios {
  expected = """
           1  0.000     0.210         210           201        95.7          0       2       101         48.1
       total  0.000     0.210         210           201        95.7          0       2       101         48.1

    Sound rock is in pieces above 100 mm.
    Dark specks of up to 2 mm are read as rock.
    Scanned 209 mm = 201 rock + 0 rubble + 5 gaps + 3 markers

    """
  a = scan_of([
    (:rock, 63),
    (:crack, 2),
    (:rock, 1),
    (:crack, 1),
    (:rock, 33),
    (:gap, 3),
    (:rock, 50),
    (:crack, 1),
    (:rock, 50),
    (:gap, 2),
    (:marker, 3),
  ])
  with_hole("start 0.000\ntray a.scan\nmarker 0.210\n", [("a.scan", a)], () => {
    expect run_command("hole --max-speck 2") == reported(expected)
  })
}

test "specks can make an interval over-recovered" with scenarios {
  expected = """
           1  0.000     0.100         100           102       102.0          0       1       102        102.0  OVER-RECOVERED by 2 mm
       total  0.000     0.100         100           102       102.0          0       1       102        102.0  OVER-RECOVERED by 2 mm

    Sound rock is in pieces above 100 mm.
    Dark specks of up to 1 mm are read as rock.
    Scanned 105 mm = 102 rock + 0 rubble + 0 gaps + 3 markers

    """
  a = scan_of([(:rock, 40), (:crack, 1), (:rock, 40), (:crack, 1), (:rock, 20), (:marker, 3)])
  with_hole("start 0.000\ntray a.scan\nmarker 0.100\n", [("a.scan", a)], () => {
    expect run_command("hole --max-speck 1") == reported(expected, exit_code: 1)
  })
}

test "in speckled rock, a note rejoins or opens a crack that's too long to be a speck"
    with scenarios {
  rows = """
    1,a.scan,0,61,rock,5.000,5.016,1,123,yes,,,
    1,a.scan,64,105,rock,5.061,5.077,1,123,yes,handling,3,
    1,b.scan,1,22,rock,5.102,5.118,1,123,yes,tray-end,3,
    1,b.scan,25,136,rock,5.123,5.139,2,111,yes,natural,3,

    """
  log = "start 5.000\ntray a.scan\nhandling 62\ntray b.scan\nmarker 5.250\nnatural 23\n"
  a = scan_of([
    (:rock, 30),
    (:crack, 1),
    (:rock, 30),
    (:crack, 3),
    (:rock, 20),
    (:crack, 1),
    (:rock, 20),
    (:gap, 2),
  ])
  b = scan_of([
    (:gap, 1),
    (:rock, 10),
    (:crack, 1),
    (:rock, 10),
    (:crack, 3),
    (:rock, 55),
    (:crack, 1),
    (:rock, 55),
    (:marker, 3),
  ])
  with_hole(log, [("a.scan", a), ("b.scan", b)], () => {
    expect run_command("hole --pieces --max-speck 1") == listing(rows)
  })
}

test "a noted speck is a break in the list, and ends the row above it" with scenarios {
  log = "start 0\ntray a.scan\nhandling 49\nnatural 103\nhandling 164\nnatural 163\nmarker 0.2\n"
  rows = """
    1,a.scan,0,52,rock,0.000,0.005,1,102,yes,,,
    1,a.scan,52,102,rock,0.052,0.057,1,102,yes,handling,0,
    1,a.scan,102,165,rock,0.102,0.107,2,63,no,natural,0,
    1,a.scan,165,195,rock,0.165,0.170,3,30,no,natural,0,

    """
  a = scan_of([
    (:rock, 50),
    (:crack, 2),
    (:rock, 49),
    (:crack, 1),
    (:rock, 30),
    (:crack, 1),
    (:rock, 30),
    (:crack, 2),
    (:rock, 30),
    (:marker, 3),
  ])
  with_hole(log, [("a.scan", a)], () => {
    expect run_command("hole --pieces --max-speck 2")
      == listing(rows, 1, "NOTES DISAGREE: the break above 165 mm in a.scan\n")
  })
}

test "a note on a speck's lower face parts it, and the speck can make a piece sound"
    with scenarios {
  rows = """
    1,a,0,101,rock,0.000,0.000,1,101,yes,,,
    1,a,101,200,rock,0.101,0.101,2,99,no,natural,0,

    """
  a = scan_of([(:rock, 99), (:crack, 2), (:rock, 99), (:marker, 3)])
  with_hole("start 0.000\ntray a\nmarker 0.200\nnatural 101\n", [("a", a)], () => {
    expect run_command("hole --pieces --note-tolerance 0 --max-speck 2") == listing(rows)
  })
}

test "noted specks count in the report, which gives each of their flags" with scenarios {
  log = "start 0.000\ntray a\nmarker 0.160\nhandling 51\nhandling 133\nnatural 132\nnatural 20\n"
  expected = """
           1  0.000     0.160         160           164       102.5          0       2       134         83.8  OVER-RECOVERED by 4 mm
       total  0.000     0.160         160           164       102.5          0       2       134         83.8  OVER-RECOVERED by 4 mm

    Sound rock is in pieces above 100 mm.
    Dark specks of up to 2 mm are read as rock.
    Scanned 167 mm = 164 rock + 0 rubble + 0 gaps + 3 markers
    STRAY NOTE: a has no break within 5 mm of 20 mm
    NOTES DISAGREE: the break above 134 mm in a

    """
  a = scan_of([
    (:rock, 50),
    (:crack, 2),
    (:rock, 49),
    (:crack, 1),
    (:rock, 30),
    (:crack, 2),
    (:rock, 30),
    (:marker, 3),
  ])
  with_hole(log, [("a", a)], () => {
    expect run_command("hole --max-speck 2") == reported(expected, exit_code: 1)
  })
}
