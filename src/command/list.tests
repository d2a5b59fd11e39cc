// The list that --pieces prints.
import server/scenarios { run_command, write_file }
import ../main { line_of, listing, refusal, reported, with_hole }
import ../samples { scan_of }

test "the list shows a break rejoined at a tray's end, and a natural note opens it" with scenarios {
  log = "start 12.000\ntray a.scan\nhandling 161\ntray b.scan\nmarker 12.400\nmarker 12.601\n"
  rows = """
    1,a.scan,0,120,rock,12.000,12.045,1,120,yes,,,
    1,a.scan,122,162,rock,12.120,12.165,2,105,yes,fracture,2,
    1,a.scan,165,230,rock,12.160,12.205,2,105,yes,handling,3,
    1,a.scan,230,250,rubble,12.225,12.270,,,,,,
    1,a.scan,250,310,rock,12.245,12.290,3,110,yes,fracture,20,
    1,b.scan,4,54,rock,12.305,12.350,3,110,yes,tray-end,14,
    2,b.scan,59,159,rock,12.400,12.400,1,100,no,,,
    2,b.scan,160,261,rock,12.500,12.500,2,101,yes,fracture,1,

    """
  corrected = """
           1  12.000    12.400         400           355        88.8         20       4       225         56.3
           2  12.400    12.601         201           201       100.0          0       2       101         50.2
       total  12.000    12.601         601           556        92.5         20       6       326         54.2

    Sound rock is in pieces above 100 mm.
    Scanned 586 mm = 536 rock + 20 rubble + 20 gaps + 10 markers

    """
  a = scan_of([
    (:rock, 120),
    (:crack, 2),
    (:rock, 40),
    (:gap, 3),
    (:rock, 65),
    (:rubble, 20),
    (:rock, 60),
    (:gap, 10),
  ])
  b = scan_of([
    (:gap, 4),
    (:rock, 50),
    (:marker, 5),
    (:rock, 100),
    (:crack, 1),
    (:rock, 101),
    (:marker, 5),
  ])
  with_hole(log, [("a.scan", a), ("b.scan", b)], () => {
    expect run_command("hole --pieces") == listing(rows)
    write_file("hole/log.txt", log.replace("tray b", "natural 310\ntray b"))
    expect run_command("hole") == reported(corrected, top_width: 6)
  })
}

test "the list quotes names, shows flags, and leaves unknown depths empty" with scenarios {
  log = """
    tray box 1, "top".scan
    marker 1.000
    marker 1.040
    marker 1.100
    tray box 2.scan
    marker 1.110
    """
  rows = """
    1,"box 1, ""top"".scan",0,10,rock,,,1,10,no,,,DEPTH UNKNOWN
    2,"box 1, ""top"".scan",13,43,rock,1.000,1.000,1,30,yes,,,OVER-RECOVERED by 10 mm
    2,"box 1, ""top"".scan",44,59,rock,1.030,1.030,2,15,no,fracture,1,OVER-RECOVERED by 10 mm
    2,"box 1, ""top"".scan",61,66,rock,1.045,1.045,3,5,no,fracture,2,OVER-RECOVERED by 10 mm
    4,"box 1, ""top"".scan",78,86,rubble,1.100,1.100,,,,,,OVER-RECOVERED by 2 mm
    4,box 2.scan,0,4,rubble,1.108,1.108,,,,,,OVER-RECOVERED by 2 mm
    5,box 2.scan,7,14,rock,1.110,,1,7,no,,,DEPTH UNKNOWN
    5,box 2.scan,14,16,rubble,1.117,,,,,,,DEPTH UNKNOWN

    """
  upper = scan_of([
    (:rock, 10),
    (:marker, 3),
    (:rock, 30),
    (:crack, 1),
    (:rock, 15),
    (:crack, 2),
    (:rock, 5),
    (:marker, 3),
    (:gap, 6),
    (:marker, 3),
    (:rubble, 8),
  ])
  lower = scan_of([(:rubble, 4), (:marker, 3), (:rock, 7), (:rubble, 2)])
  with_hole(log, [("box 1, \"top\".scan", upper), ("box 2.scan", lower)], () => {
    expect run_command("hole --pieces --sound-above 15") == listing(rows, 1)
  })
}

test "a listed piece goes on past empty trays and noted rubble" with scenarios {
  log = """
    tray a.scan
    marker 0.000
    tray b.scan
    tray c.scan
    tray d.scan
    handling 30
    tray e.scan
    handling 33
    tray f.scan
    marker 1.000
    """
  rows = """
    1,a.scan,9,49,rock,0.000,0.850,1,105,yes,,,
    1,d.scan,0,30,rock,0.040,0.890,1,105,yes,tray-end,210,
    1,e.scan,0,20,rock,0.070,0.920,1,105,yes,handling,0,
    1,e.scan,20,45,rubble,0.090,0.940,,,,,,
    1,e.scan,46,51,rubble,0.115,0.965,,,,,,
    1,e.scan,51,66,rock,0.120,0.970,1,105,yes,handling,31,
    1,e.scan,66,69,rubble,0.135,0.985,,,,,,
    1,f.scan,0,12,rock,0.138,0.988,2,12,no,fracture,3,

    """
  a = scan_of([(:gap, 5), (:marker, 4), (:rock, 40), (:gap, 10)])
  b = scan_of([(:gap, 200)])
  c = scan_of([])
  d = scan_of([(:rock, 30)])
  e = scan_of([(:rock, 20), (:rubble, 25), (:gap, 1), (:rubble, 5), (:rock, 15), (:rubble, 3)])
  f = scan_of([(:rock, 12), (:marker, 4)])
  scans: List<(Str, [u8])> = [
    ("a.scan", a),
    ("b.scan", b),
    ("c.scan", c),
    ("d.scan", d),
    ("e.scan", e),
    ("f.scan", f),
  ]
  with_hole(log, scans, () => { expect run_command("hole --pieces") == listing(rows) })
}

test "core is listed below the greatest depth" with scenarios {
  a = scan_of([(:rock, 200), (:rubble, 1)])
  with_hole("start 9223372036854775.807\ntray a", [("a", a)], () => {
    expect line_of(run_command("hole --pieces"), 2)
      == "1,a,200,201,rubble,9223372036854776.007,,,,,,,DEPTH UNKNOWN"
  })
}

test "a hole with no trays gets only the list's heading" with scenarios {
  with_hole("", [], () => { expect run_command("hole --pieces") == listing("") })
}

test "a bad tray below a good one gives no list" with scenarios {
  log = "start 0.000\ntray a.scan\nmarker 0.120\ntray b.scan\nmarker 0.200\nnatural 0\n"
  a = scan_of([(:rock, 120), (:marker, 4)])
  b = scan_of([(:rock, 50)])
  with_hole(log, [("a.scan", a), ("b.scan", b)], () => {
    expect run_command("hole --pieces")
      == refusal("b.scan: the log has 1 marker, but the scan shows 0")
  })
}
