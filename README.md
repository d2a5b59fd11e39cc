# drillcore

Geologists lay cylinders of drilled rock, called core, in trays, and judge the ground by how much of
it comes up in long pieces. drillcore finds those pieces in scans of the trays, rejoins the ones that
were broken in handling, and reports recovery and soundness by depth.

To build it, and report on the small hole in the folder example/, run these two commands:

    stet build -o tmp/drillcore
    tmp/drillcore example

    interval   top_m  bottom_m  drilled_mm  recovered_mm  recovery_%  rubble_mm  pieces  sound_mm  soundness_%  flag
           1  12.000    13.500        1500          1406        93.7         64       7      1186         79.1
           2  13.500    14.500        1000           888        88.8        245       6       352         35.2
           3  14.500    15.000         500           519       103.8          0       2       519        103.8  OVER-RECOVERED by 19 mm
       total  12.000    15.000        3000          2813        93.8        309      15      2057         68.6

    Sound rock is in pieces above 100 mm.
    Scanned 3000 mm = 2504 rock + 309 rubble + 97 gaps + 90 markers

An interval runs from one depth marker block to the next. *Recovery* is its rock and rubble, and
*soundness* is its rock in pieces above 100 mm, each as a share of the drilled length. Neither is
capped at 100%. To choose another length, run `tmp/drillcore example --sound-above 200`. A piece of
exactly that length isn't sound, so to count pieces of 100 mm or more, choose 99.

The exit code is 0 for a clean report, 1 for a report with a flag, 2 for bad input, which gives no
report, and 3 if the report couldn't be written, however long it is. A closed pipe gives 141, and
running out of memory gives 102.

| Flag | Meaning |
|-|-|
| `OVER-RECOVERED` | More core came up than was drilled. |
| `DEPTH UNKNOWN` | There's core after the last block, or before the first with no `start`. It's left out of the total row. |
| `STRAY NOTE` | A note has no break near it, and changed nothing. |
| `NOTES DISAGREE` | A break has both kinds of note, and rock above and below it in one interval. It stays open. |

## Input
A hole is a folder, with a scan for each tray and a log.txt:

    # A made-up hole.
    start 12.000
    tray tray-1.scan
    tray tray-2.scan
      marker 13.500
      handling 560
    tray tray-3.scan
      marker 14.500
      marker 15.000

| Line | Gives |
|-|-|
| `start METERS` | The depth at which the first tray begins. Leave it out if that tray begins with a marker block. |
| `tray FILE` | The next tray down the hole. The lines below it are about this tray. |
| `marker METERS` | The depth on the tray's next marker block. Every block needs one, and depths must increase. |
| `handling MM` | A break made in handling, measured from the tray's start. It may miss by 5 mm (`--note-tolerance`). |
| `natural MM` | A break that was there in the ground, measured in the same way. It's never rejoined. |

A scan has no header, and two bytes for each millimeter: height, and then brightness. If a tray has
several rows, give each its own scan. A millimeter is the first of these that fits:

| Kind | Reading | Options |
|-|-|-|
| marker | height 60 or more, and brightness 200 or more | `--marker-height`, `--marker-brightness` |
| gap | height below 5 | `--rubble-height` |
| rubble | height below 35 | `--rock-height` |
| crack | brightness below 40 | `--rock-brightness` |
| rock | anything else | |

A break is a crack, a gap, rubble or either end of a tray. Two pieces are rejoined if the break
between them has a handling note, or if it's at a tray's end and has no rubble, but never if it has a
natural note. Only their rock counts toward the length, and nothing is rejoined across a marker
block. Cracks count as gaps in the report.

A note goes to the nearest break in its tray, or to the shallower of two. A break that runs from 90 to
94 mm has faces at 90 and 94. A note on or between them misses by 0, and any other by its distance to
the nearer face, so 85 and 99 both miss by 5. A tray's ends are at 0 and at its length.

## Speckled rock
One dark millimeter is a crack, and ends a piece, so rock with dark grains scores as broken ground.
To read them as rock, give the longest that a grain can be:

    tmp/drillcore example --max-speck 2

A *speck* is a whole crack, at most that long, with rock directly on both sides of it in the same
tray. A crack that touches a gap, rubble, a marker block or a tray's end is never one. A speck counts
as rock in recovery, in its piece's length and in the `Scanned` line, and in the list it's one row
with the rock on both sides. The default is 0, which finds none. Above 0, the report says so:

    Dark specks of up to 2 mm are read as rock.

**A scan can't tell a hairline fracture from a speck,** so a real fracture that's this thin is read
as rock too, and soundness comes out too high. Mark each one with a `natural` line under its tray.
To see where the cracks are, run `--pieces` without `--max-speck`. If the one at 840 mm is real:

    tray tray-1.scan
      natural 840

The 71 mm below it is no longer sound, and interval 1 falls from 89.9% to 85.1%.

A note goes to a speck as it does to any crack, and makes it a break: `natural` leaves it open, and
`handling` rejoins it. No note changes recovery, so the speck still counts as rock, at the end of the
row above it. The row below has a `break_mm` of 0. **That can make the upper piece sound:** 99 mm of
rock above a 2 mm speck with a natural note is a piece of 101 mm.

## Checking a score against the trays
`--pieces` prints CSV in place of the report, with a row for each unbroken run of rock or rubble in a
tray, from the top down. The options and exit codes are the same. `STRAY NOTE` and `NOTES DISAGREE`
lines go to standard error, and bad input gives no list at all.

| Column | Gives |
|-|-|
| `interval`, `flag` | The interval's number and flag in the report. |
| `tray`, `from_mm`, `to_mm` | Where the run lies, measured from the tray's start. |
| `kind` | `rock` or `rubble`. For rubble, `piece` to `break_mm` are empty. |
| `min_depth_m` | The shallowest that the run can begin: the interval's top, plus its core above the run. Empty if the top is unknown. |
| `max_depth_m` | That, plus the interval's lost core. Empty if either of its depths is unknown. |
| `piece`, `piece_mm`, `sound` | The piece's number in its interval, all of its rock, and whether it's sound. Rejoined runs share these. |
| `break_above` | `natural` or `handling` if it's so noted, `tray-end` if it was rejoined without a note, or else `fracture`. |
| `break_mm` | The cracks, gaps and rubble between this rock and the rock above. Both `break_` fields are empty for an interval's first rock. |

To find a wrongly rejoined break, list those that were rejoined without a note, with the row above:

    tmp/drillcore example --pieces | grep -B1 ,tray-end,

    1,tray-1.scan,922,986,rock,12.902,12.996,6,182,yes,fracture,9,
    1,tray-2.scan,4,122,rock,12.966,13.060,6,182,yes,tray-end,18,

Piece 6 is the last 64 mm of rock in tray 1 and the first 118 mm in tray 2. Look at those two faces,
above all if `break_mm` is large. If it's a real fracture, add a `natural` line with the lower row's
`from_mm`, under that row's tray:

    tray tray-2.scan
      natural 4

The row now says `natural`, the 64 mm is no longer sound, and interval 1 falls from 79.1% to 74.8%.
If a wrongly rejoined row says `handling`, change that break's `handling` lines to `natural` instead.

## Limits
A scan gives only heights and brightnesses, and the program believes the log. So each of these can
give a wrong score, and **none of them is flagged**:

- A speck can take a note that was meant for a nearby break, since a note goes to whichever is
  nearer.
- A dull part of a marker block is read as rock, and lengthens any piece that touches it.
- A bright grain can be read as a block, and so hide a missed one. The grain then gets that block's
  depth.
- Rock that's dark all through is read as a crack, and so as lost core.
- Any file of an even length passes as a scan.
- A scan that's cut short at an even byte is read as a shorter tray, unless it loses a whole marker
  block, and the cut is rejoined as any tray's end is. That can lower recovery, raise or lower
  soundness, and hide `OVER-RECOVERED`.
- A scan that the log leaves out is ignored, which can raise soundness too.

The formats are this program's own, and the default thresholds haven't been tried on a real scanner.

## What's proved
`stet prove` shows that these rules hold for any trays, notes and settings that the program has
read, so long as it doesn't crash or lose its output.

- **The scan.** The fast scan finds just what a plain one does, a millimeter at a time.
- **Depths.** Each block gets the depth of its own `marker` line, or else its tray is refused.
- **Notes.** Each note goes to the nearest break or speck, as described above. It's stray exactly
  when none is within the tolerance. Each break whose notes disagree is found once, from the top
  down, with the millimeter at which the rock below it begins.
- **Specks.** `--max-speck` turns every speck into rock, and reads everything else as usual. A speck
  ends a piece exactly when it has a natural note.
- **Pieces.** Breaks are rejoined as described above, however the trays are shared among threads.
  The sound length is just the rock in pieces above the chosen length.
- **Corrections.** A handling note never lowers soundness, and a natural note never raises it.
  Neither changes recovery or a depth.
- **The report.** Each row has its interval's numbers and flag, and recovery is never trimmed. The
  total adds up the intervals of known depth. Rock, rubble, gaps and markers add up to what was
  scanned.
- **The list.** Each interval's rows add up to its numbers in the report. A row's `piece_mm`,
  `sound` and depths agree with the other rows.
- **The exit code.** It's 1 if there's any flag, and otherwise 0. A hole that's refused gets 2, and
  no report or list.

To check the rules themselves, read the four files in src/ whose names begin with `plain_`. They say
what the answers should be, and the fast code is proved to match them. The steps in src/proofs/
needn't be read. The proofs trust Stet to keep the threads' results in order, and to make the right
vector instructions.

## What's only tested
The proofs leave out these rules, which `stet test --scripts` tries on chosen and generated holes.

- **Reading the input.** The log and the options are understood rightly, and each listed tray is
  read from its own file and counted once, in order. A log that changes is read again.
- **Refusing it.** Good input is accepted, and bad input gets the right message. A file that's
  listed twice is refused, but a scan that a sync tool replaces isn't.
- **Longer specks.** Raising `--max-speck` lowers no interval's soundness.
- **The rest of the report.** The headings and the columns' widths are right, the `STRAY NOTE` and
  `NOTES DISAGREE` lines say what was found and in which tray, and nothing else is printed.
- **The rest of the list.** Each row is the right run of core, in its place and in the right piece,
  with the right break and flag. It's all written correctly as CSV.
- **The other exit codes.** A bad command line gives 2, lost output 3, and a closed pipe 141.
- **Not crashing.** The program checks as it goes that each number fits its column, that depths
  increase and that its threads used the same settings. It would crash rather than print a wrong
  row.

The tests also compare the log's parser, the scan, the intervals, the report and the list with slow
models, which share nothing with the proofs. The command's own tests are in src/command/, with a
file for each topic. The scripts in test/ try the built program on large holes and on random bytes.

## Speed
Trays are read by one thread for each CPU, or by as many as `STET_CORES` says. These times are from a
machine with four, and with the scans in its file cache.

| Hole | Time | Memory |
|-|-|-|
| The example | 1 ms | 2 MB |
| 3,000 one-meter trays | 10 ms | 3 MB |
| 600,000 of them, or 1.2 GB | 0.9 s | 7 MB |
| The same, on one thread | 2.6 s | 5 MB |
| The same on four, with file names that aren't numbered | 1.1 s | 60 MB |
| One scan of 1 GB | 0.2 s | 1 GB |
| The list of the 600,000 trays, which is 316 MB | 1.2 s | 35 MB |

About nine tenths of a deep hole's time goes to finding, reading and closing its files. Each thread
holds one whole scan at a time, and pure noise needs up to five times its size. The list waits until
the whole hole has been read, and so holds each tray's name and about two bytes for each run.

A long log is held whole only if the input has a fault, if the log changes meanwhile, or if two
trays seem to share a file. To see whether they really do, the hole is read again with each file's
name kept. That takes about as long again, and 90 MB on the deep hole.

`--max-speck` takes no more memory, and no measurable time on the deep hole. Pure noise takes about
twice as long with it.

However wide `--note-tolerance` is, the search for breaks covers a tray at most twice. A 20 MB scan
with 10,000 notes takes 0.05 s or less.

To time it yourself, make the deep hole with `python3 bench/make_hole.py tmp/deep`.
