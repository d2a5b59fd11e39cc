# drillcore

Finds the intact pieces in scans of drilled rock, and reports recovery and soundness by depth,
allowing for breaks made during handling.

    stet build -o tmp/drillcore
    tmp/drillcore example

    interval   top_m  bottom_m  drilled_mm  recovered_mm  recovery_%  rubble_mm  pieces  sound_mm  soundness_%  flag
           1  12.000    13.500        1500          1406        93.7         64       7      1186         79.1
           2  13.500    14.500        1000           888        88.8        245       6       352         35.2
           3  14.500    15.000         500           519       103.8          0       2       519        103.8  OVER-RECOVERED by 19 mm
       total  12.000    15.000        3000          2813        93.8        309      15      2057         68.6

    Sound rock is in pieces above 100 mm.
    Scanned 3000 mm = 2504 rock + 309 rubble + 97 gaps + 90 markers

An interval runs from one depth marker block to the next. *Recovery* is its rock and rubble, and
*soundness* is its rock in pieces above 100 mm, each as a share of the drilled length. Neither is
capped at 100%. To choose another length, run `tmp/drillcore example --sound-above 200`.

The exit code is 0 for a clean report, 1 for a report with a flag, 2 for bad input, which gives no
report, and 3 if the report couldn't be written. A closed pipe gives 141, and running out of memory
gives 102.

| Flag | Meaning |
|-|-|
| `OVER-RECOVERED` | More core came up than was drilled. |
| `DEPTH UNKNOWN` | There's core after the last block, or before the first with no `start`. It's left out of the total row. |
| `STRAY NOTE` | A handling note has no break near it, and changed nothing. |

## Input
A hole is a folder, with a scan for each tray and a log.txt:

    # A made-up hole.
    start 12.000
    tray tray-1.scan
    tray tray-2.scan
      marker 13.500
      handling 560
    tray tray-3.scan
      marker 14.500
      marker 15.000

| Line | Gives |
|-|-|
| `start METERS` | The depth at which the first tray begins. Leave it out if that tray begins with a marker block. |
| `tray FILE` | The next tray down the hole. The lines below it are about this tray. |
| `marker METERS` | The depth on the tray's next marker block. Every block needs one, and depths must increase. |
| `handling MM` | A break made in handling, measured from the tray's start. It may miss by 5 mm (`--note-tolerance`). |

A scan has no header, and two bytes for each millimeter: height, and then brightness. If a tray has
several rows, give each its own scan. A millimeter is the first of these that fits:

| Kind | Reading | Options |
|-|-|-|
| marker | height 60 or more, and brightness 200 or more | `--marker-height`, `--marker-brightness` |
| gap | height below 5 | `--rubble-height` |
| rubble | height below 35 | `--rock-height` |
| crack | brightness below 40 | `--rock-brightness` |
| rock | anything else | |

A break is a crack, a gap, rubble or either end of a tray. Two pieces are rejoined if the break
between them is noted, or if it's at a tray's end and has no rubble. Only their rock counts toward
the length, and nothing is rejoined across a marker block. Cracks count as gaps in the report.

## What's proved
Three files say what the answers should be, a millimeter or a row at a time, and are never run:
src/plain_scan.stet, src/plain_core.stet and src/plain_table.stet. The fast code is proved to match
them, in runs that don't crash. The steps in src/proofs/ needn't be read.

- **The scan.** For any readings, and any thresholds that the command accepts, the vector scan finds
  just the runs and the marker blocks that a plain scan does, by the table above.
- **Depths.** Each block gets the depth of its own `marker` line. A tray's blocks and lines are
  refused exactly when their counts differ.
- **Notes.** A note goes to the nearest break within the tolerance, or to the shallower of two. It's
  stray exactly when there's none.
- **Pieces.** Breaks are rejoined just as described above. An interval's sound length is the rock in
  its pieces above the chosen length, and so is never more than its rock. Its numbers are the same
  wherever the trays are divided among cores, and packing them for storage changes none.
- **A note never lowers soundness.** Adding handling notes to any of a hole's trays lowers no
  interval's sound length, and changes neither its depths nor its recovery.
- **The rows.** Every interval gets one row, in order, unless it has no core and an unknown depth.
  The row has each of its numbers in full, with percentages rounded to the nearest tenth and never
  capped. It says `OVER-RECOVERED`, with the whole excess, exactly when rock and rubble exceed the
  drilled length, and `DEPTH UNKNOWN` exactly when a depth is unknown.
- **The sums.** The total row adds up the intervals whose depths are known. The `Scanned` line has
  the rock, rubble and gaps of all of the intervals, and with its markers they add up to the length
  of the scans.
- **The exit code.** A report exits with 1 if an interval is flagged or a note is stray, and otherwise
  with 0, unless it couldn't be written, which gives 3. A hole that's refused exits with 2, and gets
  no report. That a bad command line exits with 2 is only tested.

The proofs begin with a batch of up to 256 trays that has been parsed, and the bytes that were read
for each. Of the parser, it's proved only that a `handling` line adds its number to the batch's notes
and changes nothing else. They end with the bytes that are handed to standard output, and they trust
Stet to keep the cores' results in order, and the compiler to make the right vector instructions.

## What's only tested
- Reading the log, and finding repeated trays, match a plain parser on generated logs. That includes
  which tray a line belongs to, and that depths increase.
- Each of the log's batches is added to the hole once, and in order, below its `start`. In the built
  program, pieces are rejoined across batches on one, two and four cores.
- Each tray's file is the one that the log names, and no file is counted twice under two names.
- A comment hides no line of the log, and each option sets the right number.
- The headings, the columns' widths and the `STRAY NOTE` lines, and that nothing else is printed.
  The whole report matches a plain layout on generated holes.
- That good input isn't refused, which other input is and with what message, and starting again if a
  long log changes.

Tests also compare the scan and the intervals with slow models of their own, which share nothing with
the proofs. The built program's vector code is tried on random bytes.

## What's checked as it runs
The program would crash, and not print a wrong row, if a column were too narrow for a number, if an
interval's depths didn't increase, or if two batches were tallied with different settings. That it
never crashes is only tested.

## Speed
Trays are read on all of the processor's cores, or on as many as `STET_CORES` says. These times are
from a machine with four, and with the scans in its file cache.

| Hole | Time | Memory |
|-|-|-|
| The example | 1 ms | 2 MB |
| 3,000 one-meter trays | 10 ms | 3 MB |
| 600,000 of them, or 1.2 GB | 0.9 s | 7 MB |
| The same, on one core | 2.6 s | 5 MB |
| The same on four, with file names that aren't numbered | 1.1 s | 60 MB |
| One scan of 1 GB | 0.2 s | 1 GB |

About nine tenths of a deep hole's time goes to finding, reading and closing its files. Each core
holds one whole scan at a time, and pure noise needs up to five times its size. A long log is held
whole only if the input has a fault, or if the log changes during the run.

To time it yourself, make the deep hole with `python3 bench/make_hole.py tmp/deep`.
