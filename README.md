# drillcore

Finds the intact pieces in scans of drilled rock, and reports recovery and soundness by depth,
allowing for breaks made during handling.

    stet build -o tmp/drillcore
    tmp/drillcore example

    interval   top_m  bottom_m  drilled_mm  recovered_mm  recovery_%  rubble_mm  pieces  sound_mm  soundness_%  flag
           1  12.000    13.500        1500          1406        93.7         64       7      1186         79.1
           2  13.500    14.500        1000           888        88.8        245       6       352         35.2
           3  14.500    15.000         500           519       103.8          0       2       519        103.8  OVER-RECOVERED by 19 mm
       total  12.000    15.000        3000          2813        93.8        309      15      2057         68.6

    Sound rock is in pieces above 100 mm.
    Scanned 3000 mm = 2504 rock + 309 rubble + 97 gaps + 90 markers

An interval runs from one depth marker block to the next. *Recovery* is its rock and rubble, and
*soundness* is its rock in pieces above 100 mm, each as a share of the drilled length. Neither is
capped at 100%. To choose another length, run `tmp/drillcore example --sound-above 200`.

The exit code is 0 for a clean report, 1 for a report with a flag, 2 for bad input, which gives no
report, and 3 if the report couldn't be written.

| Flag | Meaning |
|-|-|
| `OVER-RECOVERED` | More core came up than was drilled. |
| `DEPTH UNKNOWN` | There's core after the last block, or before the first with no `start`. It's left out of the total row. |
| `STRAY NOTE` | A handling note has no break near it, and changed nothing. |

## Input
A hole is a folder, with a scan for each tray and a log.txt:

    # A made-up hole.
    start 12.000
    tray tray-1.scan
    tray tray-2.scan
      marker 13.500
      handling 560
    tray tray-3.scan
      marker 14.500
      marker 15.000

| Line | Gives |
|-|-|
| `start METERS` | The depth at which the first tray begins. Leave it out if that tray begins with a marker block. |
| `tray FILE` | The next tray down the hole. The lines below it are about this tray. |
| `marker METERS` | The depth on the tray's next marker block. Every block needs one, and depths must increase. |
| `handling MM` | A break made in handling, measured from the tray's start. It may miss by 5 mm (`--note-tolerance`). |

A scan has no header, and two bytes for each millimeter: height, and then brightness. If a tray has
several rows, give each its own scan. A millimeter is the first of these that fits:

| Kind | Reading | Options |
|-|-|-|
| marker | height 60 or more, and brightness 200 or more | `--marker-height`, `--marker-brightness` |
| gap | height below 5 | `--rubble-height` |
| rubble | height below 35 | `--rock-height` |
| crack | brightness below 40 | `--rock-brightness` |
| rock | anything else | |

Two pieces are rejoined if the break between them is noted, or if it's at a tray's end and has no
rubble. Only their rock counts toward the length, and nothing is rejoined across a marker block.
Cracks count as gaps in the report.

## What's proved
- The hole's rock, rubble, gaps and markers add up to the length of its scans.
- Adding handling notes anywhere in an interval's core never lowers its sound length. Finding the
  break that a note is about is only tested, apart from its being a break within the tolerance.
- An interval's sound length is never more than its rock.
- An interval with known depths is flagged as over-recovered exactly when its rock and rubble exceed
  the drilled length, and with the whole excess. Core with an unknown depth is always flagged.

These are about the numbers as they're worked out, in runs that don't crash. Carrying them into the
report is only tested.

## What's only tested
- The vector scan matches a plain one, on generated scans and, in the built program, on random bytes.
- The intervals, pieces and sound lengths match a slow model, on generated holes.
- Reading the log, refusing bad input, and the printed report with its percentages and total.

## Speed
A 12 km hole in 16,000 scans takes about 0.06 s and 13 MB. One scan is held in memory at a time, so
a single scan of 1 GB takes about 0.8 s and 1 GB, and pure noise needs up to six times its size.
