# Notes

## Open questions
None.

## Rules that must always hold
1. Rock, rubble, gaps and markers add up to the scanned length, in whole millimeters.
2. The fast scan finds just what a plain scan, a millimeter at a time, would find.
3. Marking a break as handling damage never lowers the soundness score.
4. Recovery beyond the drilled length is flagged, and never trimmed.
5. Only rock is sound. Rejoining two pieces never counts what lies between them.
6. Core is never given a depth by guesswork. If the log and the scans disagree about the marker
   blocks, there's no report and no list.
7. The list and the report agree. In every interval, the rows add up to the report's recovered,
   rubble and sound millimeters, and show as many pieces.
8. Marking a break as natural never raises the soundness score. Neither kind of note changes
   recovery or any depth.
9. A speck that has no note never ends a piece, and nothing but a speck is newly read as rock.
   Without `--max-speck`, or with 0, there are no specks.
10. A note goes to the nearest break, measured alike from above and from below, and is stray only if
    none is within the tolerance.
11. A tray is called a repeat only if the log really lists its file twice, however many scans are
    replaced during the run.

## Other rules
- Soundness is a share of the drilled length, as in the usual Rock Quality Designation. So core that
  was lost lowers the score.
- A piece of exactly the chosen length isn't sound. To count pieces of 100 mm or more, choose 99.
- A crack is empty space, so it counts as a gap, and isn't recovered core, unless it's a speck.
- A speck is a whole crack, at most `--max-speck` long, with rock directly on both sides of it in the
  same tray. One millimeter of rock is enough, and may lie between two specks.
- A noted speck is a break of no length at its lower edge, whichever of its millimeters has the note.
  Its notes can disagree, as any break's can.
- Every tray end is a handling break, unless rubble or a marker block lies between the two pieces,
  or the break has a natural note.
- A break with a natural note is never rejoined, even if it has a handling note too. The two are
  said to disagree only if the break has rock above and below it in one interval.
- A rejoined break has no longest span. It may cross a whole empty tray, or with a note, any rubble.
- The log alone says which trays there are. A scan that it doesn't list is ignored, and a log with no
  trays gets exit code 0 and an empty report, or just the list's heading.
- The input can't show that a scan was cut short at an even byte, unless it loses a whole marker
  block. It's read as a shorter tray, and the cut is rejoined as any tray's end is. That can lower
  recovery, raise or lower soundness, and hide OVER-RECOVERED, all with no flag.
- A copy of a scan is another tray.
- The formats are this program's own, and the default thresholds haven't been tried on a real scanner.
- A note covers everything between the two pieces of rock, even in another tray. Notes may be
  repeated or out of order.
- Percentages are rounded to the nearest tenth, with halves going up. Flags go by exact millimeters.
- A depth can't be negative, or finer than a millimeter.
- A tray's file has to be inside the hole's folder. It can be listed only once, even by a link or
  another spelling, except that a disk that doesn't number its files is checked only by name. A file
  that's replaced between the readings of its two names is by then a copy, and counts again.
- If two trays seem to share a file, and the upper scan is replaced during each of 100 tries to
  compare them, the hole is refused because that scan keeps changing.
- Only one fault in the input is reported: the log's first, or else the shallowest tray's.
- A report or a list comes from one version of the log. If a long log changes during a run, it starts again.
- A scan with an odd number of bytes is refused. An empty one is a tray of no length.
- Marker blocks that touch are seen as one, so two blocks need a gap between them.
- In the log, only a whole line can be a comment, so that a file's name may contain `#`.
- The log's lines end in LF or CR LF. A comment with any other line end inside it is refused.
- Empty space before the first known depth or after the last gets no row, but is in the scanned sum.
- The list gives a tray's name byte for byte. STRAY NOTE and NOTES DISAGREE lines replace its control
  characters.
- With `--pieces`, those lines are written after the list, even if it couldn't be written. If
  standard error can't take them, the exit code is still 1.
