# Notes

## Open questions
SPEC.md is a short brief. These are the readings that were chosen, for the owner to confirm.

- **What is soundness a share of?** The drilled length, as in the usual Rock Quality Designation,
  and not the recovered length. So core that was lost lowers the score.
- **Does a piece of exactly the chosen length count?** No, since the spec says "above". To count
  pieces of 100 mm or more, as some standards do, choose 99.
- **Where do cracks go in the sum?** The spec classifies cracks, but adds up only rock, rubble, gaps
  and markers. A crack is empty space, so it counts as a gap, and isn't recovered core.
- **Is every tray end a handling break?** Yes, unless rubble or a marker block lies between the two
  pieces. So a natural fracture that falls just at a tray's end is rejoined too.
- **Is there a limit to what a rejoined break may span?** No. Pieces are rejoined across a whole
  empty tray, or a scan of no bytes, and one note rejoins them across 700 mm of rubble, all with no
  flag. The alternative is a longest break, which the owner would have to choose.
- **Should missing trays be noticed?** They aren't. A scan that the log doesn't list is ignored, one
  that's cut short at an even byte only lowers the recovery, and a log with no trays gets an empty
  report and exit code 0. The alternative is to flag unlisted scans, and refuse empty logs and scans.
- **Is a copy of a scan another tray?** Yes, since only a second name for the same file is refused.
  The alternative is to flag scans that have the same bytes.
- **What does the scanner write?** The spec gives no file format and no thresholds. The formats are
  this program's own, and the default thresholds haven't been tried on a real scanner.

## Rules that must always hold
1. Rock, rubble, gaps and markers add up to the scanned length, in whole millimeters.
2. The fast scan finds just what a plain scan, a millimeter at a time, would find.
3. Marking a break as handling damage never lowers the soundness score.
4. Recovery beyond the drilled length is flagged, and never trimmed.
5. Only rock is sound. Rejoining two pieces never counts what lies between them.
6. Core is never given a depth by guesswork. If the log and the scans disagree about the marker
   blocks, there's no report.

## Other rules
- A note goes to the nearest crack, gap, rubble or end of its own tray, and a tie goes to the
  shallower. It covers everything between the two pieces of rock, even in another tray. Notes may be
  repeated or out of order.
- Percentages are rounded to the nearest tenth, with halves going up. Flags go by exact millimeters.
- A depth can't be negative, or finer than a millimeter.
- A tray's file has to be inside the hole's folder. It can be listed only once, even by a link or
  another spelling, except that a disk that doesn't number its files is checked only by name.
- Only one fault in the input is reported: the log's first, or else the shallowest tray's.
- A report comes from one version of the log. If a long log changes during a run, it starts again.
- A scan with an odd number of bytes is refused. An empty one is a tray of no length.
- Marker blocks that touch are seen as one, so two blocks need a gap between them.
- In the log, only a whole line can be a comment, so that a file's name may contain `#`.
- The log's lines end in LF or CR LF. A comment with any other line end inside it is refused.
- Empty space before the first known depth or after the last gets no row, but is in the scanned sum.
