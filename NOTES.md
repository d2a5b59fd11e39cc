# Notes

## Rules that must always hold
1. Rock, rubble, gaps and markers add up to the scanned length, in whole millimeters.
2. The fast scan finds just what a plain scan, a millimeter at a time, would find.
3. Marking a break as handling damage never lowers the soundness score, and marking one as natural
   never raises it. Neither kind of note changes recovery or any depth.
4. Recovery beyond the drilled length is flagged, and never trimmed.
5. Only rock is sound. Rejoining two pieces never counts what lies between them.
6. Core is never given a depth by guesswork. If the log and the scans disagree about the marker
   blocks, there's no report and no list.
7. The list and the report agree. In every interval, the rows add up to the report's recovered,
   rubble and sound millimeters, and show as many pieces.
8. A speck that has no note never ends a piece, and `--max-speck` turns nothing but specks into rock.
   Without it, or with 0, there are no specks.
9. A note goes to the nearest break, measured alike from above and from below, and is stray only if
   none is within the tolerance.
10. A tray is refused as a repeat only if the log really lists its file twice, however many scans are
    replaced while the program is running. A link or another spelling is the same file, except on a
    disk that doesn't number its files, which is checked only by name. A copy is another tray, and so
    is a file that's replaced between the readings of its two names. If the upper scan is replaced
    during each of 100 tries to compare the two, the hole is refused because that scan keeps changing.

## Other rules
Pieces and specks:
- A rejoined break may be of any length. It may cross a whole empty tray, or with a note, any rubble.
- One millimeter of rock is enough on each side of a speck, and may lie between two specks.
- A noted speck is a break of no length at its lower edge, whichever of its millimeters has the note.
  Its notes can disagree, as any break's can.
- A note covers everything between the two pieces of rock, even in another tray.

The log:
- Notes may be repeated or out of order.
- A depth can't be negative, or finer than a millimeter.
- A tray's file has to be inside the hole's folder.
- Only a whole line can be a comment, so that a file's name may contain `#`.
- Lines end in LF or CR LF. A comment with any other line end inside it is refused.
- A log with no trays gets exit code 0 and an empty report, or just the list's heading.
- A report or a list comes from one version of the log. If a long log changes while it's being read,
  the program starts again.

Scans:
- A scan with an odd number of bytes is refused. An empty one is a tray of no length.
- Marker blocks that touch are seen as one, so two blocks need a gap between them.

Output:
- Only one fault in the input is reported: the log's first, or else the shallowest tray's.
- A percentage that's midway between two tenths is rounded up. Flags go by exact millimeters.
- Empty space before the first known depth or after the last gets no row, but is in the scanned sum.
- The list gives a tray's name byte for byte. STRAY NOTE and NOTES DISAGREE lines replace its control
  characters.
- With `--pieces`, those lines are written after the list, even if it couldn't be written. If
  standard error can't take them, the exit code is still 1.
