# Reviews

## 2027-01-08, at ddc8a1e
**No bug found.** Tried on the built program:
- 6,000 generated holes of up to 2,100 trays, against a separate model of README.md's rules, on one,
  two and four cores. They had specks, both kinds of note, ties, empty trays, odd names and extreme
  thresholds. Every report, list, flag line and exit code matched.
- Odd depths, positions, options and folder names; links, pipes and folders as trays; a long log with
  each byte of its lines at the edge of a read; and closed or full output.
- The 600,000-tray hole, with its log replaced, rewritten, extended or removed during the run, and
  one scan of 4.4 GB.

### For the owner to decide
These are gaps that NOTES.md or README.md names, worst first. Each gave exit code 0 and no flag.
Scans are in millimeters, and each hole has `start 0` and ends in a block marked 0.200, unless it
says otherwise.

1. **A scan that's cut short can raise soundness.** NOTES.md says that it "only lowers the recovery",
   which is too kind. Trays of `90 rock, 10 rubble` and `90 rock` score 0%. Cut the first file to 180
   bytes and they score 90%, since the cut is rejoined as a tray's end. A cut can also hide
   `OVER-RECOVERED`. Nothing in the input gives a tray's length, so should the log?
2. **Marking a hairline fracture doesn't bring back the true score.** `99 rock, 2 crack, 99 rock`
   with `natural 99` scores 0%. With `--max-speck 2` it scores 50.5%, because the fracture that the
   geologist saw makes the upper piece 101 mm. This is NOTES.md's open question.
3. **A speck can take a note that was meant for a real break.** With `--max-speck 1`,
   `86 rock, 1 crack, 3 rock, 4 gap, 90 rock` scores 90% with `handling 89`, and 0% with
   `handling 88`, which misses the gap by only 2 mm. Likewise, with trays of `99 rock` and
   `3 rock, 1 crack, 86 rock`, `natural 0` on the second gives 0% and `natural 2` gives 51.5%. The
   ticket asks for this. Should a note that changes nothing, as `handling` on a speck, be flagged?
4. **A log that's incomplete is believed.** With trays of `60 rock`, `100 rubble` and `60 rock` in
   220 mm, leaving out the middle `tray` line takes soundness from 0% to 54.5%, though that scan is
   still in the folder. A last line cut from `marker 12.590` to `marker 12.5` took recovery from
   84.7% to 100%. An emptied log gives an empty report.
5. **A copy of a scan counts again.** A tray of `400 rock` and its copy give 80% of a meter.
6. **A rejoined break may be of any length.** Two 60 mm pieces make one sound piece across 1,940 mm
   of empty tray with no note, or across 500 mm of rubble with one `handling` line.
