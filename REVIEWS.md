# Reviews

## 2027-01-08, at ddc8a1e
**No bug found.** Tried on the built program:
- 6,000 generated holes of up to 2,100 trays, against a separate model of README.md's rules, on one,
  two and four cores. They had specks, both kinds of note, ties, empty trays, odd names and extreme
  thresholds. Every report, list, flag line and exit code matched.
- Odd depths, positions, options and folder names; links, pipes and folders as trays; a long log with
  each byte of its lines at the edge of a read; and closed or full output.
- The 600,000-tray hole, with its log replaced, rewritten, extended or removed during the run, and
  one scan of 4.4 GB.

### For the owner to decide
These are gaps that NOTES.md or README.md names, worst first. Each gave exit code 0 and no flag.
Scans are in millimeters, and each hole has `start 0` and ends in a block marked 0.200, unless it
says otherwise.

1. **A scan that's cut short can raise soundness.** NOTES.md says that it "only lowers the recovery",
   which is too kind. Trays of `90 rock, 10 rubble` and `90 rock` score 0%. Cut the first file to 180
   bytes and they score 90%, since the cut is rejoined as a tray's end. A cut can also hide
   `OVER-RECOVERED`. Nothing in the input gives a tray's length, so should the log?
2. **Marking a hairline fracture doesn't bring back the true score.** `99 rock, 2 crack, 99 rock`
   with `natural 99` scores 0%. With `--max-speck 2` it scores 50.5%, because the fracture that the
   geologist saw makes the upper piece 101 mm. This is NOTES.md's open question.
3. **A speck can take a note that was meant for a real break.** With `--max-speck 1`,
   `86 rock, 1 crack, 3 rock, 4 gap, 90 rock` scores 90% with `handling 89`, and 0% with
   `handling 88`, which misses the gap by only 2 mm. Likewise, with trays of `99 rock` and
   `3 rock, 1 crack, 86 rock`, `natural 0` on the second gives 0% and `natural 2` gives 51.5%. The
   ticket asks for this. Should a note that changes nothing, as `handling` on a speck, be flagged?
4. **A log that's incomplete is believed.** With trays of `60 rock`, `100 rubble` and `60 rock` in
   220 mm, leaving out the middle `tray` line takes soundness from 0% to 54.5%, though that scan is
   still in the folder. A last line cut from `marker 12.590` to `marker 12.5` took recovery from
   84.7% to 100%. An emptied log gives an empty report.
5. **A copy of a scan counts again.** A tray of `400 rock` and its copy give 80% of a meter.
6. **A rejoined break may be of any length.** Two 60 mm pieces make one sound piece across 1,940 mm
   of empty tray with no note, or across 500 mm of rubble with one `handling` line.

## 2027-01-08, a second review, at 6f225de
**Four bugs found.** All are minor, and none gives a wrong score without warning. Tried on the built
program, where the first review didn't look:
- Slow readers, non-blocking pipes, a terminal and a socket, with both streams sent to one place.
  Stopping, resuming and killing a run. Limits on file size, open files, memory and stack.
- Scans replaced or rewritten during a run, one hole inside another, and rock that resembles a block.
- Three million blocks, four million notes, a piece of 250,000 runs, a 200 MB comment, the greatest
  depth and the greatest tolerance.
- README.md's two ways to correct a break, followed on 500 generated holes.
- The build from before `--max-speck`, on the deep hole. Its report and list are the same, and as fast.

### Bugs
`deep` is the 600,000-tray hole, from `python3 bench/make_hole.py deep`.

1. **A long list that can't be written gets the wrong exit code.**
   - Input: `drillcore deep --pieces > /dev/full`, or to a file under `ulimit -f 10240`.
   - Right: exit code 3. README.md gives that for output that couldn't be written, and calls it proved.
   - Seen: exit code 101, which README.md doesn't list, and "The program couldn't write its standard
     output and lost 64 MB of it, so it was stopped." The first 130,000 trays give 3, and the first
     131,000 give 101. A report of a million intervals gives 101 too.
2. **A good hole is refused for a repeated tray that it doesn't have.**
   - Input: start `drillcore deep`, on ext4. After 0.3 s, copy tray-000001.scan to a new file and
     rename that over the original, as a sync tool does. Then do the same to tray-600000.scan.
   - Right: the usual report, and exit code 0. No byte changed, and no two trays ever shared a file.
   - Seen, five times of five: exit code 2, no report, and "tray-600000.scan: this tray is already
     listed, under another name". Running it again works. A hole of 3,000 trays whose scans kept being
     replaced in this way was refused 90 times of 100.
3. **A wide `--note-tolerance` takes minutes on a long scan.**
   - Input: `--note-tolerance 999999999`, to mean the nearest break however far. One 20 MB scan, of
     `199 rock, 1 crack` 50,000 times and then a block. Its log has `start 0`, `marker 10000` and
     10,000 notes, each exactly on a crack: `handling 199`, `handling 1199` and so on.
   - Right: the report in a second or so. The default tolerance gives the same one in 0.02 s.
   - Seen: the right report after 179 s, or 3 s with a tolerance of 100000. One-meter trays stay quick.
4. **README.md's way to correct a rejoined break fails with `--note-tolerance 0`.**
   - Input: trays of `90 rock` and `4 gap, 90 rock`, from `start 0` to a block marked 0.200. The list
     gives the lower row a `from_mm` of 4, so add `natural 4` under that tray, as README.md says.
   - Right: the break stays open, and soundness is 0%. The note is exactly on the break's lower face.
   - Seen: soundness stays at 90%, with exit code 1 and "STRAY NOTE: b has no break within 0 mm of
     4 mm". This happened for every `from_mm` but 0. `natural 3` works, and so does a tolerance of 1.

### For the owner to decide
These follow from README.md's table of readings, and from a scan's having no header. Each gave exit
code 0 and no flag. They're written and numbered on from the first review's.

7. **A dull part of a marker block counts as rock.** `90 rock, 30 marker` scores 0%. If the block's
   first 15 mm has a brightness of 190, it joins the piece, which then scores 52.5%. Should rock that's
   as high as a block be flagged?
8. **A missed block and a bright grain in one tray hide each other.** `700 rock, 30 marker, 900 rock,
   30 marker`, marked 1.000 and 2.000, scores 70% and 90%. Dull the first block to 190, and give the
   millimeter at 930 a height of 60 and a brightness of 200. That grain gets the block's depth, and the
   scores are 93% and 69.9%. Should a block have a least length?
9. **Rock that's dark all through counts as lost core.** 190 mm at height 48 and brightness 39 is read
   as one crack, so recovery is 0%. Should a very long crack be flagged?
10. **Any file of an even length can pass as a scan.** Adding `tray log.txt` above a tray of `90 rock`
    took recovery from 45% to 52.5%.
