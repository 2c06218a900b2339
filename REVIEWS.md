# Reviews

## 2027-01-07, at 97d7c8b

**No bug was found.**

### What was tried
- **A second cabinet,** written in C for this review, which plays one frame after another with no
  drafts or tables. On 2,000 random scripts (46 million frames, any delay, one to four cores), the
  two had the same table and drawing, and the same pulses and filmed ink in one frame of each, often
  beside a wipe. The scripts had solid ink, edges, jumps, covers, 32-bit places, late calibration and
  anything from no `clear`s to many. Ten-hour days with 0, 88 and 61,797 `clear`s had the same tables and
  drawings too, and each took under half a second. The second cabinet follows this one's rules, so it
  checks the shortcuts and the wipes, and not the rules themselves.
- **The rules.** In 190,000 jerks and shakes, no inked sighting was 4 pixels off the pen's path. Of
  55,000 covers, none of 20 ms or more went unnoticed. 10,000 shaky starts all learned the right lag.
  A resting pen was always tracked to within a pixel, on ink and in the corners.
- **Scripts** with a byte-order mark, CR LF, `clear` in a comment, or only a `clear`; one that was cut
  short, one replaced during its run, one of 24 days, and the program's own output.
- **Outputs** that reach the script or each other through links, a full disk, a pipe, two runs that
  save one file, a run that's stopped as it saves, and films of 3,000 pictures and just over.

### For the owner to decide
Each of these exits with 0 and gives no warning.
1. **A piped script can be overwritten.** `cat a.pen | lightpen --errors a.pen` replaces the script
   with the table. NOTES.md names this gap. With `< a.pen`, it's refused.
2. **`clear` just before `up` leaves a dot for the next visitor.** `wait 100`, `down`,
   `move 200 120 800`, `clear`, `up` leaves ink at (200, 120). That follows the ticket, as the stroke
   carries on until the tip lifts, 50 ms into `up`. With `up` first, the glass is blank.
3. **If lines end in a bare CR, the first comment hides the rest of the script.**
   `printf 'wait 100 # rest\rdown\rup\r' | lightpen` reports no strokes. Without the comment, it's refused.
4. **`--drawing a > a` loses the printed drawing and the summary.** That's settled for `--errors` and
   `--film`, and README.md names only those two.

The other limits in README.md, which the owner has settled, were as it describes them.
