# Reviews

## 2027-01-07, at 97d7c8b

**No bug was found.**

### What was tried
- **A second cabinet,** written in C for this review, which plays one frame after another with no
  drafts or tables. On 2,000 random scripts (46 million frames, any delay, one to four cores), the
  two had the same table and drawing, and the same pulses and filmed ink in one frame of each, often
  beside a wipe. The scripts had solid ink, edges, jumps, covers, 32-bit places, late calibration and
  anything from no `clear`s to many. Ten-hour days with 0, 88 and 61,797 `clear`s had the same tables and
  drawings too, and each took under half a second. The second cabinet follows this one's rules, so it
  checks the shortcuts and the wipes, and not the rules themselves.
- **The rules.** In 190,000 jerks and shakes, no inked sighting was 4 pixels off the pen's path. Of
  55,000 covers, none of 20 ms or more went unnoticed. 10,000 shaky starts all learned the right lag.
  A resting pen was always tracked to within a pixel, on ink and in the corners.
- **Scripts** with a byte-order mark, CR LF, `clear` in a comment, or only a `clear`; one that was cut
  short, one replaced during its run, one of 24 days, and the program's own output.
- **Outputs** that reach the script or each other through links, a full disk, a pipe, two runs that
  save one file, a run that's stopped as it saves, and films of 3,000 pictures and just over.

### For the owner to decide
Each of these exits with 0 and gives no warning.
1. **A piped script can be overwritten.** `cat a.pen | lightpen --errors a.pen` replaces the script
   with the table. NOTES.md names this gap. With `< a.pen`, it's refused.
2. **`clear` just before `up` leaves a dot for the next visitor.** `wait 100`, `down`,
   `move 200 120 800`, `clear`, `up` leaves ink at (200, 120). That follows the ticket, as the stroke
   carries on until the tip lifts, 50 ms into `up`. With `up` first, the glass is blank.
3. **If lines end in a bare CR, the first comment hides the rest of the script.**
   `printf 'wait 100 # rest\rdown\rup\r' | lightpen` reports no strokes. Without the comment, it's refused.
4. **`--drawing a > a` loses the printed drawing and the summary.** That's settled for `--errors` and
   `--film`, and README.md names only those two.

The other limits in README.md, which the owner has settled, were as it describes them.

## 2027-01-07, at 00d5c40

**One small bug was found.** It changes only a script's last frame.

### The bug: a `cover`, an `uncover` or a jump at the end of a script is ignored
This shows when the script ends within a frame. The hand should rest as the script left it until that
frame is over (NOTES.md), just as if a `wait` followed. Adding `wait 1` to each script below adds no
frame, and gives the right answer. Each was run with `--explain 200`, and exited with 0.

| Script | The right answer | What the program did |
|-|-|-|
| `wait 100`, `down`, `move 166 120 1`, `cover` | `pressed, covered` and `lost`, with no mark, since the pen is covered from 201 ms, before the beam reaches it. | It said `pressed` and `tracked`, and drew a line from (160, 120) to (166, 120). |
| `wait 100`, `down`, `cover`, `wait 1`, `uncover` | `tracked`, and `Lost     0 times`, since the cover is off before the beam comes. | It said `lost`, and `Lost     1 time`. |
| `wait 101`, `down`, `move 20 20 0` | The pen is at (20, 20), and lost. | The table and the explanation had it at (160, 120), tracked and inking. |

### What was tried
The last review tried the shortcuts and the wipes, so this one tried what goes into them and comes out.
- **The hand and the reports.** On 3,000 random scripts (1.3 million frames), the table's pen and tip
  were compared with a second hand, written in Python. The summary was worked out again from the table,
  and so were the words of one explanation in each. They differed only by the bug above.
- **Reading scripts.** 8,000 scripts, most with stray bytes, gave the same output or the same message
  from the quick reader as from the plain one.
- **Slow films** of 1,000 frames of every kind, at any delay. The beam was on its line, and the ring
  followed the hand and lit just when the explanation had a pulse come on. The Braille matched the saved
  drawing, and looking changed neither the table nor what's printed.
- **Finding the pen.** After each of 80,000 jumps and swings, many to edges and corners, a resting pen
  was tracked again. It was calibrated in four to eight frames at every pixel within 9 of the target.
  In 60,000 jumps around the beam's pass, ink was at most 4 pixels off the path, and no jump of 11
  pixels or more left the stroke unbroken.
- **Long scripts.** Ten hours of 8 ms moves or jumps, of spinning, of flickering at the edge and of an
  uncalibrated pen each took under 1.5 s, even with the table sent to a pipe.
- **Command lines** with extreme times, odd names, folders, devices, and closed or appended streams.

### For the owner to decide
1. **A cover of a whole 20 ms can go unnoticed** if the pen is moving fast down the screen, so that the
   beam's passes are over 20 ms apart. `wait 100`, `move 160 123 212`, `down`, `move 160 129 20`,
   `move 160 141 20`, `move 160 159 20`, `cover`, `move 160 183 20`, `uncover`, `wait 5` reports no
   loss, and inks all 24 pixels that the covered pen crossed. NOTES.md allows that, but README.md's
   limit is "a cover of under a frame".
2. **`lightpen --errors a.pen <> a.pen` overwrites the script,** with no warning, as a pipe does in the
   last review. NOTES.md names only the pipe.
