# Notes

## Open questions
None.

## Rules that must always hold
1. The controller learns where the pen is only from when the sensor fires. It's told neither the
   hand's path nor the sensor's delay.
2. A lost pen never draws a line to wherever it's found again.
3. The tracking cross and the search flashes leave the artwork's bytes untouched.
4. Ink only flows while I press the pen down.
5. The ink lands under my pen, however late the sensor is.
6. Calculating light only near the pen gives just the timing that the whole screen would.
7. The results are those of one frame after another, on any number of cores.
8. What's explained or filmed is what the cabinet really did in that frame, with its own pulses and no
   later ink, on any number of cores.
9. Looking changes nothing: the drawing, the table and the summary keep their bytes.
10. Ink that was cleared never comes back, and the next visitor's drawing is all there.
11. A script without `clear` gives the same bytes as it did before there was one, as quickly. That
    gives way only to rules 12 to 14, and to the commas in the summary's counts.
12. An output whose name ends in `.pen` is refused before the script is read.
13. Every command in my script is played as written, however its lines end and wherever it stops.
14. The summary counts only ink that reached the artwork, on any number of cores.

## Other rules
- The pen counts as lost as soon as one frame's cross fails to place it. A cover or a detour that
  falls wholly between two passes of the beam can't be noticed, and doesn't break the stroke.
- A flash only places the next cross. Ink starts again, with a dot, once the cross has the pen.
- The pen is tracked up to about 5 pixels outside the artwork, where it leaves no ink. Farther out,
  it counts as lost, since the tube's edge cuts off its view.
- The lag is learned once. The pen has to see the target, from within about 9 pixels, for four to
  eight frames, and draws nothing until then. The target follows a pen that sets off slowly, but a
  lag is only learned from a full view of it.
- The hand moves once a millisecond, in eighths of a pixel. The tip's switch changes halfway through
  `down` and `up`.
- The summary's errors cover frames on the cross, and compare with where the pen was as the beam
  passed it. It lists only the first ten losses.
- A pen that's never calibrated gives no drawing and no summary, but the table of frames and the
  film are saved, and the explanation is printed alone.
- An output may not be the script, even one that's given by `< FILE`, or another output. That's
  refused before anything is saved.
- `.pen` is looked for in an output's name as it's given, in lower case. So `a.PEN` is accepted, and so
  is a link to `a.pen` that has another name.
- `--from` and `--to` are compared as they're given, so `--from 15 --to 5` is refused, though both are
  in one frame. A slow film has all twenty milliseconds of its first and last frames.
- A script that takes no time has no frames, so a film of it is refused with 2.
- The film is saved after the table and the drawing. If it can't be, they stay, and nothing is printed.
- The frame that finishes calibration is still `calibrating`, so none of its pulses gives an `x`.
- A stroke that carries on over a wipe starts from the pixel where its last mark ended, so it inks that
  one pixel again.
- A wipe after the script's last frame blanks the drawing, but adds no frame, so no film shows it.
- Several `clear`s before one frame make one wipe, and each is counted.
- From 1,000, every count in the summary has commas. Times, places, the lag and the delay have none.
