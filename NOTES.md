# Notes

## Open questions
- SPEC.md gives no script language, screen or output formats. README.md has the ones that were chosen.
- Should the pen be able to see the artwork? Here ink lights the sensor, but too dimly to trip it, so
  the whole screen counts as a dark area, and the pen is only ever found by the cross or a flash.
- Should a violent jerk leave ink off the pen's path? Here one sighting can be about 5 pixels out, and
  is inked, which bends rule 5. Holding each mark until the next frame confirms it would catch some
  of those, but would shorten every stroke that ends in a loss.
- Is a pen "lost" if the cabinet can't tell? Here a cover of under a frame, or a jump that lands within
  about 10 pixels of the cross, may be joined by a line. Timing alone can't show either.
- Should a pen that rests just outside the artwork make the screen flicker? Here a small flash finds
  it and the cross refuses it, 25 times a second, for as long as it stays. It could count as put down.
- May an output go where the summary goes? Here `--errors /dev/stdout` is followed by the drawing and
  the summary, and `--errors a > a` loses those two. Both could be refused.

## Rules that must always hold
1. The controller learns where the pen is only from when the sensor fires. It's told neither the
   hand's path nor the sensor's delay.
2. A lost pen never draws a line to wherever it's found again.
3. The tracking cross and the search flashes leave the artwork's bytes untouched.
4. Ink only flows while I press the pen down.
5. The ink lands under my pen, however late the sensor is.
6. Calculating light only near the pen gives just the timing that the whole screen would.
7. The results are those of one frame after another, on any number of cores.

## Other rules
- The pen counts as lost as soon as one frame's cross fails to place it. A cover or a detour that
  falls wholly between two passes of the beam can't be noticed, and doesn't break the stroke.
- A flash only places the next cross. Ink starts again, with a dot, once the cross has the pen.
- The pen is tracked up to about 5 pixels outside the artwork, where it leaves no ink. Farther out,
  it counts as lost, since the tube's edge cuts off its view.
- The lag is learned once. The pen has to see the target, from within about 9 pixels, for four to
  eight frames, and draws nothing until then. The target follows a pen that sets off slowly, but a
  lag is only learned from a full view of it.
- The hand moves once a millisecond, in eighths of a pixel. The tip's switch changes halfway through
  `down` and `up`. A script that ends within a frame rests until that frame is over.
- The summary's errors cover frames on the cross, and compare with where the pen was as the beam
  passed it. It lists only the first ten losses.
- A pen that's never calibrated gives no drawing and no summary, but the table of frames is saved.
- An output may not be the script, even one that's given by `< FILE`, or the other output. That's
  refused before anything is saved. A script that comes through a pipe can't be traced to its file.
