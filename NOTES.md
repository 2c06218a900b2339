# Notes

## Open questions
None.

## Rules that must always hold
- The controller learns where the pen is only from when the sensor fires. It's told neither the
  hand's path nor the sensor's delay.
- A lost pen never draws a line to wherever it's found again.
- Ink only flows while I press the pen down. The tracking cross and the search flashes leave the
  artwork's bytes untouched.
- The ink lands under my pen, however late the sensor is.
- Ink that was cleared never comes back, and the next visitor's drawing is all there.
- Every result is that of one frame after another, with just the timing that the whole screen's light
  would give, on any number of cores.
- What's explained or filmed is what the cabinet really did in that frame, with its own pulses and no
  later ink. Looking changes nothing: the drawing, the table and the summary keep their bytes.
- An output may not be the script, even one that's given by `< FILE`, or another output. That's refused
  before anything is saved. A name that ends in `.pen`, as it's given and in lower case, is refused
  before the script is read. So `a.PEN` is accepted, and so is a link to `a.pen` that has another name.
- Every command in my script is played as written, however its lines end and wherever it stops.
- The summary counts only ink that reached the artwork.

## Other rules
- The pen counts as lost as soon as one frame's cross fails to place it. A detour that falls wholly
  between two passes of the beam can't be noticed, and doesn't break the stroke.
- A flash only places the next cross. Ink starts again, with a dot, once the cross has the pen.
- The pen is tracked up to about 5 pixels outside the artwork, where it leaves no ink. Farther out,
  it counts as lost, since the tube's edge cuts off its view.
- The lag is learned once. The pen has to see the target, from within about 9 pixels, for four to
  eight frames, and draws nothing until then. The target follows a pen that sets off slowly, but a
  lag is only learned from a full view of it.
- The hand moves once a millisecond, in eighths of a pixel. The tip's switch changes halfway through
  `down` and `up`.
- A pen that's never calibrated gives no drawing and no summary, but its table of frames is saved.
- `--from` and `--to` are compared as they're given, so `--from 15 --to 5` is refused, though both are
  in one frame. A slow film has all twenty milliseconds of its first and last frames.
- A script that takes no time has no frames, so a film of it is refused with 2.
- The film is saved after the table and the drawing. If it can't be, they stay, and nothing is printed.
- The frame that finishes calibration is still `calibrating`, so none of its pulses gives an `x`.
- A stroke that carries on over a wipe starts from the pixel where its last mark ended, so it inks that
  one pixel again.
- A wipe after the script's last frame adds no frame, so no film shows it.
- Several `clear`s before one frame make one wipe.
- From 1,000, every count in the summary has commas. Times, places, the lag and the delay have none.
