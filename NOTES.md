# Notes

## Open questions
- SPEC.md gives no script language, screen or output formats. README.md has the ones that were chosen.
- Should the pen be able to see the artwork? Here ink lights the sensor, but too dimly to trip it, so
  the whole screen counts as a dark area, and the pen is only ever found by the cross or a flash.

## Rules that must always hold
1. The controller learns where the pen is only from when the sensor fires. It's told neither the
   hand's path nor the sensor's delay.
2. A lost pen never draws a line to wherever it's found again.
3. The tracking cross and the search flashes leave the artwork's bytes untouched.
4. Ink only flows while I press the pen down.
5. The ink lands under my pen, however late the sensor is.
6. Calculating light only near the pen gives just the timing that the whole screen would.
