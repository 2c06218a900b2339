────────────────────────────────────────────────────────────────────────────────















                                        ⠁














────────────────────────────────────────────────────────────────────────────────
Lag      304.5 dots learned, for a delay of 300
Frames   11 in 0.22 s: 4 calibrating, 6 on the cross, 1 searching
Error    0.00 pixels on average, and 0.00 at worst, at 0.08 s
Ink      1 stroke, and 1 frame pressed without ink
Lost     1 time
         at 0.20 s near (20, 20), and not tracked again

Frame    at 0.20 s: cross at (160, 120)
Pen      at (20, 20), pressed
   9
  10                       .
  11               . . . . . . . . .
  12           . . . . . . . . . . . . .
  13         . . . . . . . . . . . . . . .
  14       . . . . . . . . . . . . . . . . .
  15       . . . . . . . . . . . . . . . . .
  16     . . . . . . . . . . . . . . . . . . .
  17     . . . . . . . . . . . . . . . . . . .
  18     . . . . . . . . . . . . . . . . . . .
  19     . . . . . . . . . . . . . . . . . . .
  20   . . . . . . . . . . . . . . . . . . . . .
  21     . . . . . . . . . . . . . . . . . . .
  22     . . . . . . . . . . . . . . . . . . .
  23     . . . . . . . . . . . . . . . . . . .
  24     . . . . . . . . . . . . . . . . . . .
  25       . . . . . . . . . . . . . . . . .
  26       . . . . . . . . . . . . . . . . .
  27         . . . . . . . . . . . . . . .
  28           . . . . . . . . . . . . .
  29               . . . . . . . . .
  30                       .
  31
Result   lost
