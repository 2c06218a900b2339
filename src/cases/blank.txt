────────────────────────────────────────────────────────────────────────────────






























────────────────────────────────────────────────────────────────────────────────
Lag      304.5 dots learned, for a delay of 300
Frames   36 in 0.72 s: 4 calibrating, 32 on the cross, 0 searching
Error    0.20 pixels on average, and 0.56 at worst, at 0.54 s
Ink      1 stroke, and 0 frames pressed without ink
Cleared  1 time
Lost     0 times
