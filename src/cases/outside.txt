────────────────────────────────────────────────────────────────────────────────






























────────────────────────────────────────────────────────────────────────────────
Lag      304.5 dots learned, for a delay of 300
Frames   95 in 1.90 s: 4 calibrating, 91 on the cross, 0 searching
Error    0.20 pixels on average, and 0.45 at worst, at 0.30 s
Ink      0 strokes, and 34 frames pressed without ink
Lost     0 times
