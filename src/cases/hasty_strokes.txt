────────────────────────────────────────────────────────────────────────────────












               ⠤⠤⠤⠤⠤⠤⠤⠤⠤⠤⠤⠤⠤⠤⠤⠤⠤⠤⠤⠤⠤⠤⠤⠤⠤⠤⠤⠤⠤⠤⠤⠤⠤⠤⠤⠤⠤⠤⠤⠤⠤⠤⠤⠤⠤⠤⠤⠤⠤⠤




               ⠤                                              ⠠  ⠄












────────────────────────────────────────────────────────────────────────────────
Lag      304.5 dots learned, for a delay of 300
Frames   123 in 2.46 s: 4 calibrating, 110 on the cross, 9 searching
Error    0.18 pixels on average, and 0.63 at worst, at 0.82 s
Ink      4 strokes, and 9 frames pressed without ink
Lost     3 times
         at 1.00 s near (260, 100), and tracked again 0.04 s later at (260, 100)
         at 2.02 s near (95, 140), and tracked again 0.10 s later at (250, 140)
         at 2.14 s near (260, 140), and tracked again 0.04 s later at (260, 140)
