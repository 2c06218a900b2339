────────────────────────────────────────────────────────────────────────────────






























────────────────────────────────────────────────────────────────────────────────
Lag      304.5 dots learned, for a delay of 300
Frames   3,038 in 60.76 s: 4 calibrating, 1,012 on the cross, 2,022 searching
Error    0.00 pixels on average, and 0.00 at worst, at 0.08 s
Ink      0 strokes, and 0 frames pressed without ink
Lost     1,011 times
         at 0.10 s near (160, 120), and tracked again 0.04 s later at (160, 120)
         at 0.16 s near (160, 120), and tracked again 0.04 s later at (160, 120)
         at 0.22 s near (160, 120), and tracked again 0.04 s later at (160, 120)
         at 0.28 s near (160, 120), and tracked again 0.04 s later at (160, 120)
         at 0.34 s near (160, 120), and tracked again 0.04 s later at (160, 120)
         at 0.40 s near (160, 120), and tracked again 0.04 s later at (160, 120)
         at 0.46 s near (160, 120), and tracked again 0.04 s later at (160, 120)
         at 0.52 s near (160, 120), and tracked again 0.04 s later at (160, 120)
         at 0.58 s near (160, 120), and tracked again 0.04 s later at (160, 120)
         at 0.64 s near (160, 120), and tracked again 0.04 s later at (160, 120)
         and 1,001 more
