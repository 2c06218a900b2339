────────────────────────────────────────────────────────────────────────────────















                                        ⠁














────────────────────────────────────────────────────────────────────────────────
Lag      304.5 dots learned, for a delay of 300
Frames   11 in 0.22 s: 4 calibrating, 6 on the cross, 1 searching
Error    0.00 pixels on average, and 0.00 at worst, at 0.08 s
Ink      1 stroke, and 1 frame pressed without ink
Lost     1 time
         at 0.20 s near (166, 120), and not tracked again

Frame    at 0.20 s: cross at (160, 120)
Pen      at (166, 120), pressed, covered
 109         # # #
 110         # # #         .
 111         # # # . . . . . . . . .
 112         # # # . . . . . . . . . . .
 113         # # # . . . . . . . . . . . .
 114       . # # # . . . . . . . . . . . . .
 115       . # # # . . . . . . . . . . . . .
 116     . . # # # . . . . . . . . . . . . . .
 117     . . # # # . . . . . . . . . . . . . .
 118     . . # # # . . . . . . . . . . . . . .
 119     . . # # # . . . . . . . . . . . . . .
 120 # # # # # # # # # # # # # # # # # # # # # # #
 121     . . # # # . . . . . . . . . . . . . .
 122     . . # # # . . . . . . . . . . . . . .
 123     . . # # # . . . . . . . . . . . . . .
 124     . . # # # . . . . . . . . . . . . . .
 125       . # # # . . . . . . . . . . . . .
 126       . # # # . . . . . . . . . . . . .
 127         # # # . . . . . . . . . . . .
 128         # # # . . . . . . . . . . .
 129         # # # . . . . . . . . .
 130         # # #         .
 131         # # #
Result   lost
