────────────────────────────────────────────────────────────────────────────────















                                        ⠉⠉⠉⠉⠉⠉⠉⠉














────────────────────────────────────────────────────────────────────────────────
Lag      304.5 dots learned, for a delay of 300
Frames   70 in 1.40 s: 4 calibrating, 42 on the cross, 24 searching
Error    0.06 pixels on average, and 0.38 at worst, at 0.28 s
Ink      1 stroke, and 0 frames pressed without ink
Lost     1 time
         at 0.60 s near (190, 120), and tracked again 0.48 s later at (185, 123)

Frame    at 0.88 s: dark
Pen      at (185, 123), lifted, covered
 112
 113                       .
 114               . . . . . . . . .
 115           . . . . . . . . . . . . .
 116         . . . . . . . . . . . . . . .
 117       . . . . . . . . . . . . . . . . .
 118       . . . . . . . . . . . . . . . . .
 119     . . . . . . . . . . . . . . . . . . .
 120 o o o o o o o o o o o o o o o o o . . . .
 121     . . . . . . . . . . . . . . . . . . .
 122     . . . . . . . . . . . . . . . . . . .
 123   . . . . . . . . . . . . . . . . . . . . .
 124     . . . . . . . . . . . . . . . . . . .
 125     . . . . . . . . . . . . . . . . . . .
 126     . . . . . . . . . . . . . . . . . . .
 127     . . . . . . . . . . . . . . . . . . .
 128       . . . . . . . . . . . . . . . . .
 129       . . . . . . . . . . . . . . . . .
 130         . . . . . . . . . . . . . . .
 131           . . . . . . . . . . . . .
 132               . . . . . . . . .
 133                       .
 134
Result   lost
