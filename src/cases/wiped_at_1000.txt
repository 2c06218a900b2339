────────────────────────────────────────────────────────────────────────────────







                                        ⡄
                                        ⡇
                                        ⡇
                                        ⡇
                                        ⡇
                                        ⡇
                                        ⡇
                                        ⡇
                                        ⠁














────────────────────────────────────────────────────────────────────────────────
Lag      304.5 dots learned, for a delay of 300
Frames   85 in 1.70 s: 4 calibrating, 81 on the cross, 0 searching
Error    0.17 pixels on average, and 0.52 at worst, at 0.76 s
Ink      1 stroke, and 0 frames pressed without ink
Cleared  1 time
Lost     0 times

Frame    at 1.00 s: cross at (162, 119)
Pen      at (160, 120), pressed
 109                         # # #
 110                       . # # #
 111               . . . . . # # # .                57422 to 57428
 112           . . . . . . . # # # . . .            57870 to 57876
 113         . . . . . . . . # # # . . . .          58318 to 58324
 114       . . . . . . . . . # # # . . . . .        58766 to 58772
 115       . . . . . . . . . # # # . . . . .        59214 to 59220
 116     . . . . . . . . . . # # # . . . . . .      59662 to 59668
 117     . . . . . . . . . . # # # . . . . . .      60110 to 60116
 118     . . . . . . . . . . # # # . . . . . .      60558 to 60564
 119 # # # # # # # # # # # # # # # # # # # # # # #  60996 to 61021, x = 160
 120   . . . . . . . . . . . # # # . . . . . . .    61454 to 61461
 121     . . . . . . . . . . # # # . . . . . .      61902 to 61909
 122     . . . . . . . . . . # # # . . . . . .      62350 to 62357
 123     . . . . . . . . . . # # # . . . . . .      62798 to 62805
 124     . . . . . . . . . . # # # . . . . . .      63246 to 63253
 125       . . . . . . . . . # # # . . . . .        63694 to 63700
 126       . . . . . . . . . # # # . . . . .        64142 to 64148
 127         . . . . . . . . # # # . . . .          64590 to 64596
 128           . . . . . . . # # # . . .            65038 to 65044
 129               . . . . . # # # .                65486 to 65492
 130                       . # # #
 131                         # # #
Result   tracked at (160, 120), line from (160, 120) to (160, 120)
