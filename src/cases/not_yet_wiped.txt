────────────────────────────────────────────────────────────────────────────────







                                        ⡄
                                        ⡇
                                        ⡇
                                        ⡇
                                        ⡇
                                        ⡇
                                        ⡇
                                        ⡇
                                        ⠁














────────────────────────────────────────────────────────────────────────────────
Lag      304.5 dots learned, for a delay of 300
Frames   86 in 1.72 s: 4 calibrating, 82 on the cross, 0 searching
Error    0.16 pixels on average, and 0.52 at worst, at 0.76 s
Ink      1 stroke, and 0 frames pressed without ink
Cleared  1 time
Lost     0 times

Frame    at 1.00 s: cross at (162, 119)
Pen      at (160, 120), pressed
 109                         # # #
 110                       . # # #
 111               . . . . . # # # .                57422 to 57428
 112           . . . . . . . # # # . . .            57870 to 57876
 113         . . . . . . . . # # # . . . .          58318 to 58324
 114       . . . . . . . . . # # # . . . . .        58766 to 58772
 115       . . . . . . . . . # # # . . . . .        59214 to 59220
 116     . . . . . . . . . . # # # . . . . . .      59662 to 59668
 117     . . . . . . . . . . # # # . . . . . .      60110 to 60116
 118     . . . . . . . . . . # # # . . . . . .      60558 to 60564
 119 # # # # # # # # # # # # # # # # # # # # # # #  60996 to 61021, x = 160
 120   . . . . . . . . . . o # # # . . . . . . .    61454 to 61461
 121     . . . . . . . . o . # # # . . . . . .      61902 to 61909
 122     . . . . . . . o . . # # # . . . . . .      62350 to 62357
 123     . . . . . o o . . . # # # . . . . . .      62798 to 62805
 124     . . . . o . . . . . # # # . . . . . .      63246 to 63253
 125       . . o . . . . . . # # # . . . . .        63694 to 63701
 126       o o . . . . . . . # # # . . . . .        64142 to 64149
 127     o   . . . . . . . . # # # . . . .          64590 to 64596
 128   o       . . . . . . . # # # . . .            65038 to 65044
 129 o             . . . . . # # # .                65486 to 65492
 130                       . # # #
 131                         # # #
Result   tracked at (160, 120), line from (160, 120) to (160, 120)
