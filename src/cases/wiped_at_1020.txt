────────────────────────────────────────────────────────────────────────────────







                                        ⡄
                                        ⡇
                                        ⡇
                                        ⡇
                                        ⡇
                                        ⡇
                                        ⡇
                                        ⡇
                                        ⠁














────────────────────────────────────────────────────────────────────────────────
Lag      5004.5 dots learned, for a delay of 5000
Frames   86 in 1.72 s: 4 calibrating, 82 on the cross, 0 searching
Error    0.16 pixels on average, and 0.52 at worst, at 0.76 s
Ink      1 stroke, and 0 frames pressed without ink
Cleared  1 time
Lost     0 times

Frame    at 1.02 s: cross at (160, 120)
Pen      at (160, 119.625), pressed
 109                     # # #
 110                     # # #                      61673 to 61677
 111               . . . # # # . . .                62120 to 62126
 112           . . . . . # # # . . . . .            62568 to 62574
 113         . . . . . . # # # . . . . . .          63016 to 63022
 114       . . . . . . . # # # . . . . . . .        63464 to 63470
 115       . . . . . . . # # # . . . . . . .        63912 to 63918
 116     . . . . . . . . # # # . . . . . . . .      64360 to 64366
 117     . . . . . . . . # # # . . . . . . . .      64808 to 64814
 118     . . . . . . . . # # # . . . . . . . .      65256 to 65262
 119     . . . . . . . . # # # . . . . . . . .      65704 to 65710
 120 # # # # # # # # # # # # # # # # # # # # # # #  66144 to 66169, x = 160
 121     . . . . . . . . # # # . . . . . . . .      66600 to 66607
 122     . . . . . . . . # # # . . . . . . . .      67048 to 67055
 123     . . . . . . . . # # # . . . . . . . .      67496 to 67503
 124     . . . . . . . . # # # . . . . . . . .      67944 to 67951
 125       . . . . . . . # # # . . . . . . .        68392 to 68399
 126       . . . . . . . # # # . . . . . . .        68840 to 68846
 127         . . . . . . # # # . . . . . .          69288 to 69294
 128           . . . . . # # # . . . . .            69736 to 69742
 129               . . . # # # . . .                70185 to 70190
 130                     # # #
 131                     # # #
Result   tracked at (160, 119.5), line from (160, 120) to (160, 120)
