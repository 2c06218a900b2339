────────────────────────────────────────────────────────────────────────────────






























────────────────────────────────────────────────────────────────────────────────
Lag      5004.5 dots learned, for a delay of 5000
Frames   45 in 0.90 s: 4 calibrating, 31 on the cross, 10 searching
Error    0.24 pixels on average, and 0.63 at worst, at 0.38 s
Ink      0 strokes, and 0 frames pressed without ink
Lost     1 time
         at 0.70 s near (2, -9), and not tracked again

Frame    at 0.72 s: flash from (-10, -20) to (70, 60)
Pen      at (2, -9), lifted
 -20
 -19                       .
 -18               . . . . . . . . .
 -17           . . . . . . . . . . . . .
 -16 # # # # # # # # # # # # # # # # # # # # # # #  5061 to 5080
 -15 # # # # # # # # # # # # # # # # # # # # # # #  5508 to 5529
 -14 # # # # # # # # # # # # # # # # # # # # # # #  5955 to 5978
 -13 # # # # # # # # # # # # # # # # # # # # # # #  6403 to 6426
 -12 # # # # # # # # # # # # # # # # # # # # # # #  6850 to 6875
 -11 # # # # # # # # # # # # # # # # # # # # # # #  7298 to 7323
 -10 # # # # # # # # # # # # # # # # # # # # # # #  7746 to 7772, x = 2.5
  -9 # # # # # # # # # # # # # # # # # # # # # # #  8194 to 8220
  -8 # # # # # # # # # # # # # # # # # # # # # # #  8642 to 8668
  -7 # # # # # # # # # # # # # # # # # # # # # # #  9090 to 9116
  -6 # # # # # # # # # # # # # # # # # # # # # # #  9538 to 9563
  -5 # # # # # # # # # # # # # # # # # # # # # # #  9987 to 10011
  -4 # # # # # # # # # # # # # # # # # # # # # # #  10435 to 10458
  -3 # # # # # # # # # # # # # # # # # # # # # # #  10884 to 10906
  -2 # # # # # # # # # # # # # # # # # # # # # # #  11333 to 11353
  -1 # # # # # # # # # # # # # # # # # # # # # # #  11782 to 11799
   0 # # # # # # # # # # # # # # # # # # # # # # #  12231 to 12245
   1 # # # # # # # # # # # # # # # # # # # # # # #  12683 to 12688
   2 # # # # # # # # # # # # # # # # # # # # # # #
Result   found at (2.5, -7.5)
