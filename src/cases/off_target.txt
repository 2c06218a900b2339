────────────────────────────────────────────────────────────────────────────────















                                         ⠠














────────────────────────────────────────────────────────────────────────────────
Lag      304.5 dots learned, for a delay of 300
Frames   20 in 0.40 s: 6 calibrating, 14 on the cross, 0 searching
Error    0.00 pixels on average, and 0.00 at worst, at 0.12 s
Ink      1 stroke, and 0 frames pressed without ink
Lost     0 times

Frame    at 0.06 s: flash from (134, 92) to (198, 156)
Pen      at (166, 124), lifted
 113 # # # # # # # # # # # # # # # # # # # # # # #
 114 # # # # # # # # # # # # # # # # # # # # # # #  58771 to 58776
 115 # # # # # # # # # # # # # # # # # # # # # # #  59216 to 59229
 116 # # # # # # # # # # # # # # # # # # # # # # #  59662 to 59679
 117 # # # # # # # # # # # # # # # # # # # # # # #  60109 to 60128
 118 # # # # # # # # # # # # # # # # # # # # # # #  60556 to 60577
 119 # # # # # # # # # # # # # # # # # # # # # # #  61003 to 61026
 120 # # # # # # # # # # # # # # # # # # # # # # #  61451 to 61474
 121 # # # # # # # # # # # # # # # # # # # # # # #  61898 to 61923
 122 # # # # # # # # # # # # # # # # # # # # # # #  62346 to 62371
 123 # # # # # # # # # # # # # # # # # # # # # # #  62794 to 62820
 124 # # # # # # # # # # # # # # # # # # # # # # #  63242 to 63268
 125 # # # # # # # # # # # # # # # # # # # # # # #  63690 to 63716
 126 # # # # # # # # # # # # # # # # # # # # # # #  64138 to 64164
 127 # # # # # # # # # # # # # # # # # # # # # # #  64586 to 64611
 128 # # # # # # # # # # # # # # # # # # # # # # #  65035 to 65059
 129 # # # # # # # # # # # # # # # # # # # # # # #  65483 to 65506
 130 # # # # # # # # # # # # # # # # # # # # # # #  65932 to 65954
 131 # # # # # # # # # # # # # # # # # # # # # # #  66381 to 66401
 132 # # # # # # # # # # # # # # # # # # # # # # #  66830 to 66847
 133 # # # # # # # # # # # # # # # # # # # # # # #  67279 to 67293
 134 # # # # # # # # # # # # # # # # # # # # # # #  67731 to 67736
 135 # # # # # # # # # # # # # # # # # # # # # # #
Result   calibrating
