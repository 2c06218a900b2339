────────────────────────────────────────────────────────────────────────────────







               ⠤⠤⠤⠤⠤⠤⠤⠤⠤⠤⠤⠤⠤⠤⠤⠤⠤⠤⠤⠤⠤⠤⠤⠤⠤⡤⠤⠤⠤⠤⠤⠤⠤⠤⠤⠤⠤⠤⠤⠤⠤⠤⠤⠤⠤⠤⠤⠤⠤⠤⠄
                                     ⠐⠒⠒⡗⠒⠒
                                        ⡇
                                        ⡇
                                        ⡇
                                        ⡇
                                        ⡇
                                        ⡇
                                        ⡇
                                        ⡇
                                        ⡇
                                        ⡇
                                        ⡇
                                        ⡇
                                        ⡇
                                        ⠇







────────────────────────────────────────────────────────────────────────────────
Lag      304.5 dots learned, for a delay of 300
Frames   6,720 in 134.40 s: 4 calibrating, 6,716 on the cross, 0 searching
Error    0.01 pixels on average, and 0.50 at worst, at 87.98 s
Ink      3 strokes, and 0 frames pressed without ink
Lost     0 times

Frame    at 87.56 s: cross at (160, 62)
Pen      at (160, 62), pressed
  51                     # # #
  52                     # # #
  53               . . . # # # . . .                31436 to 31442
  54           . . . . . # # # . . . . .            31884 to 31890
  55         . . . . . . # # # . . . . . .          32332 to 32338
  56       . . . . . . . # # # . . . . . . .        32780 to 32786
  57       . . . . . . . # # # . . . . . . .        33228 to 33234
  58     . . . . . . . . # # # . . . . . . . .      33676 to 33682
  59     . . . . . . . . # # # . . . . . . . .      34124 to 34130
  60 o o o o o o o o o o # # # o o o o o o o o o o  34572 to 34582
  61     . . . . . . . . # # # . . . . . . . .      35020 to 35026
  62 # # # # # # # # # # # # # # # # # # # # # # #  35460 to 35485, x = 160
  63     . . . . . . . . # # # . . . . . . . .      35916 to 35923
  64     . . . . . . . . # # # . . . . . . . .      36364 to 36371
  65     . . . . . . . . # # # . . . . . . . .      36812 to 36819
  66     . . . . . . . . # # # . . . . . . . .      37260 to 37267
  67       . . . . . . . # # # . . . . . . .        37708 to 37715
  68       . . . . . . . # # # . . . . . . .        38156 to 38162
  69         . . . . . . # # # . . . . . .          38604 to 38610
  70           . . . . . # # # . . . . .            39052 to 39058
  71               . . . # # # . . .                39500 to 39506
  72                     # # #
  73                     # # #
Result   tracked at (160, 62), dot at (160, 62)
