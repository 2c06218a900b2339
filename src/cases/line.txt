────────────────────────────────────────────────────────────────────────────────








                                   ⡀
                                   ⡟⢦
                         ⠙⠲⢤⣀      ⡇ ⠳⣄
                            ⠈⠙⠒⠤⣀  ⡇  ⠈⢢⡀
                                 ⠉⠒⡧⣀   ⠑⢄
                                   ⡇ ⠙⠲⢤⣀⠈⠣⡀
                                   ⡇    ⠈⠙⠲⢼⣦
                                   ⡇        ⠈⠁
                                   ⠃













────────────────────────────────────────────────────────────────────────────────
Lag      304.5 dots learned, for a delay of 300
Frames   105 in 2.10 s: 4 calibrating, 101 on the cross, 0 searching
Error    0.22 pixels on average, and 0.53 at worst, at 1.14 s
Ink      1 stroke, and 0 frames pressed without ink
Lost     0 times

Frame    at 0.90 s: cross at (142, 102)
Pen      at (141.625, 100.75), pressed
  90                     # # #
  91                     # # #                      48443 to 48446
  92               . . . # # # . . .                48890 to 48896
  93           . . . . . # # # . . . . .            49338 to 49344
  94         . . . . . . # # # . . . . . .          49786 to 49792
  95 o     . . . . . . . # # # . . . . . . .        50234 to 50240
  96   o o . . . . . . . # # # . . . . . . .        50682 to 50688
  97     . o o . . . . . # # # . . . . . . . .      51130 to 51136
  98     . . . o o . . . # # # . . . . . . . .      51578 to 51584
  99     . . . . . o . . # # # . . . . . . . .      52026 to 52032
 100     . . . . . . . . # # # . . . . . . . .      52474 to 52480
 101   . . . . . . . . . # # # . . . . . . . . .    52922 to 52928
 102 # # # # # # # # # # # # # # # # # # # # # # #  53362 to 53387, x = 142
 103     . . . . . . . . # # # . . . . . . . .      53818 to 53825
 104     . . . . . . . . # # # . . . . . . . .      54266 to 54273
 105     . . . . . . . . # # # . . . . . . . .      54714 to 54721
 106       . . . . . . . # # # . . . . . . .        55162 to 55169
 107       . . . . . . . # # # . . . . . . .        55610 to 55617
 108         . . . . . . # # # . . . . . .          56058 to 56064
 109           . . . . . # # # . . . . .            56506 to 56512
 110               . . . # # # . . .                56954 to 56960
 111                     # # #
 112                     # # #
Result   tracked at (142, 100.5), line from (138, 99) to (142, 101)
