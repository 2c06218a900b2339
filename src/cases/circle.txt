────────────────────────────────────────────────────────────────────────────────















                                   ⣠⠴⠒⠉⠉⠉⠉⠓⠢⢄
                                 ⢀⠞⠁         ⠑⡄
                                ⢠⠏            ⠘⡆
                                ⢸              ⢹
                                ⢸              ⡼
                                 ⢧            ⢰⠃
                                  ⠳⢄⡀       ⣠⠜⠁
                                    ⠉⠒⠢⠤⠤⠔⠒⠋⠁







────────────────────────────────────────────────────────────────────────────────
Lag      20004.5 dots learned, for a delay of 20000
Frames   155 in 3.10 s: 4 calibrating, 151 on the cross, 0 searching
Error    0.24 pixels on average, and 0.53 at worst, at 1.32 s
Ink      1 stroke, and 0 frames pressed without ink
Lost     0 times
