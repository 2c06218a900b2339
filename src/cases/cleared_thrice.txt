────────────────────────────────────────────────────────────────────────────────







                                                       ⢤⣀
                                                        ⠈⠉⠒⢤⣀
                                                             ⠙⠲⢄⣀
                                                                ⠈⠙⠲⠤⣀
                                                                    ⠈⠙⠂


















────────────────────────────────────────────────────────────────────────────────
Lag      304.5 dots learned, for a delay of 300
Frames   85 in 1.70 s: 4 calibrating, 65 on the cross, 16 searching
Error    0.19 pixels on average, and 0.45 at worst, at 1.12 s
Ink      2 strokes, and 16 frames pressed without ink
Cleared  3 times
Lost     1 time
         at 0.70 s near (102, 119), and tracked again 0.32 s later at (220, 60)
