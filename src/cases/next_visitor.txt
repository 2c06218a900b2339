────────────────────────────────────────────────────────────────────────────────
















                                                       ⢀⡤⠴⠒⠒⠒⠒⠲⠤⣄
                                                    ⢀⡔⠊⠁         ⠙⠢⡀
                                                   ⡰⠋              ⠈⢦
                                                  ⣰⠃                 ⢧
                                                  ⡇                  ⠸⡄
                                                  ⡇                   ⡇
                                                  ⢧                  ⢰⠃
                                                  ⠈⢆                ⢀⠇
                                                   ⠈⢣⡀             ⡠⠋
                                                     ⠉⠢⣄⡀      ⢀⣠⠴⠋
                                                        ⠈⠉⠒⠒⠒⠚⠉⠉



────────────────────────────────────────────────────────────────────────────────
Lag      304.5 dots learned, for a delay of 300
Frames   225 in 4.50 s: 4 calibrating, 221 on the cross, 0 searching
Error    0.22 pixels on average, and 0.56 at worst, at 1.68 s
Ink      2 strokes, and 0 frames pressed without ink
Cleared  1 time
Lost     0 times
