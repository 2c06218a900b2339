────────────────────────────────────────────────────────────────────────────────












                                                                              ⣀⣠
                                                                        ⢀⡤⠴⠒⠚⠉⠁
                                                                         ⠈⠉⠓⠲⠤⢤⣀
                                                                          ⢀⣀⣠⠤⠖⠒
                                                                        ⠐⠋⠉













────────────────────────────────────────────────────────────────────────────────
Lag      304.5 dots learned, for a delay of 300
Frames   4,665 in 93.30 s: 4 calibrating, 4,661 on the cross, 0 searching
Error    0.01 pixels on average, and 0.53 at worst, at 46.84 s
Ink      2 strokes, and 4,519 frames pressed without ink
Lost     0 times
