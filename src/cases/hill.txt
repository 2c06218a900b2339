────────────────────────────────────────────────────────────────────────────────








                                     ⢀⣀⣀⣀⣀⡀
                                 ⣠⠴⠚⠉⠁    ⠈⠉⠑⠲⢤⡀
                              ⣠⠔⠋              ⠈⠲⢄
                            ⡠⠞                    ⠑⢄⡀
                          ⣠⠞                        ⠙⢄
                        ⢀⡔⠁                          ⠈⠳⡀
                       ⣠⠞                              ⠙⣆
                      ⡼⠁                                ⠈⢢
                    ⢀⡼⠁                                   ⠳⡀
                   ⢀⠎                                      ⠙⡄
                  ⢠⠎                                   ⢀⣀⣀⣀⣀⠘⡄
                 ⢠⠏                                 ⣠⠔⠊⠁    ⠙⠚⣆
                ⢠⠋                                ⢀⡞⠁         ⠘⣕⡄
               ⢠⠋                                 ⡜            ⠘⣾⡀
               ⠇                                  ⡇             ⠘⠇
                                                  ⢧
                                                  ⠘⢆
                                                   ⠈⠳⢄⡀
                                                      ⠉⠉⠒⠒



────────────────────────────────────────────────────────────────────────────────
Lag      4.5 dots learned, for a delay of 0
Frames   185 in 3.70 s: 4 calibrating, 181 on the cross, 0 searching
Error    0.26 pixels on average, and 0.56 at worst, at 2.14 s
Ink      1 stroke, and 0 frames pressed without ink
Lost     0 times
