────────────────────────────────────────────────────────────────────────────────















                                        ⠁














────────────────────────────────────────────────────────────────────────────────
Lag      304.5 dots learned, for a delay of 300
Frames   15 in 0.30 s: 4 calibrating, 11 on the cross, 0 searching
Error    0.00 pixels on average, and 0.00 at worst, at 0.08 s
Ink      1 stroke, and 0 frames pressed without ink
Lost     0 times
