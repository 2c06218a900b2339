────────────────────────────────────────────────────────────────────────────────















                                                  ⠁














────────────────────────────────────────────────────────────────────────────────
Lag      304.5 dots learned, for a delay of 300
Frames   55 in 1.10 s: 4 calibrating, 51 on the cross, 0 searching
Error    0.16 pixels on average, and 0.38 at worst, at 0.24 s
Ink      1 stroke, and 0 frames pressed without ink
Cleared  1 time
Lost     0 times
