#!/usr/bin/env python3
# Reads the built program's picture with another implementation of zlib and CRC-32.
from helpers import ink_of, read, run

run("--drawing", "dots.png", script="wait 100\nmove 10 20 900\ndown\nup\nmove 319 239 900\ndown\nup\n")
ink = ink_of(read("dots.png"))
dots = [(10, 20), (319, 239)]
assert ink == {(3 * x + i, 3 * y + j) for x, y in dots for i in range(3) for j in range(3)}, ink
