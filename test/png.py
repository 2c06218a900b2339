#!/usr/bin/env python3
# Reads the built program's picture with another implementation of zlib and CRC-32.
import os
import struct
import subprocess
import zlib

script = b"wait 100\nmove 10 20 900\ndown\nup\nmove 319 239 900\ndown\nup\n"
subprocess.run([os.environ["PROGRAM"], "--drawing", "dots.png"], input=script, check=True,
               stdout=subprocess.DEVNULL)

with open("dots.png", "rb") as file:
    rest = file.read()
assert rest[:8] == b"\x89PNG\r\n\x1a\n"
rest = rest[8:]

chunks = {}
while rest:
    end = 8 + struct.unpack(">I", rest[:4])[0]
    assert rest[end:end + 4] == struct.pack(">I", zlib.crc32(rest[4:end]))
    chunks[rest[4:8]] = rest[8:end]
    rest = rest[end + 4:]
assert list(chunks) == [b"IHDR", b"PLTE", b"IDAT", b"IEND"]
assert struct.unpack(">IIBBBBB", chunks[b"IHDR"]) == (960, 720, 1, 3, 0, 0, 0)

rows = zlib.decompress(chunks[b"IDAT"])
assert rows[::121] == bytes(720)
ink = {(x, y) for y in range(720) for x in range(960) if rows[121 * y + 1 + x // 8] << x % 8 & 0x80}
dots = [(10, 20), (319, 239)]
assert ink == {(3 * x + i, 3 * y + j) for x, y in dots for i in range(3) for j in range(3)}, ink
