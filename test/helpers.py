# Runs the built program for the other scripts, and reads its PNGs with another implementation of zlib
# and CRC-32.
import os
import struct
import subprocess
import zlib


def run(*options, script="", cores=4):
    """Returns what the program prints. It has to succeed."""
    return subprocess.run([os.environ["PROGRAM"], *options], input=script.encode(), check=True,
                          stdout=subprocess.PIPE, env={**os.environ, "STET_CORES": str(cores)}).stdout


def read(name):
    with open(name, "rb") as file:
        return file.read()


def chunks(png):
    """Yields the name and the contents of each chunk, having checked its CRC."""
    assert png[:8] == b"\x89PNG\r\n\x1a\n"
    at = 8
    while at < len(png):
        end = at + 8 + struct.unpack_from(">I", png, at)[0]
        assert png[end:end + 4] == struct.pack(">I", zlib.crc32(png[at + 4:end]))
        yield png[at + 4:at + 8], png[at + 8:end]
        at = end + 4


def ink_of(drawing):
    """Returns the pixels of a saved drawing that have ink. It has 3 by 3 for each of the artwork's."""
    parts = dict(chunks(drawing))
    assert list(parts) == [b"IHDR", b"PLTE", b"IDAT", b"IEND"]
    assert struct.unpack(">IIBBBBB", parts[b"IHDR"]) == (960, 720, 1, 3, 0, 0, 0)
    rows = zlib.decompress(parts[b"IDAT"])
    assert rows[::121] == bytes(720)
    return {(x, y) for y in range(720) for x in range(960)
            if rows[121 * y + 1 + x // 8] << x % 8 & 0x80}
