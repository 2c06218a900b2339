#!/usr/bin/env python3
# Plays the built program's films with another implementation of zlib and CRC-32, and compares their
# pictures with what the table of frames and the explanations say.
import csv
import math
import os
import re
import struct
import zlib

from helpers import chunks, read, run

WIDTH, HEIGHT = 3 * 352, 3 * 272
PROJECT = os.path.dirname(os.path.dirname(os.path.abspath(__file__)))
BOAT = os.path.join(PROJECT, "examples/boat.pen")

# README.md's key.
GLASS, INK, TARGET, FLASH, FLASHED_INK = "07120b", "7dff9c", "ff4cd6", "14245c", "7df5e6"
RING, LIT_RING, BEAM = "808898", "ffb020", "f0f0f0"


def play(name, count, ms):
    """Yields a function for each picture, which gives the color of a pixel of the tube."""
    parts = list(chunks(read(name)))
    assert [name for name, _ in parts] == ([b"IHDR", b"PLTE", b"acTL", b"fcTL", b"IDAT"]
                                           + [b"fcTL", b"fdAT"] * (count - 1) + [b"IEND"])
    assert struct.unpack(">IIBBBBB", parts[0][1]) == (WIDTH, HEIGHT, 8, 3, 0, 0, 0)
    assert struct.unpack(">II", parts[2][1]) == (count, 0)
    numbers = [part[:4] for name, part in parts if name in (b"fcTL", b"fdAT")]
    assert numbers == [struct.pack(">I", number) for number in range(2 * count - 1)]
    palette, canvas = parts[1][1], bytearray(WIDTH * HEIGHT)

    def color(x, y):
        at = 3 * (y + 16) * WIDTH + 3 * (x + 16)
        [index] = {canvas[at + row * WIDTH + column] for row in range(3) for column in range(3)}
        return palette[3 * index:3 * index + 3].hex()

    for (_, control), (name, data) in zip(parts[3::2], parts[4::2]):
        across, down, left, top, *rest = struct.unpack(">IIIIHHBB", control[4:])
        assert rest == [ms, 1000, 0, 0] and left + across <= WIDTH and top + down <= HEIGHT
        assert name == b"fdAT" or (across, down) == (WIDTH, HEIGHT)
        lines = zlib.decompress(data[4:] if name == b"fdAT" else data)
        assert len(lines) == (1 + across) * down and lines[::1 + across] == bytes(down)
        for y in range(down):
            at = (top + y) * WIDTH + left
            canvas[at:at + across] = lines[y * (1 + across) + 1:(y + 1) * (1 + across)]
        yield color


def is_on_tube(x, y):
    return -16 <= x < 336 and -16 <= y < 256


def check_close_up(color, row):
    lines = run(BOAT, "--explain", row["ms"]).decode().split("\nPen ")[1].splitlines()[1:-1]
    symbols = {int(line[:4]): line.ljust(50)[5:50:2] for line in lines}
    ring = LIT_RING if any(" to " in line for line in lines) else RING
    lit = [FLASH, FLASHED_INK] if row["showing"] == "flash" else [TARGET]
    pen_x, pen_y = float(row["pen_x"]), float(row["pen_y"])
    left, top = int((pen_x + 0.5) // 1) - 11, int((pen_y + 0.5) // 1) - 11
    for y in range(top, top + 23):
        for x, symbol in enumerate(symbols[y], left):
            is_rim = 9.5 ** 2 <= (x - pen_x) ** 2 + (y - pen_y) ** 2 <= 10.5 ** 2
            colors = [ring] if is_rim else {"#": lit, "o": [INK]}.get(symbol, [GLASS])
            assert not is_on_tube(x, y) or color(x, y) in colors, (row, x, y)


def check_boat():
    plain = run(BOAT, "--drawing", "plain.png", "--errors", "plain.csv")
    assert run(BOAT, "--drawing", "a.png", "--errors", "a.csv", "--film", "boat.png") == plain
    assert (read("a.png"), read("a.csv")) == (read("plain.png"), read("plain.csv"))
    assert len(read("boat.png")) < 5_000_000

    rows = list(csv.DictReader(read("a.csv").decode().splitlines()))
    for number, color in enumerate(play("boat.png", len(rows), 20)):
        if number % 10 == 0 or rows[number]["state"] != "tracked":
            check_close_up(color, rows[number])


def check_cores():
    script = "wait 100\nmove 160 60 900\ndown\narc 150 110 7200 200000\narc 170 130 3600 200000\n"
    results = set()
    for cores in [1, 2, 8]:
        printed = run("--explain", "300000", "--film", "f.png", "--from", "286000", "--to", "287999",
                      script=script, cores=cores)
        results.add((printed, read("f.png")))
    assert len(results) == 1 and len(list(play("f.png", 100, 20))) == 100


def check_wipes():
    """Each visitor leaves a dot in a place of their own. The wipes come at 1,400 and 2,720 ms."""
    places, wipes = [(60, 60), (260, 60), (60, 200)], [0, 1400, 2720, 4020]
    script = "wait 100\n" + "clear\n".join(
        f"move {x} {y} 600\ndown\nup\nmove 160 120 {500 + number}\n"
        for number, (x, y) in enumerate(places))

    def check(color, ms):
        for number, place in enumerate(places):
            if not wipes[number] <= ms < wipes[number + 1]:
                assert color(*place) != INK, (ms, place)
            elif ms >= wipes[number + 1] - 200:
                assert color(*place) == INK, (ms, place)

    for start in [0, 1380, 1400, 2700, 2720]:
        run("--film", "f.png", "--from", str(start), script=script)
        for number, color in enumerate(play("f.png", (wipes[-1] - start) // 20, 20)):
            check(color, start + 20 * number)

    run("--film", "f.png", "--slow", "--from", "2700", "--to", "2720", script=script)
    shows_dot = [color(260, 60) != color(300, 60) for color in play("f.png", 40, 50)]
    assert shows_dot == [True] * 20 + [False] * 20


def check_longest_slow_film():
    script, delay = "wait 100\ndown\narc 160 150 360 2800\nup\n", ["--delay", "20000"]
    printed = run(*delay, "--film", "slow.png", "--slow", "--from", "100", script=script)
    assert printed == read(os.path.join(PROJECT, "src/cases/circle.txt"))
    for ms, color in enumerate(play("slow.png", 3000, 50), 100):
        if ms % 20 == 0:
            explained = run(*delay, "--explain", str(ms), script=script).decode()
            lit = {int(rise) // 7168 for rise in re.findall(r"  (\d+) to \d+", explained)}
        assert ms % 20 >= 17 or color(-16, 16 * (ms % 20) - 1) == BEAM

        # The hand eases round its circle, and the ring is about 10 pixels to the right of it.
        along = min(max((ms - 199) / 2800, 0), 1)
        angle = 2 * math.pi * along * along * (3 - 2 * along)
        x, y = round(160 + 30 * math.sin(angle)), round(150 - 30 * math.cos(angle))
        rings = {color(x + step, y) for step in (9, 10, 11)} & {RING, LIT_RING}
        assert rings == {LIT_RING if ms % 20 in lit else RING}, ms


check_boat()
check_cores()
check_wipes()
check_longest_slow_film()
