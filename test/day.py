#!/usr/bin/env python3
# Plays ten-hour days at the exhibit, and checks every byte that the program writes. The digests of the
# drawings and the tables came from the program as it was before it was tuned.
# `test/day.py SEED [wide]` prints a day, for timing.
# Days with `clear` have no digests, and their drawings are compared with their tables.
import hashlib
import math
import os
import random
import sys

from helpers import ink_of, read, run


def day(seed, has_wide_arcs):
    """Returns a script of about 60,000 lines. Wide arcs often swing off the screen."""
    rng = random.Random(seed)
    lines, elapsed, x, y = ["wait 200"], 200, 160, 120

    def between(low, high):
        return low + int(rng.random() * (high - low + 1))

    def place():
        return between(0, 319), between(0, 239)

    def add(command, shortest, longest):
        nonlocal elapsed
        ms = between(shortest, longest)
        lines.append(f"{command} {ms}")
        elapsed += ms

    while elapsed < 36_000_000:
        x, y = place()
        add(f"move {x} {y}", 300, 900)
        lines.append("down")
        for _ in range(between(1, 5)):
            shape = between(0, 2)
            if shape == 2:
                cx, cy = place() if has_wide_arcs else (x + between(-40, 40), y + between(-40, 40))
                degrees = between(-360, 360)
                sin, cos = math.sin(math.radians(degrees)), math.cos(math.radians(degrees))
                x, y = (int(cx + (x - cx) * cos - (y - cy) * sin + 0.49),
                        int(cy + (x - cx) * sin + (y - cy) * cos + 0.49))
                add(f"arc {cx} {cy} {degrees}", 200, 1500)
            else:
                x, y = place()
                add(("move" if shape == 0 else "curve %d %d" % place()) + f" {x} {y}", 200, 1500)

        mishap = between(0, 32)
        if mishap == 0:
            add("move %d %d" % place(), 0, 40)
        lines.append("up")
        elapsed += 200
        if mishap == 1:
            lines.append("cover")
            add("wait", 1000, 5000)
            lines.append("uncover")
        if mishap == 2:
            add("move 400 300", 500, 500)
            add("wait", 2000, 8000)

    return "\n".join(lines) + "\n"


def take(name):
    contents = read(name)
    os.remove(name)
    return contents


def check_explanation(printed, row):
    """Compares it with the frame's row in the table."""
    ms, showing, state, pen_x, pen_y, seen_x, seen_y, _, pressed, ink = row.split(",")
    frame, pen, *_, result = printed.decode().split("\n\n")[-1].splitlines()
    assert frame.startswith(f"Frame    at {int(ms) / 1000:.2f} s: {showing}"), (frame, row)
    grip = "pressed" if pressed == "1" else "lifted"
    assert pen.startswith(f"Pen      at ({pen_x}, {pen_y}), {grip}"), (pen, row)
    start = f"Result   {state}" + (f" at ({seen_x}, {seen_y})" if seen_x else "")
    assert result.startswith(f"{start}, {ink} ") if ink else result == start, (result, row)


def check(script, delay, expected):
    with open("day.pen", "w") as file:
        file.write(script)

    def play(*options):
        return run("day.pen", "--delay", delay, *options, cores=os.cpu_count())

    printed = play()
    assert play("--drawing", "day.png", "--errors", "day.csv") == printed
    outputs = [printed, take("day.png"), take("day.csv")]
    digests = [hashlib.sha256(output).hexdigest()[:16] for output in outputs]
    assert digests == expected, digests

    # Explaining the last frame and filming the last minute change none of that.
    rows = outputs[2].decode().splitlines()[1:]
    looked = play("--drawing", "day.png", "--errors", "day.csv",
                  "--explain", str(20 * len(rows) - 1),
                  "--film", "film.png", "--from", str(20 * (len(rows) - 3000)))
    assert [looked[:len(printed)], take("day.png"), take("day.csv")] == outputs
    assert b"acTL" + (3000).to_bytes(4, "big") in take("film.png")
    check_explanation(looked, rows[-1])
    for row in random.Random(0).sample(rows, 4):
        check_explanation(play("--explain", row.split(",")[0]), row)


def marks_of(rows):
    """Yields the pixels that may be inked at each step of a mark, in all but the first row."""
    def seen(row):
        return [math.floor(float(number) + 0.5) for number in row.split(",")[5:7]]

    for before, row in zip(rows, rows[1:]):
        if row.endswith(("dot", "line")):
            (x, y), (to_x, to_y) = seen(before if row.endswith("line") else row), seen(row)
            steps = max(abs(to_x - x), abs(to_y - y), 1)
            for step in range(steps + 1):
                at = x + (to_x - x) * step / steps, y + (to_y - y) * step / steps
                yield {tuple(math.floor(each + half) for each in at) for half in (0.499, 0.501)}


def check_cleared(script, lines_per_clear):
    """Checks that the drawing has just the marks that the table lists since the last wipe."""
    lines = script.splitlines()
    ends = range(len(lines), 0, -lines_per_clear)
    parts = [lines[max(end - lines_per_clear, 0):end] for end in reversed(ends)]
    with open("day.pen", "w") as file:
        file.write("\nclear\n".join("\n".join(part) for part in parts))
    results = set()
    for cores in [1, 4]:
        printed = run("day.pen", "--drawing", "day.png", "--errors", "day.csv", cores=cores)
        results.add((printed, take("day.png"), take("day.csv")))
    [(printed, png, table)] = results
    assert f"\nCleared  {len(parts) - 1:,} times\n" in printed.decode()

    ms = sum(int(line.split()[-1]) if " " in line else 100 * (line in ("down", "up"))
             for line in lines[:-lines_per_clear])
    rows = table.decode().splitlines()[1:]
    marks = list(marks_of(rows[math.ceil(ms / 20) - 1:]))
    ink = {(x // 3, y // 3) for x, y in ink_of(png) if x % 3 == y % 3 == 0}
    assert ink and ink <= set().union(*marks)
    for pixels in marks:
        assert pixels & ink or any(not (0 <= x < 320 and 0 <= y < 240) for x, y in pixels), pixels


if len(sys.argv) > 1:
    print(day(int(sys.argv[1]), sys.argv[2:] == ["wide"]), end="")
else:
    check(day(1, False), "300", ["696542814ab09459", "d10cc3c588a6b073", "30435ee73b84fde8"])
    check(day(2, True), "19999", ["3941dd60dbc7b146", "6bce66d812975525", "a8b9647e5acc8bfa"])
    for lines_per_clear in [7, 1000, 20_000]:
        check_cleared(day(1, False), lines_per_clear)
