#!/usr/bin/env python3
"""Converts an A3 plan of a covered market at 1200 dpi, which is the load that the program is tuned
for. plain.py says whether the answers are right. The checksums only say whether they've changed,
which also covers the choice of textures and the key."""
import math
import shutil
import zlib
from pathlib import Path

import compare
import plain
from pictures import Sheet, write_lines

WIDTH, HEIGHT = 19843, 14031
PIXELS_PER_MM = WIDTH / 420

NAMES = {
    "Aisle": "ffffff", "Wall": "000000", "Street": "808080", "Fruit": "4caf50", "Meat": "e53935",
    "Fish": "1e88e5", "Bakery": "fdd835", "Flowers": "8e24aa", "Cafe": "fb8c00",
    "Toilets": "00acc1", "Stairs": "6d4c41", "Lottery": "f48fb1",
}


# A shape is its name, top and bottom, and a function that gives its two sides at a height, in mm.
def room(name, left, top, width, height, slant=0.0):
    def box(name, grown):
        def sides(y):
            return left + slant * (y - top) - grown, left + slant * (y - top) + width + grown
        return name, top - grown, top + height + grown, sides
    return [box("Wall", 0.5), box(name, -0.5)]


def round_room(name, center, middle, radius):
    def disc(name, radius):
        def sides(y):
            half = math.sqrt(radius * radius - (y - middle) * (y - middle))
            return center - half, center + half
        return name, middle - radius, middle + radius, sides
    return [disc("Wall", radius + 0.5), disc(name, radius - 0.5)]


def market():
    shapes = [("Street", 252, 297, lambda y: (max(420 - 35 * (y - 252), 0), 420))]
    shapes += room("Aisle", 10, 10, 400, 235)
    for row, top in enumerate([20, 42, 78, 100, 136, 158, 196]):
        left = 20.07
        for stall in range(10):
            width = 20 + (7 * row + 5 * stall) % 12
            shapes += room(list(NAMES)[3 + (row * row + 2 * stall) % 9], left, top, width, 22)
            left += width + (14 if stall == 4 else 0)
    shapes += round_room("Cafe", 360, 55, 30) + round_room("Toilets", 365, 130, 18)
    shapes += round_room("Lottery", 330, 180, 4) + round_room("Stairs", 200, 262, 14)
    return shapes + room("Stairs", 355, 165, 35, 45, 0.2) + room("Cafe", 335, 205, 20, 25, -0.7)


def drawn_row(shapes, y):
    row = bytearray(b"\xff" * 3 * WIDTH)
    for name, top, bottom, sides in shapes:
        if not top < y < bottom:
            continue
        color = bytes.fromhex(NAMES[name])
        left, right = (side * PIXELS_PER_MM for side in sides(y))
        first, end = math.ceil(left), math.floor(right)
        row[3 * first:3 * end] = color * (end - first)
        for x, covered in [(first - 1, first - left), (end, right - end)]:
            for at, level in enumerate(color if 0 <= x < WIDTH else [], 3 * x):
                row[at] = round(row[at] + covered * (level - row[at]))
    return row


def lines(runs):
    """A third of the rows have the filter Up, which is worked out on whole rows as numbers. It adds
    each row's colors to `runs`."""
    shapes, above = market(), b""
    high = int.from_bytes(b"\x80" * 3 * WIDTH, "big")
    for y in range(HEIGHT):
        row = drawn_row(shapes, (y + 0.5) / PIXELS_PER_MM)
        runs.append(runs[-1] if row == above else plain.color_runs(row))
        if y // 100 % 3 == 1:
            new, old = int.from_bytes(row, "big"), int.from_bytes(above, "big")
            change = ((new | high) - (old ^ (old & high))) ^ ((new ^ old ^ high) & high)
            yield b"\2" + change.to_bytes(3 * WIDTH, "big")
        else:
            yield b"\0" + row
        above = row


def checksums():
    saved = [Sheet("out/map.png").lines, Sheet("out/key.png").lines]
    saved += [Path("out/report.txt").read_bytes(), Path("out/too-small.csv").read_bytes()]
    return [f"{zlib.crc32(contents):08x}" for contents in saved]


def write_legend(wall):
    pins = {"Aisle": "blank", "Wall": wall}
    rows = [f"#{color},{name},{pins.get(name, '')}\n" for name, color in NAMES.items()]
    Path("legend.csv").write_text("color,name,texture\n" + "".join(rows))


shutil.copy(Path(__file__).parent / "../examples/station/confusable.csv", "table.csv")
table = [line.split(",") for line in Path("table.csv").read_text().splitlines()]
runs = []
write_lines("plan.png", WIDTH, HEIGHT, lines(runs))
plan = plain.Matched(runs, [(bytes.fromhex(color), n) for n, color in enumerate(NAMES.values())])
for wall, dpi, expected in [
    ("solid", 300, (1, ["6c2b844a", "90a5307f", "31feffc4", "134a242f"])),
    ("solid", 1200, (1, ["ba53a2ff", "3a1ed7fc", "7560b3af", "3a13b9dc"])),
    ("line", 1200, (1, ["c34cc053", "a633db93", "1efdcb3b", "610ed495"])),
]:
    write_legend(wall)
    found = compare.convert(plan, list(NAMES), table, 420_00, dpi), checksums()
    assert found == expected, (wall, dpi, found)
