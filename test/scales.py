#!/usr/bin/env python3
"""Converts smoothed plans at real gutters, from a quarter of their size to eight times it, and
compares every answer with plain.py's. The plans are packed in every way that zlib and PNG offer."""
import math
import random
import sys
import zlib
from functools import lru_cache
from pathlib import Path

import compare
import plain
from pictures import write_lines

# Some are mixes of others, so an edge can look like a name of its own.
COLORS = ["ffffff", "000000", "808080", "ff0000", "0000ff", "800080", "4caf50", "fdd835", "ff8080"]
UNLISTED = "00ffff"
TEXTURES = [*plain.PATTERNS, "blank", "solid"]
STRATEGIES = [
    zlib.Z_DEFAULT_STRATEGY, zlib.Z_FILTERED, zlib.Z_HUFFMAN_ONLY, zlib.Z_RLE, zlib.Z_FIXED,
]


def drawn_rows(rng, width, height, gutter):
    """Upright, slanted and round shapes, many of them about as thick as the gutter or a patch."""
    def length():
        return rng.choice([1, gutter, 4 * gutter, 6 * gutter, 16 * gutter]) * rng.uniform(0.8, 1.2)

    rows = [bytearray(b"\xff" * 3 * width) for _ in range(height)]
    for color in rng.choices(COLORS, k=40) + [UNLISTED] * rng.randrange(2):
        color, shape = bytes.fromhex(color), rng.choice(["upright", "smoothed", "slanted", "round"])
        across, down = length(), math.ceil(length())
        left, top = rng.uniform(-across, width), rng.randrange(1 - down, height)
        slant = rng.uniform(-1, 1) if shape == "slanted" else 0
        for y in range(max(top, 0), min(top + down, height)):
            bulge = math.sqrt(1 - (2 * (y - top + 0.5) / down - 1) ** 2) if shape == "round" else 1
            middle = left + across / 2 + slant * (y - top)
            start, end = (min(max(middle + way * bulge * across / 2, 0), width) for way in [-1, 1])
            first, last = math.ceil(start), math.floor(end)
            rows[y][3 * first:3 * last] = color * (last - first)
            for x, covered in [(first - 1, first - start), (last, end - last)]:
                for at, level in enumerate(color if shape != "upright" and covered else [], 3 * x):
                    rows[y][at] = round(rows[y][at] + covered * (level - rows[y][at]))
    return [bytes(row) for row in rows]


def paeth(left, up, corner):
    return min(left, up, corner, key=lambda byte: abs(left + up - corner - byte))


@lru_cache(16)
def filtered(number, row, above):
    guess = [
        lambda left, up, corner: 0,
        lambda left, up, corner: left,
        lambda left, up, corner: up,
        lambda left, up, corner: (left + up) // 2,
        lambda left, up, corner: left if up == corner else paeth(left, up, corner),
    ][number]
    guesses = map(guess, bytes(3) + row, above, bytes(3) + above)
    return bytes([number, *((byte - guessed) & 255 for byte, guessed in zip(row, guesses))])


def check(seed, dpi, zoom, has_line=False, marks=0):
    rng = random.Random(f"{seed} {dpi} {zoom}")
    unusual = rng.randint(10, 400), rng.randint(100, 1200)
    gutter, min_patch = rng.choice([(200, 600), (200, 600), unusual])
    width = rng.randint(700, 900) * 2540 // min(dpi, 600) // (2 if zoom < 0.4 else 1)
    across = round(width * dpi / 2540 / zoom)
    down = rng.randint(across // 2, across)
    rows = drawn_rows(rng, across, down, gutter / width * across)

    filters = rng.choices(range(5), [20, 1, 1, 1, 1] if across > 1500 else None, k=down)
    lines = (
        filtered(number, row, above) if number else b"\0" + row
        for number, row, above in zip(filters, rows, [bytes(3 * across)] + rows)
    )
    packer = zlib.compressobj(
        level=rng.choice([0, 1, 6, 6, 9]),
        wbits=rng.choice([9, 15, 15]),
        memLevel=rng.randint(1, 9),
        strategy=STRATEGIES[seed % len(STRATEGIES)],
    )
    write_lines("plan.png", across, down, lines, packer)

    # The last color shares the first name.
    names = [f"name{n}" for n in range(len(COLORS) - 1)]
    pins = [rng.choice([texture, ""]) for texture in rng.sample(TEXTURES, len(names))]
    if has_line:
        pins[rng.randrange(1, len(names))] = "line"
    swatches = [(bytes.fromhex(color), n % len(names)) for n, color in enumerate(COLORS)]
    legend = [f"#{color.hex()},{names[n]},{pins[n]}\n" for color, n in swatches]
    Path("legend.csv").write_text("color,name,texture\n" + "".join(legend))
    listed = TEXTURES + ["line"] * has_line
    table = [rng.sample(listed, rng.randint(2, 8)) for _ in range(rng.randrange(6))]
    Path("table.csv").write_text("".join(",".join(row) + "\n" for row in table))

    plan = plain.Matched(plain.each_row(plain.color_runs, rows), swatches)
    line_width = rng.choice([150, rng.randint(50, 500)])
    compare.convert(plan, names, table, width, dpi, gutter, min_patch, line_width)
    for _ in range(marks):
        spot = rng.randrange(across), rng.randrange(down)
        compare.convert(plan, names, table, width, dpi, gutter, min_patch, line_width, spot)


# Give it a number to try other plans.
first_seed = int(sys.argv[1]) if sys.argv[1:] else 0
cases = [(dpi, zoom) for dpi in [150, 300, 600, 1200] for zoom in [0.25, 0.47, 1, 2.13, 8]]
if __name__ == "__main__":
    for seed, (dpi, zoom) in enumerate(cases * 2, first_seed):
        check(seed + seed // 5, dpi, zoom)
