#!/usr/bin/env python3
"""Checks the sheets that the built program saves, where its vector instructions really run."""
import random
from pathlib import Path

import command
from pictures import Sheet, write_plan

# Each color's texture, and its formula at 254 dpi, where a dot is a tenth of a millimeter.
TEXTURES = {
    "ffffff": ("vertical_fine", lambda x, y: x % 25 < 6),
    "000000": ("solid", lambda x, y: True),
    "808080": ("blank", lambda x, y: False),
    "ff0000": ("dots_fine", lambda x, y: (x % 25 - 4.5) ** 2 + (y % 25 - 4.5) ** 2 <= 25),
    "00ff00": ("grid_fine", lambda x, y: x % 30 < 6 or y % 30 < 6),
    "0000ff": ("rising_coarse", lambda x, y: (x + y) % 71 < 17),
    "ffff00": ("falling_fine", lambda x, y: (x - y) % 35 < 9),
    "ff00ff": ("horizontal_coarse", lambda x, y: y % 50 < 12),
    "00ffff": ("crosshatch", lambda x, y: (x + y) % 57 < 11 or (x - y) % 57 < 11),
}


def convert(*options):
    command.run(*options, exit_code=0)
    return Sheet("out/map.png")


def every_dot_matches_a_plain_version():
    rng = random.Random(1)
    rectangles = []
    for color in list(TEXTURES) * 3:
        left, top = rng.randrange(150), rng.randrange(200)
        rectangles.append((color, left, top, left + rng.randint(1, 51), top + rng.randint(1, 51)))
    write_plan("plan.png", 200, 250, rectangles)
    sheet = convert("--width", "50.1", "--dpi", "254", "--gutter", "0.4")
    assert (sheet.width, sheet.height) == (501, 627)

    plan = [["ffffff"] * 200 for _ in range(250)]
    for color, left, top, right, bottom in rectangles:
        for row in plan[top:bottom]:
            row[left:right] = [color] * (right - left)
    shown = [[plan[y * 200 // 501][x * 200 // 501] for x in range(501)] for y in range(627)]

    def is_black(x, y):
        near = {color for row in shown[max(y - 2, 0):y + 3] for color in row[max(x - 2, 0):x + 3]}
        return len(near) == 1 and TEXTURES[shown[y][x]][1](x, y)

    for y in range(627):
        assert sheet.row(y) == "".join("#" if is_black(x, y) else "." for x in range(501)), y


def spacing_is_the_same_at_every_scale():
    write_plan("plan.png", 1000, 10, [])
    for dpi in ["150", "300", "1200"]:
        spacings = set()
        for width in ["20", "190", "1387"]:
            sheet = convert("--width", width, "--dpi", dpi)
            row = sheet.row(0)
            starts = [x for x in range(1, sheet.width) if row[x - 1:x + 1] == ".#"]
            spacings |= {(b - a) / sheet.dots_per_mm for a, b in zip(starts, starts[1:])}
        assert len(spacings) == 1 and abs(spacings.pop() - 2.5) < 0.05, dpi


def smoothed_edges_print_as_sharp_ones():
    """The steps put an edge in every lane of a vector, and in every core's band of rows."""
    walls = [("000000", 0, y, 3 + y // 2, y + 1) for y in range(1500)]
    write_plan("plan.png", 800, 1500, walls)
    sharp = convert("--width", "80", "--dpi", "254")
    edges = [("808080", right, top, right + 1, bottom) for _, _, top, right, bottom in walls]
    write_plan("plan.png", 800, 1500, walls + edges)
    assert convert("--width", "80", "--dpi", "254").lines == sharp.lines
    assert "rough match in the legend: 1,500." in Path("out/report.txt").read_text()
    assert "808080" not in Path("out/too-small.csv").read_text()


def the_longest_plans_are_read_to_their_ends():
    for size, edge, wall, width in [
        ((65535, 10), (65533, 0, 65534, 10), (65534, 0, 65535, 10), "6553.5"),
        ((10, 65535), (0, 65533, 10, 65534), (0, 65534, 10, 65535), "1"),
    ]:
        write_plan("plan.png", *size, [("808080", *edge), ("000000", *wall)])
        convert("--width", width, "--dpi", "254")
        assert "rough match in the legend: 10." in Path("out/report.txt").read_text()
        left, top, right, bottom = wall
        listed = f"000000,{left},{top},{right - left},{bottom - top},"
        assert listed in Path("out/too-small.csv").read_text()


def an_a3_plan_at_600_dpi_fills_the_widest_sheet():
    write_plan("plan.png", 9921, 7016, [("000000", 9000, 7000, 9921, 7016)])
    sheet = convert("--width", "6553.5", "--dpi", "254")
    assert (sheet.width, sheet.height) == (65535, 46346)
    boundary = 59452
    stripes = ("#" * 6 + "." * 19) * 3000
    expected = stripes[:boundary - 10] + "." * 20 + "#" * (65535 - boundary - 10)
    assert sheet.row(sheet.height - 1) == expected


rows = [f"#{color},{color},{texture}\n" for color, (texture, _) in TEXTURES.items()]
Path("legend.csv").write_text("color,name,texture\n" + "".join(rows))
Path("table.csv").write_text("")
every_dot_matches_a_plain_version()
spacing_is_the_same_at_every_scale()
smoothed_edges_print_as_sharp_ones()
the_longest_plans_are_read_to_their_ends()
an_a3_plan_at_600_dpi_fills_the_widest_sheet()
