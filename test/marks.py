#!/usr/bin/env python3
"""Marks plans like those of scales.py, and then the largest sheet."""
import zlib
from pathlib import Path

import command
import plain
import scales
from pictures import Sheet, write_lines


def every_answer_matches_the_plain_version():
    # As in lines.py, plain.py is too slow for a line in the finest pixels.
    for seed, (dpi, zoom) in enumerate(scales.cases, scales.first_seed + 200):
        scales.check(seed, dpi, zoom, has_line=seed % 2 == 1 and dpi <= 1200 * zoom, marks=3)


def a_stall_is_covered_in_the_last_corner_of_the_largest_plan():
    """A pixel is a dot, and a tenth of a millimeter."""
    side, white, green = 65535, b"\xff" * 3, b"\0\xff\0"
    same = b"\2" + bytes(3 * side)
    lines = [b"\0" + white * side] + [same] * (side - 101)
    lines += [b"\0" + white * (side - 100) + green * 100] + [same] * 99
    write_lines("plan.png", side, side, lines, zlib.compressobj(1))
    Path("legend.csv").write_text("color,name,texture\nwhite,Aisle,blank\nlime,Stall,dots_fine\n")
    Path("table.csv").write_text("")

    command.run("--width", "6553.5", "--dpi", "254", "--mark", "65505,65505", exit_code=0)
    listed = Path("out/too-small.csv").read_text().splitlines()[1:]
    assert listed == ["Stall,65435,65435,100,100,0.00,6.00"], listed

    sheet = Sheet("out/map.png")
    for y, dots in enumerate([0] * 20 + plain.disc_rows(60), side - 80):
        assert sheet.black_dots(y) >> (side - 80) == dots << 20, y


every_answer_matches_the_plain_version()
a_stall_is_covered_in_the_last_corner_of_the_largest_plan()
