#!/usr/bin/env python3
"""Converts plans in which one name is a line, as scales.py does, and then the largest plan."""
import zlib
from pathlib import Path

import command
import scales
from pictures import Sheet, write_lines


def every_answer_matches_the_plain_version():
    # plain.py can take minutes over the openings in plans that have finer pixels than these.
    coarse = [(dpi, zoom) for dpi, zoom in scales.cases if dpi <= 1200 * zoom]
    for seed, (dpi, zoom) in enumerate(coarse * 2, scales.first_seed + 100):
        scales.check(seed, dpi, zoom, has_line=True)


def a_door_is_found_in_the_last_corner_of_the_largest_plan():
    """A wall runs down the right edge, and stops short of one along the bottom. A pixel is a dot,
    and a tenth of a millimeter."""
    side, white, black = 65535, b"\xff" * 3, bytes(3)
    same = b"\2" + bytes(3 * side)
    lines = [b"\0" + white * (side - 1) + black] + [same] * (side - 22)
    lines += [b"\0" + white * side] + [same] * 19 + [b"\0" + black * side]
    write_lines("plan.png", side, side, lines, zlib.compressobj(1))
    Path("legend.csv").write_text("color,name,texture\nwhite,Aisle,blank\nblack,Wall,line\n")
    Path("table.csv").write_text("")

    command.run("--width", "6553.5", "--dpi", "254", exit_code=1)
    listed = Path("out/too-small.csv").read_text().splitlines()[1:]
    assert listed == ["Opening in Wall,65534,65514,1,20,0.60,3.00"], listed

    sheet = Sheet("out/map.png")
    for y, black_dots in [(0, 8), (65520, 8), (65521, 0), (65526, 0), (65527, side), (65534, side)]:
        assert sheet.row(y) == "." * (side - black_dots) + "#" * black_dots, y


every_answer_matches_the_plain_version()
a_door_is_found_in_the_last_corner_of_the_largest_plan()
