"""Runs the built program, and compares what it saves with the answers of plain.py. The one thing
that's taken from the program is its choice of textures."""
import re
from pathlib import Path

import command
import plain
from pictures import Sheet


def mm(hundredths):
    return f"{hundredths // 100}.{hundredths % 100:02}"


def counted(pixels):
    return "1 pixel" if len(pixels) == 1 else f"{len(pixels):,} pixels"


def convert(plan, names, table, width, dpi, gutter=200, min_patch=600, line_width=150, spot=None):
    """`plan` is plan.png as plain.Matched reads it, and `table` is the rows of table.csv. With a
    `spot` to mark, the same plan and legend have to have been converted already."""
    lengths = ["--width", mm(width), "--gutter", mm(gutter), "--min-patch", mm(min_patch)]
    lengths += ["--line-width", mm(line_width)]
    options = [*lengths, "--dpi", str(dpi)]
    options += ["--mark", "{},{}".format(*spot)] if spot else []
    ran = command.run(*options)
    code = ran.returncode
    report = Path("out/report.txt").read_text().splitlines()
    key = zip(names, report[3:])
    textures = [re.fullmatch(rf"  {name} \((\w+)\)", line)[1] for name, line in key]
    assert len(set(textures)) == len(names), textures
    line = textures.index("line") if "line" in textures else None
    printed = plain.Printed(plan, width, dpi, gutter, min_patch, line, line_width)

    mark = spot and printed.mark(*spot)
    cut = [wall for wall in ["line", "solid"] if mark and printed.cuts(mark, textures, wall)]
    if spot and (not mark or cut):
        reason = {"line": "raised line", "solid": "solid"}[cut[0]] if cut else "off the sheet"
        assert code == 2 and reason in ran.stderr, options
        return code

    sheet, black = Sheet("out/map.png"), printed.map(textures)
    assert (sheet.width, sheet.height) == (printed.width, printed.height), options
    for y, dots in enumerate(printed.marked(black, mark) if mark else black):
        assert sheet.black_dots(y) == dots, (options, "row", y)

    def row(name, left, top, across, down, patch, needed, *_):
        return f"{names[name]},{left},{top},{across},{down},{mm(patch)},{mm(needed)}"

    openings = [f"Opening in {row(*place)}" for place in printed.openings()]
    small = [row(*place) for place in printed.too_small(textures, mark) + printed.lost(textures)]
    small += openings
    small += [row(*place) for place in printed.covered(textures, mark)] if mark else []
    assert Path("out/too-small.csv").read_text().splitlines()[1:] == small, (options, small)

    rough = f"Pixels that had only a rough match in the legend: {plan.unsure:,}."
    findings = ([rough] if plan.unsure else []) + [f"Regions too small to feel: {len(small):,}."]
    findings = (["  You are here (mark)"] if mark else []) + findings
    described = [f"{name} ({texture})" for name, texture in zip(names, textures)]
    warnings = [
        f"Conflict: {described[first]} touches {described[second]}."
        for first, second in printed.conflicts(textures, table)
    ]
    if warnings:
        warnings += [line for line in report if line.startswith("The search for textures was cut")]
    for x, y, color in plan.strays[:1]:
        first = f"#{color.hex()} at pixel {x},{y}"
        warnings.append(f"Not in the legend: {counted(plan.strays)}, starting with {first}.")
    misread = [] if line is None else plan.misread(line)
    for x, y in misread[:1]:
        found = f"{counted(misread)}, starting at pixel {x},{y}"
        warnings.append(f"Read as an edge, not as {names[line]}: {found}.")
    if openings:
        warnings.append(f"Narrow openings in {names[line]}: {len(openings):,}.")
    assert report[3 + len(names):] == findings + warnings, (options, findings + warnings)
    assert code == (1 if warnings else 0), options
    return code
