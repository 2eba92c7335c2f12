"""The rules of README.md and NOTES.md, with none of the program's code, and quick enough for a real
plan. A picture has a layer for each name. A layer has a number for each row, whose bit x is
pixel x."""
import math
import re
from bisect import bisect_left
from fractions import Fraction
from functools import cache, reduce
from itertools import combinations
from operator import or_

# The spacing and the stroke of each pattern, in hundredths of a millimeter.
PATTERNS = {
    "dots_fine": (250, 100), "dots_coarse": (500, 250), "dots_sparse": (500, 120),
    "grid_fine": (300, 60), "grid_coarse": (500, 100), "crosshatch": (400, 80),
}
for lines in ["horizontal", "vertical", "rising", "falling"]:
    PATTERNS |= {f"{lines}_fine": (250, 60), f"{lines}_coarse": (500, 120)}


def span(left, right):
    return (1 << right) - (1 << left)


def spans(row):
    """The left and right of each stretch of set bits, from left to right."""
    changes, sides = row ^ row << 1, []
    while changes:
        sides.append(changes.bit_length() - 1)
        changes ^= 1 << sides[-1]
    return list(zip(sides[::-2], sides[-2::-2]))


def each_row(change, *layers):
    """Changes each row, or copies the answer if the row is like the one above."""
    changed, above = [], None
    for rows in zip(*layers):
        changed.append(changed[-1] if rows == above else change(*rows))
        above = rows
    return changed


def steps(length):
    """Steps whose sums are just the numbers from 0 to `length`."""
    return steps(length // 2) + [length - length // 2] if length else []


def spread(layer, before, after):
    """The pixels that have one of a layer's within `before` left and up, or `after` right and
    down."""
    def widen(row):
        for step in steps(before + after):
            row |= row << step
        return row >> after

    near = each_row(widen, layer) + [0] * after
    for step in steps(before + after):
        near = each_row(or_, near, [0] * step + near)
    return near[after:]


def without(layer, other):
    return each_row(lambda row, gone: row ^ (row & gone), layer, other)


def trimmed(picture, before, after):
    """What the gutter leaves: the pixels that have just one name within the margins."""
    once = twice = [0] * len(picture[0])
    for layer in picture:
        near = spread(layer, before, after)
        twice = each_row(lambda two, one, row: two | one & row, twice, once, near)
        once = each_row(or_, once, near)
    return [without(layer, twice) for layer in picture]


# ### Colors
def apart(first, second):
    return sum((a - b) ** 2 for a, b in zip(first, second))


def is_mix(color, first, second, limit):
    along = sum((c - a) * (b - a) for c, a, b in zip(color, first, second))
    part = min(max(Fraction(along, apart(first, second)), 0), 1)
    return apart(color, [a + part * (b - a) for a, b in zip(first, second)]) <= limit ** 2


def color_runs(row):
    """The left, right and color of each run, in a row of RGB bytes."""
    changes = (int.from_bytes(row[3:]) ^ int.from_bytes(row[:-3])).to_bytes(len(row) - 3)
    starts = sorted({0} | {1 + found.start() // 3 for found in re.finditer(rb"[^\0]", changes)})
    ends = starts[1:] + [len(row) // 3]
    return [(x, end, bytes(row[3 * x:3 * x + 3])) for x, end in zip(starts, ends)]


class Matched:
    """`rows` has each row's color runs, and `swatches` is a list of (color, name's number)."""

    def __init__(self, rows, swatches):
        names = range(1 + max(name for _, name in swatches))

        @cache
        def nearest(color, allowed):
            return min((s for s in swatches if s[1] in allowed), key=lambda s: apart(color, s[0]))

        @cache
        def is_smoothed(color, others):
            near = [swatch for swatch in swatches if swatch[1] in others]
            return any(m < n and is_mix(color, a, b, 12) for a, m in near for b, n in near)

        @cache
        def is_blend(color, near):
            lent = [swatch for swatch, name in swatches if name in near]
            if len(near) == 2 and not any(is_mix(color, *two, 48) for two in combinations(lent, 2)):
                return False
            levels = list(zip(*lent))
            return near and all(min(ls) - 12 <= c <= max(ls) + 12 for c, ls in zip(color, levels))

        @cache
        def close_name(color):
            swatch, name = nearest(color, names)
            return name if apart(color, swatch) <= 144 else None

        def named_row(runs):
            row = [0] * len(names)
            for left, right, color in runs:
                if close_name(color) is not None:
                    row[close_name(color)] |= span(left, right)
            return row

        def pixels(runs, wanted, five_rows):
            """Each wanted pixel, with its color and the names within two pixels of it."""
            columns = [reduce(or_, layer) for layer in zip(*five_rows)]
            for left, right in spans(wanted):
                for x in range(left, right):
                    near = 31 << x >> 2
                    color = runs[bisect_left(runs, (x + 1,)) - 1][2]
                    yield x, color, tuple(name for name in names if columns[name] & near)

        def sure_row(runs, *named):
            sure = list(named[2])
            for name, (above, own, below) in enumerate(zip(*named[1:4])):
                blocks = own & own >> 1 & (above & above >> 1 | below & below >> 1)
                for x, color, near in pixels(runs, own & ~(blocks | blocks << 1), named):
                    if is_smoothed(color, tuple(other for other in near if other != name)):
                        sure[name] ^= 1 << x
            return sure

        def matched_row(runs, *sure):
            row, strays = list(sure[2]), []
            unsure = span(0, runs[-1][1]) ^ reduce(or_, row)
            for x, color, near in pixels(runs, unsure, sure):
                if not is_blend(color, near):
                    strays.append((x, color))
                row[nearest(color, near if is_blend(color, near) else names)[1]] |= 1 << x
            return row, unsure.bit_count(), strays

        def fives(found):
            padded = [[0] * len(names)] * 2 + found + [[0] * len(names)] * 2
            return [padded[n:] for n in range(5)]

        named = each_row(named_row, rows)
        sure = each_row(sure_row, rows, *fives(named))
        matched = each_row(matched_row, rows, *fives(sure))
        self.width, self.height = rows[0][-1][1], len(rows)
        self.picture = [[row[name] for row, _, _ in matched] for name in names]
        self.unsure = sum(count for _, count, _ in matched)
        self.strays = [(x, y, color) for y, row in enumerate(matched) for x, color in row[2]]
        self.named = [[row[name] for row in named] for name in names]

    def misread(self, name):
        """The pixels that are in a name's colors and end up with another, row by row."""
        taken = without(self.named[name], self.picture[name])
        return [(x, y) for y, row in enumerate(taken) for x in bits(row)]


# ### Textures
def nearest_dots(hundredths, dpi):
    return (hundredths * dpi + 1270) // 2540


def texture_rows(texture, dpi, width):
    """The rows of a texture, until it repeats."""
    if texture not in PATTERNS:
        return [{"blank": 0, "solid": span(0, width), "line": span(0, width)}[texture]]
    shape = texture.split("_")[0]
    slant = math.sqrt(2) if shape in ["rising", "falling", "crosshatch"] else 1
    period, stroke = (nearest_dots(round(length * slant), dpi) for length in PATTERNS[texture])
    is_black = {
        "horizontal": lambda x, y: y < stroke,
        "vertical": lambda x, y: x < stroke,
        "grid": lambda x, y: x < stroke or y < stroke,
        "rising": lambda x, y: (x + y) % period < stroke,
        "falling": lambda x, y: (x - y) % period < stroke,
        "crosshatch": lambda x, y: (x + y) % period < stroke or (x - y) % period < stroke,
        "dots": lambda x, y: math.hypot(2 * x + 1 - stroke, 2 * y + 1 - stroke) <= stroke,
    }[shape]
    repeats = sum(1 << x for x in range(0, width, period))
    return [repeats * sum(is_black(x, y) << x for x in range(period)) for y in range(period)]


def disc_rows(side):
    def is_black(x, y):
        return math.hypot(x + 0.5 - side / 2, y + 0.5 - side / 2) <= side / 2
    return [sum(is_black(x, y) << x for x in range(side)) for y in range(side)]


# ### Regions
def regions(layer, slack=0):
    """Each region as its (y, left, right) stretches, in the order that they're first read. With a
    slack of 1, corners join them too."""
    rows, found = each_row(spans, layer), []
    seen = [set() for _ in rows]
    for top, row in enumerate(rows):
        for first in row:
            if first in seen[top]:
                continue
            seen[top].add(first)
            region = [(top, *first)]
            for y, left, right in region:
                for next_y in [n for n in [y - 1, y + 1] if 0 <= n < len(rows)]:
                    for other in rows[next_y]:
                        meets = other[0] < right + slack and left < other[1] + slack
                        if meets and other not in seen[next_y]:
                            seen[next_y].add(other)
                            region.append((next_y, *other))
            found.append(region)
    return found


def squares(rows, side):
    """The top left corner of each square. It leaves out the rows that are too low to have one."""
    for step in steps(side - 1):
        rows = each_row(lambda row, below: (row & below) & (row & below) >> step, rows, rows[step:])
    return rows


def has_square(rows, side):
    return any(squares(rows, side))


def thin(layer, side):
    """The pixels that no square comes within half its side of."""
    corners, half = squares(layer, side), math.ceil(side / 2)
    corners = corners + [0] * (len(layer) - len(corners))
    return without(layer, spread(corners, side - 1 + half, half))


def meets(region, rows):
    return any(y < len(rows) and rows[y] & span(left, right) for y, left, right in region)


def box_of(region):
    """Its left, top, width and height."""
    top, bottom = region[0][0], max(y for y, _, _ in region) + 1
    left, right = min(x for _, x, _ in region), max(x for _, _, x in region)
    return left, top, right - left, bottom - top


# ### Lines
def bits(row):
    return [x for left, right in spans(row) for x in range(left, right)]


def facing(line, gap):
    """Each two pixels that are alone in their box, with some between them but fewer than the gap.
    They're given as x, y, x and y, with the higher first."""
    rows = each_row(spans, line)
    for y, (row, below) in enumerate(zip(line, line[1:] + [0])):
        for (_, end), (start, _) in zip(rows[y], rows[y][1:]):
            if start - end < gap:
                yield end - 1, y, start, y
        lower, open_below = range(y + 1, min(y + gap + 1, len(line))), row & ~below
        columns = open_below
        for other_y in lower if columns else []:
            yield from ((x, y, x, other_y) for x in bits(columns & line[other_y]))
            columns &= ~line[other_y]
        ends = [(right - 1, 1) for _, right in rows[y]] + [(left, -1) for left, _ in rows[y]]
        for x, way in [(x, way) for x, way in ends if open_below >> x & 1]:
            hidden = min(gap + 1, distance_along(rows[y], x + way, way) + 1)
            for other_y in lower:
                across = distance_along(rows[other_y], x, way)
                if across == 0:
                    break
                if across < hidden:
                    hidden = across
                    if max(across, other_y - y) > 1:
                        yield x, y, x + way * across, other_y


def distance_along(row, x, way):
    """How far it is to the first pixel of some spans, going one way from `x`."""
    n = bisect_left(row, (x + 1,))
    if n > 0 and x < row[n - 1][1]:
        return 0
    if way > 0:
        return row[n][0] - x if n < len(row) else math.inf
    return x + 1 - row[n - 1][1] if n > 0 else math.inf


def openings(line, gap):
    """The facing pixels that a flood fill doesn't join, within two gaps of their box."""
    rows = each_row(spans, line)
    walls = {stretch: n for n, wall in enumerate(regions(line, 1)) for stretch in wall}

    def meeting(y, start, end):
        first, last = max(bisect_left(rows[y], (start,)) - 1, 0), bisect_left(rows[y], (end,))
        return [(y, left, right) for left, right in rows[y][first:last] if start < right]

    def is_joined(x, y, other_x, other_y):
        start, end = min(x, other_x) - 2 * gap, max(x, other_x) + 2 * gap + 1
        inside = range(max(y - 2 * gap, 0), min(other_y + 2 * gap + 1, len(rows)))
        reached, (goal,) = meeting(y, x, x + 1), meeting(other_y, other_x, other_x + 1)
        if walls[reached[0]] != walls[goal]:
            return False
        seen = set(reached)
        for at, left, right in reached:
            for next_y in [n for n in [at - 1, at + 1] if n in inside]:
                for other in meeting(next_y, max(left - 1, start), min(right + 1, end)):
                    if other == goal:
                        return True
                    if other not in seen:
                        seen.add(other)
                        reached.append(other)
        return False

    return [pair for pair in facing(line, gap) if not is_joined(*pair)]


def opening_places(line, gap):
    """Each place's region, and the fewest pixels between any of its pairs."""
    pairs, boxes = openings(line, gap), [0] * len(line)
    for x, y, other_x, other_y in pairs:
        across = span(min(x, other_x), max(x, other_x) + 1)
        boxes[y:other_y + 1] = [row | across for row in boxes[y:other_y + 1]]
    places, numbers = regions(without(boxes, line)), [[] for _ in line]
    for number, place in enumerate(places):
        for y, left, right in place:
            numbers[y].append((left, right, number))
    fewest = [gap] * len(places)
    for x, y, other_x, other_y in pairs:
        inside_x, inside_y = (x, y + 1) if other_y > y else (x + 1, y)
        (number,) = [n for left, right, n in numbers[inside_y] if left <= inside_x < right]
        fewest[number] = min(fewest[number], max(abs(x - other_x), other_y - y) - 1)
    return list(zip(places, fewest))


class Printed:
    """What a matched plan gives with these options, whose lengths are in hundredths of a mm. `line`
    is the number of the name that's a line, if there's one."""

    def __init__(self, plan, width, dpi, gutter=200, min_patch=600, line=None, line_width=150):
        self.plan, self.dpi, self.min_patch, self.line = plan, dpi, min_patch, line
        self.width = nearest_dots(width, dpi)
        self.scale = Fraction(self.width, plan.width)
        self.height = math.ceil(plan.height * self.scale)
        self.margin = math.ceil(Fraction(gutter * dpi, 2 * 2540))
        self.picture = list(plan.picture)
        if line is not None:
            self.spread = self.pixels(line_width) // 2
            self.reach = self.spread + self.pixels(Fraction(gutter, 2))
            strip = self.near_line(self.reach)
            self.picture = [without(layer, strip) for layer in plan.picture]
            self.picture[line] = strip

    def pixels(self, length):
        return math.ceil(math.ceil(Fraction(length * self.dpi, 2540)) / self.scale)

    def near_line(self, distance):
        near = spread(self.plan.picture[self.line], distance, distance)
        return each_row(lambda row: row & span(0, self.plan.width), near)

    def map(self, textures):
        """Each row's black dots."""
        under = [dot * self.plan.width // self.width for dot in range(max(self.width, self.height))]

        def scaled(row):
            return sum(span(*(bisect_left(under, x) for x in sides)) for sides in spans(row))

        rows = under[:self.height]
        shown = [each_row(scaled, [layer[y] for y in rows]) for layer in self.picture]
        black, inked = [0] * self.height, trimmed(shown, self.margin, self.margin)
        if self.line is not None:
            widened = self.near_line(self.spread)
            inked[self.line] = each_row(scaled, [widened[y] for y in rows])
        for layer, texture in zip(inked, textures):
            ink = texture_rows(texture, self.dpi, self.width)
            for y, row in enumerate(layer):
                black[y] |= row & ink[y % len(ink)]
        return black

    def mark(self, x, y):
        """The left, top and side of the disc's square, or None if it runs off the sheet."""
        side = nearest_dots(600, self.dpi)
        left, top = (math.floor((at + Fraction(1, 2)) * self.scale) - side // 2 for at in [x, y])
        if 0 <= left <= self.width - side and 0 <= top <= self.height - side:
            return left, top, side

    def clearing(self, mark):
        """Its left, top, right and bottom, which may be off the sheet."""
        (left, top, side), gutter = mark, 2 * self.margin
        return left - gutter, top - gutter, left + side + gutter, top + side + gutter

    def marked(self, black, mark):
        """A map's rows, with the disc in its clearing."""
        (left, top, side), (start, first, end, last) = mark, self.clearing(mark)
        rows = [
            row & ~span(max(start, 0), end) if first <= y < last else row
            for y, row in enumerate(black)
        ]
        for y, dots in enumerate(disc_rows(side), top):
            rows[y] |= dots << left
        return rows

    def cuts(self, mark, textures, wall):
        """Whether the clearing has a black dot of the texture `wall`."""
        left, top, right, bottom = self.clearing(mark)
        alone = self.map([wall if texture == wall else "blank" for texture in textures])
        return any(row & span(max(left, 0), right) for row in alone[max(top, 0):bottom])

    def spared(self, rows, first_row, length, mark):
        """The top left corner of each square that has a patch of this length outside the clearing.
        The rows are a layer's, from `first_row` on."""
        left, top, right, bottom = self.clearing(mark)
        side, patch = self.side_for(length), Fraction(length * self.dpi, 2540)

        def has_room(at, start, end):
            first, last = math.ceil(at * self.scale), math.ceil((at + side) * self.scale)
            return max(start - first, last - end) - self.margin >= patch

        corners = squares(rows, side)
        columns = sum(has_room(x, left, right) << x for x in bits(reduce(or_, corners, 0)))
        return [
            row if row and has_room(y, top, bottom) else row & columns
            for y, row in enumerate(corners, first_row)
        ]

    def covered(self, textures, mark):
        """A row of too-small.csv for each region that the clearing leaves no patch of."""
        found = []
        for name, (layer, texture) in enumerate(zip(self.picture, textures)):
            if texture in ["blank", "line"]:
                continue
            corners = squares(layer, self.felt_side(texture))
            spared = self.spared(layer, 0, self.needed(texture), mark)
            found += [(r, name) for r in regions(layer) if meets(r, corners) and not meets(r, spared)]
        return [(n, *box_of(region), 0, self.needed(textures[n])) for region, n in sorted(found)]

    def conflicts(self, textures, table):
        picture, reach = self.picture, self.felt_side("solid")
        found = []
        for first, texture in enumerate(textures):
            confusable = {other for row in table if texture in row for other in row}
            later = [n for n in range(first + 1, len(textures)) if textures[n] in confusable]
            near = spread(picture[first], reach, reach) if later else []
            found += [(first, n) for n in later if any(a & b for a, b in zip(near, picture[n]))]
        return found

    def plan_margins(self):
        """The gutter's square in pixels. It leaves a dot, and no smaller one can be felt."""
        side = 2 * math.ceil(self.margin / self.scale) + 1
        while self.patch(side) == 0:
            side += 1
        while self.patch(side - 1) >= min(150, self.min_patch):
            side -= 1
        before = side // 2
        while math.floor((before + 1) * self.scale) <= self.margin:
            before += 1
        return before, side - 1 - before

    def patch(self, side):
        return max(math.floor(side * self.scale) - 2 * self.margin, 0) * 2540 // self.dpi

    def needed(self, texture):
        spacing = PATTERNS[texture][0] if texture in PATTERNS else 0
        return 150 if texture == "solid" else max(self.min_patch, 2 * spacing)

    def side_for(self, length):
        return bisect_left(range(1 << 40), length, key=self.patch)

    def felt_side(self, texture):
        return self.side_for(self.needed(texture))

    def too_small(self, textures, mark=None):
        """The regions and then the narrow parts, as `shortfall` gives them, with no patch if the
        mark spoils it."""
        picture, (before, after) = self.picture, self.plan_margins()
        remains, reach = zip(picture, trimmed(picture, before, after)), 2 * before + after
        erased = [without(layer, spread(left, reach, reach)) for layer, left in remains]
        narrow = [
            each_row(or_, gone, thin(layer, self.felt_side(texture)))
            for layer, gone, texture in zip(picture, erased, textures)
        ]
        listed = {}
        for layers in [picture, narrow]:
            found = [(region, n) for n, layer in enumerate(layers) for region in regions(layer)]
            for region, n in sorted(found):
                if place := n != self.line and self.shortfall(region, n, textures[n]):
                    listed.setdefault(place, place)
                    if mark and textures[n] != "blank" and self.spoils(mark, region, place[5]):
                        listed[place] = (*place[:5], 0, *place[6:])
        return list(listed.values())

    def spoils(self, mark, region, patch):
        _, top, _, down = box_of(region)
        rows = [0] * down
        for y, start, end in region:
            rows[y - top] |= span(start, end)
        return patch > 0 and not any(self.spared(rows, top, patch, mark))

    def lost(self, textures):
        """A row of too-small.csv for each lost part."""
        found = []
        for name, (drawn, kept) in enumerate(zip(self.plan.picture, self.picture)):
            if self.line in [None, name]:
                continue
            lost = without(drawn, spread(kept, 3 * self.reach, 3 * self.reach))
            for region in regions(drawn):
                if not any(kept[y] & span(left, right) for y, left, right in region):
                    for y, left, right in region:
                        lost[y] |= span(left, right)
            found += [(region, name) for region in regions(lost)]
        return [(n, *box_of(region), 0, self.needed(textures[n])) for region, n in sorted(found)]

    def openings(self):
        """A row of too-small.csv for each place that narrow openings make."""
        if self.line is None:
            return []
        places = opening_places(self.plan.picture[self.line], 2 * self.spread + self.pixels(300))
        dots = [max(math.floor((fewest - 2 * self.spread) * self.scale), 0) for _, fewest in places]
        return [
            (self.line, *box_of(region), count * 2540 // self.dpi, 300)
            for (region, _), count in zip(places, dots)
        ]

    def shortfall(self, region, name, texture):
        """A row of too-small.csv and then the square's side, or None if it can be felt."""
        needed, enough = self.needed(texture), self.felt_side(texture)
        left, top, across, down = box_of(region)
        rows = [0] * down
        for y, start, end in region:
            rows[y - top] |= span(start - left, end - left)
        if has_square(rows, enough):
            return None
        square = bisect_left(range(1, enough), True, key=lambda side: not has_square(rows, side))
        return name, left, top, across, down, self.patch(square), needed, square
