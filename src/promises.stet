// What's promised of a finished map, in dots and millimeters. `conversion.convert` claims the first
// few, which give the plain version's answers. The proofs after them show that those answers can't
// do the harm that the rules are there to prevent.
part proofs/promises

import ./assignment { Assignment }
import ./confusions { Confusions }
import ./facing { Facing }
import ./features { Feature, max_features }
import ./gutters { Margins }
import ./joins
import ./key { Item }
import ./legend { Legend }
import ./lost
import ./mark { Mark }
import ./narrows
import ./openings
import ./paper { Dpi, Scale }
import ./pictures { Picture }
import ./raised { Layout, Line, LineWidth, Strip }
import ./raster
import ./region_rules { Pixel }
import ./render { Layers }
import ./runs { Plan }
import ./settings { Settings }
import ./sheet { Sheet }
import ./textures { Texture }
import ./tile { Tile }
import ./too_small { Gauge, Kind, SmallRegion }
import ./touching { Pair, are_near }
import ./unjoined

// The map's width is the nearest in dots, and its gutter is rounded up to an even number of them.
// An inch is 2,540 of a length's units.
pub spec fn is_as_asked(gauge: Gauge, picture: Picture, settings: Settings) -> Bool {
  Settings { width, dpi, gutter, min_patch, .. } = settings
  (gauge.scale.plan_width, gauge.scale.plan_height) == (picture.width, picture.height)
    and (gauge.scale.width * 2540 - width.units * dpi).abs() <= 1270
    and 2 * (gauge.margin - 1) * 2540 < gutter.units * dpi <= 2 * gauge.margin * 2540
    and (gauge.dpi, gauge.min_patch) == (dpi, min_patch)
}

// There's a line just if the legend asks for one.
pub spec fn is_line_as_asked(
  line: Line?,
  legend: Legend,
  gauge: Gauge,
  settings: Settings,
) -> Bool {
  found = line else return every entry in legend.entries { entry.pinned != :line }
  legend.entries.get(found.feature)?.pinned == :line and is_measured(found, gauge, settings)
}

// A length is rounded up to whole dots, and then up to whole pixels.
pub spec fn is_measured(line: Line, gauge: Gauge, settings: Settings) -> Bool {
  Settings { dpi, gutter, line_width, .. } = settings
  (pixels, dots) = (gauge.scale.plan_width, gauge.scale.width)
  line.spread == ((line_width.units * dpi).ceil_div(2540) * pixels).ceil_div(dots) / 2
    and line.reach
      == line.spread + ((gutter.units * dpi).ceil_div(2 * 2540) * pixels).ceil_div(dots)
    and line.gap == 2 * line.spread + ((300 * dpi).ceil_div(2540) * pixels).ceil_div(dots)
}

// There's a mark just if it's asked for. Its square is 6 mm to the nearest dot, is all on the
// sheet, and is around the dot that has the pixel's center. The clearing is a whole gutter larger.
pub spec fn is_mark_as_asked(marked: Mark?, gauge: Gauge, settings: Settings) -> Bool {
  spot = settings.spot else return marked is none
  Mark { disc, clearing } = marked else return false
  (scale, gutter) = (gauge.scale, 2 * gauge.margin)
  (disc.side * 2540 - 600 * settings.dpi).abs() <= 1270
    and has_center(scale, disc.left + disc.side / 2, spot.x)
    and has_center(scale, disc.top + disc.side / 2, spot.y)
    and disc.left + disc.side <= scale.width
    and disc.top + disc.side <= scale.height
    and (clearing.left, clearing.top) == (max(disc.left - gutter, 0), max(disc.top - gutter, 0))
    and clearing.right == min(disc.left + disc.side + gutter, scale.width)
    and clearing.bottom == min(disc.top + disc.side + gutter, scale.height)
}

spec fn has_center(scale: Scale, dot: Int, pixel: Int) -> Bool {
  2 * dot * scale.plan_width <= (2 * pixel + 1) * scale.width < 2 * (dot + 1) * scale.plan_width
}

// The clearing has none of the line's black dots.
pub spec fn is_line_spared(marked: Mark?, drawn: Picture, line: Line?, scale: Scale) -> Bool {
  (some(placed), some(asked)) = (marked, line) else return true
  (pixels, dots) = (scale.plan_width, scale.width)
  every y in placed.clearing.top..placed.clearing.bottom {
    every x in placed.clearing.left..placed.clearing.right {
      not asked.is_near(drawn, asked.spread, x * pixels / dots, y * pixels / dots)
    }
  }
}

// Nor has it any black dot of `solid`. It may have some of its gutter.
pub spec fn is_solid_spared(
  marked: Mark?,
  picture: Picture,
  gauge: Gauge,
  assigned: [Texture],
) -> Bool {
  placed = marked else return true
  every feature in 0..min(assigned.size, max_features) {
    if assigned[feature] is :solid { is_spared(placed, picture, gauge, feature) }
  }
}

// The clearing has no dot that the gutter leaves of a feature.
pub spec fn is_spared(placed: Mark, picture: Picture, gauge: Gauge, feature: Feature) -> Bool {
  shown = render.shown(picture, gauge.scale)
  every y in placed.clearing.top..placed.clearing.bottom {
    every x in placed.clearing.left..placed.clearing.right {
      not (shown.at(x, y) == features.only(feature) and gutters.is_left(shown, gauge.margin, x, y))
    }
  }
}

// The scale says which feature is under a dot, and has no say in whether its texture is black. A
// line's strip is black just within the spread, and a mark's clearing just in its disc.
pub spec fn is_plain_map(
  map: Sheet,
  layout: Layout,
  marked: Mark?,
  gauge: Gauge,
  assigned: [Texture],
) -> Bool {
  shown = render.shown(layout.picture(), gauge.scale)
  (pixels, dots) = (gauge.scale.plan_width, gauge.scale.width)
  map.width == shown.width and map.height == shown.height and every y in 0..map.height {
    every x in 0..map.width {
      (column, row) = (x * pixels / dots, y * pixels / dots)
      if marked is some(placed) and placed.clearing.has(x, y) {
        map.is_black(x, y) == placed.disc.has(x, y)
      } else if layout.line is some(line) and line.is_near(layout.drawn, line.reach, column, row) {
        map.is_black(x, y) == line.is_near(layout.drawn, line.spread, column, row)
      } else {
        map.is_black(x, y)
          == (gutters.is_left(shown, gauge.margin, x, y)
            and is_inked(shown, assigned, gauge.dpi, x, y))
      }
    }
  }
}

pub spec fn is_inked(shown: Picture, assigned: [Texture], dpi: Dpi, x: Int, y: Int) -> Bool {
  any feature in 0..min(assigned.size, max_features) {
    shown.at(x, y) == features.only(feature) and textures.is_black(assigned[feature], dpi, x, y)
  }
}

// The key has a sample of each feature's texture, by the same formula as the map. A line's is a
// bar of its width, rounded up to dots. A mark's disc comes last.
pub spec fn is_plain_key(
  printed: Sheet,
  assigned: [Texture],
  marked: Mark?,
  dpi: Dpi,
  line_width: LineWidth,
) -> Bool {
  any items: List<Item> {
    are_items_of(items, assigned, marked, dpi, line_width) and key.has_samples(printed, items, dpi)
  }
}

pub spec fn are_items_of(
  items: [Item],
  assigned: [Texture],
  marked: Mark?,
  dpi: Dpi,
  line_width: LineWidth,
) -> Bool {
  items.size == assigned.size + Int(marked is not none) and every n, item in items {
    match assigned.get(n) {
      none => item.sample is :disc
      some(:blank) => item.sample is :outline
      some(:line) => item.sample is :bar(rows) and rows == (line_width.units * dpi).ceil_div(2540)
      some(texture) => item.sample is :texture(tile) and tile.pattern.is_of(texture, dpi)
    }
  }
}

// Two features are in conflict just when they touch, and a row of the table has both textures.
// They touch if fewer pixels lie between them than the side of solid's felt square.
pub spec fn are_conflicts(
  assigned: Assignment,
  picture: Picture,
  gauge: Gauge,
  confusions: Confusions,
) -> Bool {
  reach = gauge.felt_side(:solid)
  every first in 0..max_features {
    every second in 0..max_features {
      assigned.conflicts.has(Pair { first, second })
        == (first < second
          and are_near(picture, first, second, reach)
          and are_confusable(assigned.textures, first, second, confusions))
    }
  }
}

spec fn are_confusable(
  assigned: [Texture],
  first: Int,
  second: Int,
  confusions: Confusions,
) -> Bool {
  0 <= first < assigned.size and 0 <= second < assigned.size and any group in confusions.groups {
    group.has(assigned[first]) and group.has(assigned[second])
  }
}

// Each row of too-small.csv is of one kind, and three of the kinds have just the rows that their
// rules call for. Nothing is claimed of the covered regions.
pub spec fn is_the_table(
  listed: [SmallRegion],
  layout: Layout,
  gauge: Gauge,
  assigned: [Texture],
) -> Bool {
  gauge.is_the_list(of_kind(listed, :small), layout.picture(), assigned)
    and are_lost_parts(of_kind(listed, :lost), layout)
    and are_openings(of_kind(listed, :opening), layout)
}

pub spec fn of_kind(listed: [SmallRegion], kind: Kind) -> [SmallRegion] {
  listed.filter(small => small.kind == kind)
}

// A list has each stretch of lost pixels in its right place, and nothing else.
pub spec fn are_lost_parts(list: [SmallRegion], layout: Layout) -> Bool {
  line = layout.line else return list.size == 0
  parts = lost.lost_parts(layout.drawn, layout.picture(), line.reach)
  region_rules.are_regions_of(list.map(small => small.region), parts, 0)
}

// A list has each place that the narrow openings make, and nothing else.
pub spec fn are_openings(list: [SmallRegion], layout: Layout) -> Bool {
  line = layout.line else return list.size == 0
  boxes = openings.boxes(line.alone(layout.drawn), line.feature, line.gap)
  region_rules.are_regions_of(list.map(small => small.region), boxes, 0)
}

// How many dots lie between two others, across or down.
spec fn gap(one: Pixel, other: Pixel) -> Int {
  max((one.x - other.x).abs(), (one.y - other.y).abs()) - 1
}

// Black dots of two features always have the whole of `--gutter` between them, even if one is a
// line. The disc belongs to no feature, and has `disc_stands_alone`.
pub proof fn gutter_is_clear(
  map: Sheet,
  layout: Layout,
  marked: Mark?,
  settings: Settings,
  gauge: Gauge,
  assigned: [Texture],
  one: Pixel,
  other: Pixel,
) {
  spec shown = render.shown(layout.picture(), gauge.scale)

  require is_as_asked(gauge, layout.picture(), settings),
    is_plain_map(map, layout, marked, gauge, assigned)
  require if layout.line is some(line) { is_measured(line, gauge, settings) }
  require shown.has_pixel(one.x, one.y), shown.has_pixel(other.x, other.y)
  require map.is_black(one.x, one.y), map.is_black(other.x, other.y)
  require if marked is some(placed) {
    not placed.disc.has(one.x, one.y) and not placed.disc.has(other.x, other.y)
  }

  require shown.at(one.x, one.y) != shown.at(other.x, other.y)

  claim gap(one, other) * 2540 >= settings.gutter.units * settings.dpi

  if layout.line is some(line) {
    line_is_left(layout.drawn, line, settings, gauge, one.x, one.y)
    line_is_left(layout.drawn, line, settings, gauge, other.x, other.y)
  }

  prove gutters.is_left(shown, gauge.margin, one.x, one.y),
    gutters.is_left(shown, gauge.margin, other.x, other.y)
  (x, y) = ((one.x + other.x) / 2, (one.y + other.y) / 2)
  if gap(one, other) < 2 * gauge.margin {
    prove shown.at(x, y) == shown.at(one.x, one.y), shown.at(x, y) == shown.at(other.x, other.y)
  }
}

// All of the disc is printed, and any other black dot has the whole of `--gutter` between it and
// the disc.
pub proof fn disc_stands_alone(
  map: Sheet,
  layout: Layout,
  placed: Mark,
  settings: Settings,
  gauge: Gauge,
  assigned: [Texture],
  inside: Pixel,
  other: Pixel,
) {
  require is_as_asked(gauge, layout.picture(), settings), is_mark_as_asked(placed, gauge, settings)
  require is_plain_map(map, layout, placed, gauge, assigned), placed.disc.has(inside.x, inside.y)

  claim 0 <= inside.x < map.width, 0 <= inside.y < map.height, map.is_black(inside.x, inside.y)
  claim if 0 <= other.x < map.width
      and 0 <= other.y < map.height
      and map.is_black(other.x, other.y) {
    placed.disc.has(other.x, other.y)
      or gap(inside, other) * 2540 >= settings.gutter.units * settings.dpi
  }

  prove placed.disc.left <= inside.x < placed.disc.left + placed.disc.side
  prove placed.disc.top <= inside.y < placed.disc.top + placed.disc.side
}

// Each pixel of the drawn line is printed, as a black square that's `--line-width` wide or more.
// The sheet's edge may cut it, but never cuts off all of it, and a mark takes none.
pub proof fn line_is_printed(
  map: Sheet,
  drawn: Picture,
  line: Line,
  marked: Mark?,
  settings: Settings,
  gauge: Gauge,
  assigned: [Texture],
  pixel: Pixel,
) {
  spec (pixels, dots) = (gauge.scale.plan_width, gauge.scale.width)
  spec left = ((pixel.x - line.spread) * dots).ceil_div(pixels)
  spec right = ((pixel.x + line.spread + 1) * dots).ceil_div(pixels)
  spec top = ((pixel.y - line.spread) * dots).ceil_div(pixels)
  spec bottom = ((pixel.y + line.spread + 1) * dots).ceil_div(pixels)

  require is_as_asked(gauge, drawn, settings), is_measured(line, gauge, settings)
  require is_plain_map(map, Layout { drawn, line }, marked, gauge, assigned)
  require is_line_spared(marked, drawn, line, gauge.scale)
  require drawn.at(pixel.x, pixel.y) == features.only(line.feature)

  claim min(right - left, bottom - top) * 2540 >= settings.line_width.units * settings.dpi
  claim max(left, 0) < min(right, map.width), max(top, 0) < min(bottom, map.height)
  claim every y in max(top, 0)..min(bottom, map.height) {
    every x in max(left, 0)..min(right, map.width) { map.is_black(x, y) }
  }

  bar = (settings.line_width.units * settings.dpi).ceil_div(2540)
  paper.dots_around(gauge.scale, drawn.width, pixel.x, line.spread, bar)
  paper.dots_around(gauge.scale, drawn.height, pixel.y, line.spread, bar)
  paper.size_in_dots(gauge.scale)
  prove line.spread <= line.reach
}

// A solid wall has no gap but those that its gutter makes, wherever the mark is.
pub proof fn solid_is_printed(
  map: Sheet,
  layout: Layout,
  marked: Mark?,
  gauge: Gauge,
  assigned: [Texture],
  feature: Feature,
  dot: Pixel,
) {
  spec shown = render.shown(layout.picture(), gauge.scale)

  require is_plain_map(map, layout, marked, gauge, assigned)
  require is_solid_spared(marked, layout.picture(), gauge, assigned)
  require assigned.get(feature) == :solid, layout.line?.feature != feature
  require shown.at(dot.x, dot.y) == features.only(feature)
  require gutters.is_left(shown, gauge.margin, dot.x, dot.y)

  claim map.is_black(dot.x, dot.y)
}

// How many dots lie between the black squares of two pixels of a line, going one way.
spec fn dots_between(scale: Scale, spread: Int, one: Int, other: Int) -> Int {
  ((max(one, other) - spread) * scale.width).ceil_div(scale.plan_width)
    - ((min(one, other) + spread + 1) * scale.width).ceil_div(scale.plan_width)
}

// No doorway closes unannounced. If two pixels of the line face each other, aren't joined nearby
// and print under 3 mm apart, then what's between them is in a place that's listed.
pub proof fn no_doorway_is_hidden(
  drawn: Picture,
  line: Line,
  settings: Settings,
  gauge: Gauge,
  list: [SmallRegion],
  pair: Facing,
  inside: Pixel,
) {
  spec alone = line.alone(drawn)
  spec (one, other) = (Pixel { x: pair.x, y: pair.y }, Pixel { x: pair.other_x, y: pair.other_y })

  require is_measured(line, gauge, settings), are_openings(list, Layout { drawn, line })
  require pair.is_in(alone, raster.max_side),
    pair.spans(inside.x, inside.y),
    inside != one,
    inside != other
  require not joins.are_joined(alone, unjoined.grown_box(pair, line.gap), :corner, one, other)
  require dots_between(gauge.scale, line.spread, one.x, other.x) * 2540 < 300 * settings.dpi
  require dots_between(gauge.scale, line.spread, one.y, other.y) * 2540 < 300 * settings.dpi

  claim any small in list {
    small.region.left <= inside.x < small.region.right
      and small.region.top <= inside.y < small.region.bottom
  }

  needed = (300 * settings.dpi).ceil_div(2540)
  paper.dots_covered(
    gauge.scale,
    min(one.x, other.x) + line.spread + 1,
    max(one.x, other.x) - line.spread,
    needed,
  )
  paper.dots_covered(
    gauge.scale,
    min(one.y, other.y) + line.spread + 1,
    max(one.y, other.y) - line.spread,
    needed,
  )
  prove unjoined.is_opening(pair, alone, line.gap)
  prove alone.at(one.x, one.y) != 0,
    alone.at(other.x, other.y) != 0,
    alone.at(inside.x, inside.y) == 0
  boxes = openings.boxes(alone, line.feature, line.gap)
  prove boxes.at(inside.x, inside.y) != 0
  prove region_rules.are_joined(boxes, inside, inside.x, inside.y)
}

// If confusable textures face each other on paper, across less than a gutter and the 1.5 mm that a
// wall needs to be felt, it's a conflict.
pub proof fn no_conflict_is_hidden(
  picture: Picture,
  settings: Settings,
  gauge: Gauge,
  assigned: Assignment,
  confusions: Confusions,
  pair: Pair,
  one: Pixel,
  other: Pixel,
) {
  spec shown = render.shown(picture, gauge.scale)

  require is_as_asked(gauge, picture, settings), are_conflicts(assigned, picture, gauge, confusions)
  require shown.at(one.x, one.y) == features.only(pair.first)
  require shown.at(other.x, other.y) == features.only(pair.second)
  require pair.first < pair.second, (gap(one, other) - 2 * gauge.margin) * 2540 < 150 * settings.dpi
  require are_confusable(assigned.textures, pair.first, pair.second, confusions)

  claim assigned.conflicts.has(pair)

  (pixels, dots) = (gauge.scale.plan_width, gauge.scale.width)
  apart = 2 * gauge.margin + (150 * settings.dpi).ceil_div(2540)
  reach = gauge.felt_side(:solid)
  (x, other_x) = (one.x * pixels / dots, other.x * pixels / dots)
  (y, other_y) = (one.y * pixels / dots, other.y * pixels / dots)

  // The pixels under the two dots are within the reach that's searched.
  prove picture.at(x, y) == features.only(pair.first)
  prove picture.at(other_x, other_y) == features.only(pair.second)
  paper.pixels_under(gauge.scale, one.x, other.x, apart)
  paper.pixels_under(gauge.scale, other.x, one.x, apart)
  paper.pixels_under(gauge.scale, one.y, other.y, apart)
  paper.pixels_under(gauge.scale, other.y, one.y, apart)
  touching.near_pixels(picture, pair, reach, x, y, other_x, other_y)
}

// A square of the plan that passes the rule on size is printed as a square of dots that the gutter
// leaves whole, and that's as large on paper as the rule asks.
pub proof fn patch_is_printed(
  picture: Picture,
  settings: Settings,
  gauge: Gauge,
  texture: Texture,
  corner: Pixel,
  side: Int,
) {
  spec shown = render.shown(picture, gauge.scale)
  spec (pixels, dots) = (gauge.scale.plan_width, gauge.scale.width)
  spec left = ((corner.x + 1 - side) * dots).ceil_div(pixels) + gauge.margin
  spec top = ((corner.y + 1 - side) * dots).ceil_div(pixels) + gauge.margin
  spec patch = side * dots / pixels - 2 * gauge.margin

  require is_as_asked(gauge, picture, settings), picture.at(corner.x, corner.y) != 0, side >= 0
  require region_rules.is_square(picture, corner.x, corner.y, side)
  require gauge.can_feel(side, texture)

  claim if texture is :solid {
    patch * 2540 >= 150 * settings.dpi
  } else {
    patch * 2540 >= max(settings.min_patch.units, 2 * texture.spacing.units) * settings.dpi
  }

  claim every y in top..top + patch {
    every x in left..left + patch {
      shown.at(x, y) == picture.at(corner.x, corner.y)
        and gutters.is_left(shown, gauge.margin, x, y)
    }
  }

  prove side >= 1
  prove picture.at(corner.x + 1 - side, corner.y + 1 - side) != 0
  paper.dots_showing(gauge.scale, corner.x + 1 - side, corner.x + 1)
  paper.dots_showing(gauge.scale, corner.y + 1 - side, corner.y + 1)
  (right, bottom) = (left + patch + gauge.margin, top + patch + gauge.margin)
  prove right <= ((corner.x + 1) * dots).ceil_div(pixels) <= shown.width
  prove bottom <= ((corner.y + 1) * dots).ceil_div(pixels) <= shown.height
  prove every y in top - gauge.margin..bottom {
    every x in left - gauge.margin..right { shown.at(x, y) == picture.at(corner.x, corner.y) }
  }
}

// Nothing that's too thin to feel goes unannounced. Take the smallest square that can be felt in a
// pixel's texture. If its feature has none within half that side of it, it's in a listed place,
// unless it's in a line's strip.
pub proof fn no_thin_part_is_hidden(
  picture: Picture,
  gauge: Gauge,
  assigned: [Texture],
  list: [SmallRegion],
  feature: Feature,
  side: Int,
  pixel: Pixel,
) {
  spec half = side.ceil_div(2)

  require gauge.is_the_list(list, picture, assigned)
  require feature < assigned.size, picture.at(pixel.x, pixel.y) == features.only(feature)
  require assigned[feature] is not :line
  require gauge.can_feel(side, assigned[feature]), not gauge.can_feel(side - 1, assigned[feature])
  require every bottom in 0..picture.height {
    every right in 0..picture.width {
      if picture.at(right, bottom) == features.only(feature)
          and region_rules.is_square(picture, right, bottom, side) {
        not (right + 1 - side - half <= pixel.x <= right + half
          and bottom + 1 - side - half <= pixel.y <= bottom + half)
      }
    }
  }

  claim any small in list {
    small.region.feature == feature
      and small.region.left <= pixel.x < small.region.right
      and small.region.top <= pixel.y < small.region.bottom
  }

  prove side == gauge.felt_side(assigned[feature])
  prove narrows.is_thin(picture, side, pixel.x, pixel.y)
  too_small.narrow_part_is_listed(gauge, list, picture, assigned, pixel)
}

// Nothing vanishes unannounced. If the printed map has nothing left of a pixel's feature within two
// gutters of it, then that pixel is in a place that's listed, unless it's in a line's strip.
pub proof fn no_erased_part_is_hidden(
  picture: Picture,
  settings: Settings,
  gauge: Gauge,
  assigned: [Texture],
  list: [SmallRegion],
  pixel: Pixel,
) {
  spec shown = render.shown(picture, gauge.scale)
  spec (pixels, dots) = (gauge.scale.plan_width, gauge.scale.width)
  spec reach = 4 * ((gauge.margin + 1) * pixels).ceil_div(dots)

  require is_as_asked(gauge, picture, settings), gauge.is_the_list(list, picture, assigned)
  require picture.at(pixel.x, pixel.y) != 0, not too_small.is_in_strip(picture, pixel, assigned)
  require every y in 0..shown.height {
    every x in 0..shown.width {
      if shown.at(x, y) == picture.at(pixel.x, pixel.y)
          and gutters.is_left(shown, gauge.margin, x, y) {
        (x * pixels / dots - pixel.x).abs() > reach or (y * pixels / dots - pixel.y).abs() > reach
      }
    }
  }

  claim any small in list {
    features.only(small.region.feature) == picture.at(pixel.x, pixel.y)
      and small.region.left <= pixel.x < small.region.right
      and small.region.top <= pixel.y < small.region.bottom
  }

  // A square of the plan that's any nearer would have left a dot, so the pixel is in a narrow part.
  margins = gauge.plan_margins()
  near = narrows.reach_of(margins)
  prove near + margins.before <= reach
  prove every y in pixel.y - near..pixel.y + near + 1 {
    every x in pixel.x - near..pixel.x + near + 1 {
      if picture.at(x, y) == picture.at(pixel.x, pixel.y) {
        not gutters.is_inside(picture, margins, x, y)
      }
    }
  } by {
    if gutters.is_inside(picture, margins, x, y) { dot_is_left(picture, gauge, margins, x, y) }
  }

  too_small.narrow_part_is_listed(gauge, list, picture, assigned, pixel)
}
