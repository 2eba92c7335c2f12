// The answers that promises.stet describes can't do the harm that the rules are there to prevent.
// In each proof, the `require` lines are what's given, and the `claim` lines are what follows. The
// lines after those are only steps for the prover.
part of promises

// How many dots lie between two others, across or down.
spec fn gap(one: Pixel, other: Pixel) -> Int {
  max((one.x - other.x).abs(), (one.y - other.y).abs()) - 1
}

// Black dots of two features always have the whole of `--gutter` between them, even if one is a
// line. The disc belongs to no feature, and has `disc_stands_alone`.
pub proof fn gutter_is_clear(
  map: Sheet,
  layout: Layout,
  marked: Mark?,
  settings: Settings,
  gauge: Gauge,
  assigned: [Texture],
  one: Pixel,
  other: Pixel,
) {
  spec shown = render.shown(layout.picture(), gauge.scale)

  require is_as_asked(gauge, layout.picture(), settings),
    is_plain_map(map, layout, marked, gauge, assigned)
  require if layout.line is some(line) { is_measured(line, gauge, settings) }
  require shown.has_pixel(one.x, one.y), shown.has_pixel(other.x, other.y)
  require map.is_black(one.x, one.y), map.is_black(other.x, other.y)
  require if marked is some(placed) {
    not placed.disc.has(one.x, one.y) and not placed.disc.has(other.x, other.y)
  }

  require shown.at(one.x, one.y) != shown.at(other.x, other.y)

  claim gap(one, other) * inch >= settings.gutter.units * settings.dpi

  if layout.line is some(line) {
    line_is_left(layout.drawn, line, settings, gauge, one.x, one.y)
    line_is_left(layout.drawn, line, settings, gauge, other.x, other.y)
  }

  prove gutters.is_left(shown, gauge.margin, one.x, one.y),
    gutters.is_left(shown, gauge.margin, other.x, other.y)
  (x, y) = ((one.x + other.x) / 2, (one.y + other.y) / 2)
  if gap(one, other) < 2 * gauge.margin {
    prove shown.at(x, y) == shown.at(one.x, one.y), shown.at(x, y) == shown.at(other.x, other.y)
  }
}

// All of the disc is printed, and any other black dot has the whole of `--gutter` between it and
// the disc.
pub proof fn disc_stands_alone(
  map: Sheet,
  layout: Layout,
  placed: Mark,
  settings: Settings,
  gauge: Gauge,
  assigned: [Texture],
  inside: Pixel,
  other: Pixel,
) {
  require is_as_asked(gauge, layout.picture(), settings), is_mark_as_asked(placed, gauge, settings)
  require is_plain_map(map, layout, placed, gauge, assigned), placed.disc.has(inside.x, inside.y)

  claim 0 <= inside.x < map.width, 0 <= inside.y < map.height, map.is_black(inside.x, inside.y)
  claim if 0 <= other.x < map.width
      and 0 <= other.y < map.height
      and map.is_black(other.x, other.y) {
    placed.disc.has(other.x, other.y)
      or gap(inside, other) * inch >= settings.gutter.units * settings.dpi
  }

  prove placed.disc.left <= inside.x < placed.disc.left + placed.disc.side
  prove placed.disc.top <= inside.y < placed.disc.top + placed.disc.side
}

// Each pixel of the drawn line is printed, as a black square that's `--line-width` wide or more.
// The sheet's edge may cut it, but never cuts off all of it, and a mark takes none.
pub proof fn line_is_printed(
  map: Sheet,
  drawn: Picture,
  line: Line,
  marked: Mark?,
  settings: Settings,
  gauge: Gauge,
  assigned: [Texture],
  pixel: Pixel,
) {
  spec (pixels, dots) = (gauge.scale.plan_width, gauge.scale.width)
  spec left = ((pixel.x - line.spread) * dots).ceil_div(pixels)
  spec right = ((pixel.x + line.spread + 1) * dots).ceil_div(pixels)
  spec top = ((pixel.y - line.spread) * dots).ceil_div(pixels)
  spec bottom = ((pixel.y + line.spread + 1) * dots).ceil_div(pixels)

  require is_as_asked(gauge, drawn, settings), is_measured(line, gauge, settings)
  require is_plain_map(map, Layout { drawn, line }, marked, gauge, assigned)
  require is_line_spared(marked, drawn, line, gauge.scale)
  require drawn.at(pixel.x, pixel.y) == features.only(line.feature)

  claim min(right - left, bottom - top) * inch >= settings.line_width.units * settings.dpi
  claim max(left, 0) < min(right, map.width), max(top, 0) < min(bottom, map.height)
  claim every y in max(top, 0)..min(bottom, map.height) {
    every x in max(left, 0)..min(right, map.width) { map.is_black(x, y) }
  }

  bar = (settings.line_width.units * settings.dpi).ceil_div(inch)
  paper.dots_around(gauge.scale, drawn.width, pixel.x, line.spread, bar)
  paper.dots_around(gauge.scale, drawn.height, pixel.y, line.spread, bar)
  paper.size_in_dots(gauge.scale)
  prove line.spread <= line.reach
}

// A solid wall has no gap but those that its gutter makes, wherever the mark is.
pub proof fn solid_is_printed(
  map: Sheet,
  layout: Layout,
  marked: Mark?,
  gauge: Gauge,
  assigned: [Texture],
  feature: Feature,
  dot: Pixel,
) {
  spec shown = render.shown(layout.picture(), gauge.scale)

  require is_plain_map(map, layout, marked, gauge, assigned)
  require is_solid_spared(marked, layout.picture(), gauge, assigned)
  require assigned.get(feature) == :solid, layout.line?.feature != feature
  require shown.at(dot.x, dot.y) == features.only(feature)
  require gutters.is_left(shown, gauge.margin, dot.x, dot.y)

  claim map.is_black(dot.x, dot.y)
}

// How many dots lie between the black squares of two pixels of a line, going one way.
spec fn dots_between(scale: Scale, spread: Int, one: Int, other: Int) -> Int {
  ((max(one, other) - spread) * scale.width).ceil_div(scale.plan_width)
    - ((min(one, other) + spread + 1) * scale.width).ceil_div(scale.plan_width)
}

// No doorway closes unannounced. If two pixels of the line face each other, aren't joined nearby
// and print under 3 mm apart, then what's between them is in a place that's listed.
pub proof fn no_doorway_is_hidden(
  drawn: Picture,
  line: Line,
  settings: Settings,
  gauge: Gauge,
  list: [SmallRegion],
  pair: Facing,
  inside: Pixel,
) {
  spec alone = line.alone(drawn)
  spec (one, other) = (Pixel { x: pair.x, y: pair.y }, Pixel { x: pair.other_x, y: pair.other_y })

  require is_measured(line, gauge, settings), are_openings(list, Layout { drawn, line })
  require pair.is_in(alone, raster.max_side),
    pair.spans(inside.x, inside.y),
    inside != one,
    inside != other
  require not joins.are_joined(alone, unjoined.grown_box(pair, line.gap), :corner, one, other)
  require dots_between(gauge.scale, line.spread, one.x, other.x) * inch
    < narrowest_opening.units * settings.dpi
  require dots_between(gauge.scale, line.spread, one.y, other.y) * inch
    < narrowest_opening.units * settings.dpi

  claim any small in list {
    small.region.left <= inside.x < small.region.right
      and small.region.top <= inside.y < small.region.bottom
  }

  needed = (narrowest_opening.units * settings.dpi).ceil_div(inch)
  paper.dots_covered(
    gauge.scale,
    min(one.x, other.x) + line.spread + 1,
    max(one.x, other.x) - line.spread,
    needed,
  )
  paper.dots_covered(
    gauge.scale,
    min(one.y, other.y) + line.spread + 1,
    max(one.y, other.y) - line.spread,
    needed,
  )
  prove unjoined.is_opening(pair, alone, line.gap)
  prove alone.at(one.x, one.y) != 0,
    alone.at(other.x, other.y) != 0,
    alone.at(inside.x, inside.y) == 0
  boxes = openings.boxes(alone, line.feature, line.gap)
  prove boxes.at(inside.x, inside.y) != 0
  prove region_rules.are_joined(boxes, inside, inside.x, inside.y)
}

// If confusable textures face each other on paper, across less than a gutter and the 1.5 mm that a
// wall needs to be felt, it's a conflict.
pub proof fn no_conflict_is_hidden(
  picture: Picture,
  settings: Settings,
  gauge: Gauge,
  assigned: Assignment,
  confusions: Confusions,
  pair: Pair,
  one: Pixel,
  other: Pixel,
) {
  spec shown = render.shown(picture, gauge.scale)

  require is_as_asked(gauge, picture, settings), are_conflicts(assigned, picture, gauge, confusions)
  require shown.at(one.x, one.y) == features.only(pair.first)
  require shown.at(other.x, other.y) == features.only(pair.second)
  require pair.first < pair.second,
    (gap(one, other) - 2 * gauge.margin) * inch < thinnest_wall.units * settings.dpi
  require are_confusable(assigned.textures, pair.first, pair.second, confusions)

  claim assigned.conflicts.has(pair)

  (pixels, dots) = (gauge.scale.plan_width, gauge.scale.width)
  apart = 2 * gauge.margin + (thinnest_wall.units * settings.dpi).ceil_div(inch)
  reach = gauge.felt_side(:solid)
  (x, other_x) = (one.x * pixels / dots, other.x * pixels / dots)
  (y, other_y) = (one.y * pixels / dots, other.y * pixels / dots)

  // The pixels under the two dots are within the reach that's searched.
  prove picture.at(x, y) == features.only(pair.first)
  prove picture.at(other_x, other_y) == features.only(pair.second)
  paper.pixels_under(gauge.scale, one.x, other.x, apart)
  paper.pixels_under(gauge.scale, other.x, one.x, apart)
  paper.pixels_under(gauge.scale, one.y, other.y, apart)
  paper.pixels_under(gauge.scale, other.y, one.y, apart)
  touching.near_pixels(picture, pair, reach, x, y, other_x, other_y)
}

// A square of the plan that passes the rule on size is printed as a square of dots that the gutter
// leaves whole, and that's as large on paper as the rule asks.
pub proof fn patch_is_printed(
  picture: Picture,
  settings: Settings,
  gauge: Gauge,
  texture: Texture,
  corner: Pixel,
  side: Int,
) {
  spec shown = render.shown(picture, gauge.scale)
  spec (pixels, dots) = (gauge.scale.plan_width, gauge.scale.width)
  spec left = ((corner.x + 1 - side) * dots).ceil_div(pixels) + gauge.margin
  spec top = ((corner.y + 1 - side) * dots).ceil_div(pixels) + gauge.margin
  spec patch = side * dots / pixels - 2 * gauge.margin

  require is_as_asked(gauge, picture, settings), picture.at(corner.x, corner.y) != 0, side >= 0
  require region_rules.is_square(picture, corner.x, corner.y, side)
  require gauge.can_feel(side, texture)

  claim if texture is :solid {
    patch * inch >= thinnest_wall.units * settings.dpi
  } else {
    patch * inch >= max(settings.min_patch.units, 2 * texture.spacing.units) * settings.dpi
  }

  claim every y in top..top + patch {
    every x in left..left + patch {
      shown.at(x, y) == picture.at(corner.x, corner.y)
        and gutters.is_left(shown, gauge.margin, x, y)
    }
  }

  prove side >= 1
  prove picture.at(corner.x + 1 - side, corner.y + 1 - side) != 0
  paper.dots_showing(gauge.scale, corner.x + 1 - side, corner.x + 1)
  paper.dots_showing(gauge.scale, corner.y + 1 - side, corner.y + 1)
  (right, bottom) = (left + patch + gauge.margin, top + patch + gauge.margin)
  prove right <= ((corner.x + 1) * dots).ceil_div(pixels) <= shown.width
  prove bottom <= ((corner.y + 1) * dots).ceil_div(pixels) <= shown.height
  prove every y in top - gauge.margin..bottom {
    every x in left - gauge.margin..right { shown.at(x, y) == picture.at(corner.x, corner.y) }
  }
}

// Nothing that's too thin to feel goes unannounced. Take the smallest square that can be felt in a
// pixel's texture. If its feature has none within half that side of it, it's in a listed place,
// unless it's in a line's strip.
pub proof fn no_thin_part_is_hidden(
  picture: Picture,
  gauge: Gauge,
  assigned: [Texture],
  list: [SmallRegion],
  feature: Feature,
  side: Int,
  pixel: Pixel,
) {
  spec half = side.ceil_div(2)

  require gauge.is_the_list(list, picture, assigned)
  require feature < assigned.size, picture.at(pixel.x, pixel.y) == features.only(feature)
  require assigned[feature] is not :line
  require gauge.can_feel(side, assigned[feature]), not gauge.can_feel(side - 1, assigned[feature])
  require every bottom in 0..picture.height {
    every right in 0..picture.width {
      if picture.at(right, bottom) == features.only(feature)
          and region_rules.is_square(picture, right, bottom, side) {
        not (right + 1 - side - half <= pixel.x <= right + half
          and bottom + 1 - side - half <= pixel.y <= bottom + half)
      }
    }
  }

  claim any small in list {
    small.region.feature == feature
      and small.region.left <= pixel.x < small.region.right
      and small.region.top <= pixel.y < small.region.bottom
  }

  prove side == gauge.felt_side(assigned[feature])
  prove narrows.is_thin(picture, side, pixel.x, pixel.y)
  too_small.narrow_part_is_listed(gauge, list, picture, assigned, pixel)
}

// Nothing vanishes unannounced. If the printed map has nothing left of a pixel's feature within two
// gutters of it, then that pixel is in a place that's listed, unless it's in a line's strip.
pub proof fn no_erased_part_is_hidden(
  picture: Picture,
  settings: Settings,
  gauge: Gauge,
  assigned: [Texture],
  list: [SmallRegion],
  pixel: Pixel,
) {
  spec shown = render.shown(picture, gauge.scale)
  spec (pixels, dots) = (gauge.scale.plan_width, gauge.scale.width)
  spec reach = 4 * ((gauge.margin + 1) * pixels).ceil_div(dots)

  require is_as_asked(gauge, picture, settings), gauge.is_the_list(list, picture, assigned)
  require picture.at(pixel.x, pixel.y) != 0, not too_small.is_in_strip(picture, pixel, assigned)
  require every y in 0..shown.height {
    every x in 0..shown.width {
      if shown.at(x, y) == picture.at(pixel.x, pixel.y)
          and gutters.is_left(shown, gauge.margin, x, y) {
        (x * pixels / dots - pixel.x).abs() > reach or (y * pixels / dots - pixel.y).abs() > reach
      }
    }
  }

  claim any small in list {
    features.only(small.region.feature) == picture.at(pixel.x, pixel.y)
      and small.region.left <= pixel.x < small.region.right
      and small.region.top <= pixel.y < small.region.bottom
  }

  // A square of the plan that's any nearer would have left a dot, so the pixel is in a narrow part.
  margins = gauge.plan_margins()
  near = narrows.reach_of(margins)
  prove near + margins.before <= reach
  prove every y in pixel.y - near..pixel.y + near + 1 {
    every x in pixel.x - near..pixel.x + near + 1 {
      if picture.at(x, y) == picture.at(pixel.x, pixel.y) {
        not gutters.is_inside(picture, margins, x, y)
      }
    }
  } by {
    if gutters.is_inside(picture, margins, x, y) { dot_is_left(picture, gauge, margins, x, y) }
  }

  too_small.narrow_part_is_listed(gauge, list, picture, assigned, pixel)
}
