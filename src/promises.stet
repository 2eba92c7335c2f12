// What's promised of a finished map, in dots and millimeters. `conversion.convert` claims all of
// it, and no_harm.stet shows what follows for the map's reader.
part no_harm, proofs/promises

import ./assignment { Assignment }
import ./confusions { Confusions }
import ./facing { Facing }
import ./features { Feature, max_features }
import ./gutters { Margins }
import ./joins
import ./key { Item }
import ./legend { Legend }
import ./lost
import ./mark { Mark }
import ./narrows
import ./openings
import ./paper { Dpi, Mm, Scale }
import ./pictures { Picture }
import ./raised { Layout, Line, LineWidth, Strip }
import ./raster
import ./region_rules { Pixel }
import ./render { Layers }
import ./runs { Plan }
import ./settings { Settings }
import ./sheet { Sheet }
import ./textures { Texture }
import ./tile { Tile }
import ./too_small { Gauge, Kind, SmallRegion }
import ./touching { Pair, are_near }
import ./unjoined

// The promises have their own copies of these sizes, so that a slip in the code's can't change
// them.
const thinnest_wall: Mm = 1.5    // the least of `solid` that can be felt
const narrowest_opening: Mm = 3  // the least of a doorway that doesn't feel like wall
const disc_diameter: Mm = 6

// A length's `units` are hundredths of a millimeter, so it's `length.units * dpi / inch` dots.
const inch = 2540

// ### What was asked for

// The map's width is the nearest in dots, and its gutter is rounded up to an even number of them.
pub spec fn is_as_asked(gauge: Gauge, picture: Picture, settings: Settings) -> Bool {
  Settings { width, dpi, gutter, min_patch, .. } = settings
  (gauge.scale.plan_width, gauge.scale.plan_height) == (picture.width, picture.height)
    and (gauge.scale.width * inch - width.units * dpi).abs() <= inch / 2
    and 2 * (gauge.margin - 1) * inch < gutter.units * dpi <= 2 * gauge.margin * inch
    and (gauge.dpi, gauge.min_patch) == (dpi, min_patch)
}

// There's a line just if the legend asks for one.
pub spec fn is_line_as_asked(
  line: Line?,
  legend: Legend,
  gauge: Gauge,
  settings: Settings,
) -> Bool {
  found = line else return every entry in legend.entries { entry.pinned != :line }
  legend.entries.get(found.feature)?.pinned == :line and is_measured(found, gauge, settings)
}

// A length is rounded up to whole dots, and then up to whole pixels.
pub spec fn is_measured(line: Line, gauge: Gauge, settings: Settings) -> Bool {
  Settings { dpi, gutter, line_width, .. } = settings
  (pixels, dots) = (gauge.scale.plan_width, gauge.scale.width)
  line.spread == ((line_width.units * dpi).ceil_div(inch) * pixels).ceil_div(dots) / 2
    and line.reach
      == line.spread + ((gutter.units * dpi).ceil_div(2 * inch) * pixels).ceil_div(dots)
    and line.gap
      == 2 * line.spread + ((narrowest_opening.units * dpi).ceil_div(inch) * pixels).ceil_div(dots)
}

// There's a mark just if it's asked for. Its square is 6 mm to the nearest dot, is all on the
// sheet, and is around the dot that has the pixel's center. The clearing is a whole gutter larger.
pub spec fn is_mark_as_asked(marked: Mark?, gauge: Gauge, settings: Settings) -> Bool {
  spot = settings.spot else return marked is none
  Mark { disc, clearing } = marked else return false
  (scale, gutter) = (gauge.scale, 2 * gauge.margin)
  (disc.side * inch - disc_diameter.units * settings.dpi).abs() <= inch / 2
    and has_center(scale, disc.left + disc.side / 2, spot.x)
    and has_center(scale, disc.top + disc.side / 2, spot.y)
    and disc.left + disc.side <= scale.width
    and disc.top + disc.side <= scale.height
    and (clearing.left, clearing.top) == (max(disc.left - gutter, 0), max(disc.top - gutter, 0))
    and clearing.right == min(disc.left + disc.side + gutter, scale.width)
    and clearing.bottom == min(disc.top + disc.side + gutter, scale.height)
}

spec fn has_center(scale: Scale, dot: Int, pixel: Int) -> Bool {
  2 * dot * scale.plan_width <= (2 * pixel + 1) * scale.width < 2 * (dot + 1) * scale.plan_width
}

// ### What the mark spares

// The clearing has none of the line's black dots.
pub spec fn is_line_spared(marked: Mark?, drawn: Picture, line: Line?, scale: Scale) -> Bool {
  (some(placed), some(asked)) = (marked, line) else return true
  (pixels, dots) = (scale.plan_width, scale.width)
  every y in placed.clearing.top..placed.clearing.bottom {
    every x in placed.clearing.left..placed.clearing.right {
      not asked.is_near(drawn, asked.spread, x * pixels / dots, y * pixels / dots)
    }
  }
}

// Nor has it any black dot of `solid`. It may have some of its gutter.
pub spec fn is_solid_spared(
  marked: Mark?,
  picture: Picture,
  gauge: Gauge,
  assigned: [Texture],
) -> Bool {
  placed = marked else return true
  every feature in 0..min(assigned.size, max_features) {
    if assigned[feature] is :solid { is_spared(placed, picture, gauge, feature) }
  }
}

// The clearing has no dot that the gutter leaves of a feature.
pub spec fn is_spared(placed: Mark, picture: Picture, gauge: Gauge, feature: Feature) -> Bool {
  shown = render.shown(picture, gauge.scale)
  every y in placed.clearing.top..placed.clearing.bottom {
    every x in placed.clearing.left..placed.clearing.right {
      not (shown.at(x, y) == features.only(feature) and gutters.is_left(shown, gauge.margin, x, y))
    }
  }
}

// ### The sheets

// The scale says which feature is under a dot, and has no say in whether its texture is black. A
// line's strip is black just within the spread, and a mark's clearing just in its disc.
pub spec fn is_plain_map(
  map: Sheet,
  layout: Layout,
  marked: Mark?,
  gauge: Gauge,
  assigned: [Texture],
) -> Bool {
  shown = render.shown(layout.picture(), gauge.scale)
  (pixels, dots) = (gauge.scale.plan_width, gauge.scale.width)
  map.width == shown.width and map.height == shown.height and every y in 0..map.height {
    every x in 0..map.width {
      (column, row) = (x * pixels / dots, y * pixels / dots)
      if marked is some(placed) and placed.clearing.has(x, y) {
        map.is_black(x, y) == placed.disc.has(x, y)
      } else if layout.line is some(line) and line.is_near(layout.drawn, line.reach, column, row) {
        map.is_black(x, y) == line.is_near(layout.drawn, line.spread, column, row)
      } else {
        map.is_black(x, y)
          == (gutters.is_left(shown, gauge.margin, x, y)
            and is_inked(shown, assigned, gauge.dpi, x, y))
      }
    }
  }
}

pub spec fn is_inked(shown: Picture, assigned: [Texture], dpi: Dpi, x: Int, y: Int) -> Bool {
  any feature in 0..min(assigned.size, max_features) {
    shown.at(x, y) == features.only(feature) and textures.is_black(assigned[feature], dpi, x, y)
  }
}

// The key has a sample of each feature's texture, by the same formula as the map. A line's is a
// bar of its width, rounded up to dots. A mark's disc comes last.
pub spec fn is_plain_key(
  printed: Sheet,
  assigned: [Texture],
  marked: Mark?,
  dpi: Dpi,
  line_width: LineWidth,
) -> Bool {
  any items: List<Item> {
    are_items_of(items, assigned, marked, dpi, line_width) and key.has_samples(printed, items, dpi)
  }
}

pub spec fn are_items_of(
  items: [Item],
  assigned: [Texture],
  marked: Mark?,
  dpi: Dpi,
  line_width: LineWidth,
) -> Bool {
  items.size == assigned.size + Int(marked is not none) and every n, item in items {
    match assigned.get(n) {
      none => item.sample is :disc
      some(:blank) => item.sample is :outline
      some(:line) => item.sample is :bar(rows) and rows == (line_width.units * dpi).ceil_div(inch)
      some(texture) => item.sample is :texture(tile) and tile.pattern.is_of(texture, dpi)
    }
  }
}

// ### What the instructor is told

// Two features are in conflict just when they touch, and a row of the table has both textures.
// They touch if fewer pixels lie between them than the side of solid's felt square.
pub spec fn are_conflicts(
  assigned: Assignment,
  picture: Picture,
  gauge: Gauge,
  confusions: Confusions,
) -> Bool {
  reach = gauge.felt_side(:solid)
  every first in 0..max_features {
    every second in 0..max_features {
      assigned.conflicts.has(Pair { first, second })
        == (first < second
          and are_near(picture, first, second, reach)
          and are_confusable(assigned.textures, first, second, confusions))
    }
  }
}

spec fn are_confusable(
  assigned: [Texture],
  first: Int,
  second: Int,
  confusions: Confusions,
) -> Bool {
  0 <= first < assigned.size and 0 <= second < assigned.size and any group in confusions.groups {
    group.has(assigned[first]) and group.has(assigned[second])
  }
}

// Each row of too-small.csv is of one kind, and three of the kinds have just the rows that their
// rules call for. Nothing is claimed of the covered regions.
pub spec fn is_the_table(
  listed: [SmallRegion],
  layout: Layout,
  gauge: Gauge,
  assigned: [Texture],
) -> Bool {
  gauge.is_the_list(of_kind(listed, :small), layout.picture(), assigned)
    and are_lost_parts(of_kind(listed, :lost), layout)
    and are_openings(of_kind(listed, :opening), layout)
}

pub spec fn of_kind(listed: [SmallRegion], kind: Kind) -> [SmallRegion] {
  listed.filter(small => small.kind == kind)
}

// A list has each stretch of lost pixels in its right place, and nothing else.
pub spec fn are_lost_parts(list: [SmallRegion], layout: Layout) -> Bool {
  line = layout.line else return list.size == 0
  parts = lost.lost_parts(layout.drawn, layout.picture(), line.reach)
  region_rules.are_regions_of(list.map(small => small.region), parts, 0)
}

// A list has each place that the narrow openings make, and nothing else.
pub spec fn are_openings(list: [SmallRegion], layout: Layout) -> Bool {
  line = layout.line else return list.size == 0
  boxes = openings.boxes(line.alone(layout.drawn), line.feature, line.gap)
  region_rules.are_regions_of(list.map(small => small.region), boxes, 0)
}
