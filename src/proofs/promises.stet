part of promises

pub spec fn are_tiles_of(tiles: [Tile], assigned: [Texture], dpi: Dpi) -> Bool {
  tiles.size == assigned.size and every n, tile in tiles { tile.pattern.is_of(assigned[n], dpi) }
}

// As `is_plain_map`, but as the map is really drawn: a line's strip is inked like any region,
// except where it's bare.
pub spec fn is_drawn(
  map: Sheet,
  picture: Picture,
  bare: Plan?,
  marked: Mark?,
  gauge: Gauge,
  assigned: [Texture],
) -> Bool {
  shown = render.shown(picture, gauge.scale)
  map.width == shown.width and map.height == shown.height and every y in 0..map.height {
    every x in 0..map.width {
      is_printed = gutters.is_left(shown, gauge.margin, x, y)
        and is_inked(shown, assigned, gauge.dpi, x, y)
        and not (bare is some(white) and render.shown(white.picture(), gauge.scale).at(x, y) != 0)
      map.is_black(x, y) == mark.over(marked, is_printed, x, y)
    }
  }
}

// Tiles that have the textures' formulas give the plain map.
pub proof fn map_of_tiles(map: Sheet, layers: Layers, gauge: Gauge, assigned: [Texture]) {
  spec shown = layers.picture()

  require (layers.scale, layers.margin) == (gauge.scale, gauge.margin)
  require map.width == shown.width, map.height == shown.height
  require are_tiles_of(layers.tiles, assigned, gauge.dpi)
  require every y in 0..map.height {
    every x in 0..map.width { map.is_black(x, y) == layers.is_black(x, y) }
  }

  claim is_drawn(map, layers.plan.picture(), layers.bare, layers.marked, gauge, assigned)

  prove every y in 0..map.height {
    every x in 0..map.width {
      render.is_inked(shown.at(x, y), layers.tiles, x, y)
        == is_inked(shown, assigned, gauge.dpi, x, y)
    }
  }
}

// The strip is wide enough that the gutter takes no dot within the spread.
proof fn line_is_left(
  drawn: Picture,
  line: Line,
  settings: Settings,
  gauge: Gauge,
  x: Int,
  y: Int,
) {
  spec shown = render.shown(line.with_strip(drawn), gauge.scale)
  spec (pixels, dots) = (gauge.scale.plan_width, gauge.scale.width)
  spec (column, row) = (x * pixels / dots, y * pixels / dots)

  require is_as_asked(gauge, drawn, settings),
    is_measured(line, gauge, settings),
    shown.has_pixel(x, y)

  claim if line.is_near(drawn, line.spread, column, row) {
    line.is_near(drawn, line.reach, column, row)
      and shown.at(x, y) == features.only(line.feature)
      and gutters.is_left(shown, gauge.margin, x, y)
  }

  half = (gauge.margin * pixels).ceil_div(dots)
  prove line.reach == line.spread + half, half >= 0
  if line.is_near(drawn, line.spread, column, row) {
    prove every near_y in max(y - gauge.margin, 0)..min(y + gauge.margin + 1, shown.height) {
      every near_x in max(x - gauge.margin, 0)..min(x + gauge.margin + 1, shown.width) {
        shown.at(near_x, near_y) == features.only(line.feature)
      }
    } by {
      paper.pixels_under(gauge.scale, x, near_x, gauge.margin)
      paper.pixels_under(gauge.scale, near_x, x, gauge.margin)
      paper.pixels_under(gauge.scale, y, near_y, gauge.margin)
      paper.pixels_under(gauge.scale, near_y, y, gauge.margin)
      paper.pixel_in_plan(gauge.scale, near_x, near_y)
      prove line.is_near(drawn, line.reach, near_x * pixels / dots, near_y * pixels / dots)
    }
  }
}

// Inking a strip, but for its bare sides, gives the plain map.
pub proof fn map_of_strip(
  map: Sheet,
  drawn: Picture,
  made: Strip,
  marked: Mark?,
  settings: Settings,
  gauge: Gauge,
  assigned: [Texture],
) {
  spec line = made.line
  spec shown = render.shown(line.with_strip(drawn), gauge.scale)
  spec (pixels, dots) = (gauge.scale.plan_width, gauge.scale.width)

  require is_as_asked(gauge, drawn, settings), is_measured(line, gauge, settings)
  require made.is_of(line, drawn), assigned.get(line.feature) == :line
  require is_drawn(map, made.plan.picture(), made.bare, marked, gauge, assigned)

  claim is_plain_map(map, Layout { drawn, line }, marked, gauge, assigned)

  bare = render.shown(made.bare.picture(), gauge.scale)
  prove every y in 0..map.height {
    every x in 0..map.width {
      (column, row) = (x * pixels / dots, y * pixels / dots)
      (bare.at(x, y) != 0) == line.is_bare(drawn, column, row)
        and if line.is_near(drawn, line.spread, column, row) {
          gutters.is_left(shown, gauge.margin, x, y) and is_inked(shown, assigned, gauge.dpi, x, y)
        }
    }
  } by {
    paper.pixel_in_plan(gauge.scale, x, y)
    line_is_left(drawn, line, settings, gauge, x, y)
    prove textures.is_black(assigned[line.feature], gauge.dpi, x, y)
  }
}

// The gutter leaves a dot of each square of the plan that the margins make.
proof fn dot_is_left(picture: Picture, gauge: Gauge, margins: Margins, x: Int, y: Int) {
  spec shown = render.shown(picture, gauge.scale)
  spec (pixels, dots) = (gauge.scale.plan_width, gauge.scale.width)
  spec (left, top) = (x - margins.before, y - margins.before)
  spec dot_x = gauge.scale.first_left(left, gauge.margin)
  spec dot_y = gauge.scale.first_left(top, gauge.margin)

  require (pixels, gauge.scale.plan_height) == (picture.width, picture.height),
    gauge.leaves_a_dot(margins)
  require picture.has_pixel(x, y), gutters.is_inside(picture, margins, x, y)

  claim shown.has_pixel(dot_x, dot_y), shown.at(dot_x, dot_y) == picture.at(x, y)
  claim gutters.is_left(shown, gauge.margin, dot_x, dot_y)
  claim left <= dot_x * pixels / dots <= x + margins.after
  claim top <= dot_y * pixels / dots <= y + margins.after

  prove shown.width == (picture.width * dots).ceil_div(pixels),
    shown.height == (picture.height * dots).ceil_div(pixels)
  paper.dot_between(gauge.scale, picture.width, left, x, x + margins.after + 1, gauge.margin)
  paper.dot_between(gauge.scale, picture.height, top, y, y + margins.after + 1, gauge.margin)
  prove max(left, 0) <= dot_x * pixels / dots < min(x + margins.after + 1, picture.width)
  prove max(top, 0) <= dot_y * pixels / dots < min(y + margins.after + 1, picture.height)
  prove picture.at(dot_x * pixels / dots, dot_y * pixels / dots) == picture.at(x, y)
}
