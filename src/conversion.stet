// The whole job, from a plan that's been matched to its legend to the sheets to print and what's
// wrong with them.
import parallel
import ./assignment { Assignment }
import ./confusions { Confusions }
import ./covered
import ./doubts { Doubts }
import ./key { Item, Sample }
import ./legend { Entry, Legend }
import ./lost
import ./mark { Mark, Misplaced, Spot }
import ./matching { Matched }
import ./openings
import ./paper { Dpi, Mm, Scale }
import ./promises
import ./raised { Layout, Line, LineWidth, Raised }
import ./region_rules
import ./regions
import ./render { Layers }
import ./runs { Plan }
import ./sheet { Sheet }
import ./textures { Pattern, Texture }
import ./tile { Tile }
import ./too_small { Gauge, MinPatch, SmallRegion }
import ./touching

pub type Width = Mm where 1 <= it <= 10_000
pub type Gutter = Mm where 0.1 <= it <= 20

pub data Settings {
  width: Width,
  dpi: Dpi,
  gutter: Gutter,
  min_patch: MinPatch,
  line_width: LineWidth,
  spot: Spot? = none,
}

pub data Conversion {
  map: Sheet,
  key: Sheet,
  gauge: Gauge,
  line: Line?,
  marked: Mark?,
  entries: List<Entry>,
  assigned: Assignment,
  small: List<SmallRegion>,
  lost: List<SmallRegion>,
  openings: List<SmallRegion>,
  covered: List<SmallRegion>,
  doubts: Doubts,
}

// The sheet that would have more dots on a side than a sheet can.
pub type TooLarge = map | key

pub fn convert(
  matched: Matched,
  legend: Legend,
  confusions: Confusions,
  settings: Settings,
) -> Conversion {
  claim if succeeds {
    layout = Layout { drawn: matched.plan.picture(), line: result.line }
    promises.is_as_asked(result.gauge, layout.picture(), settings)
      and promises.is_line_as_asked(result.line, legend, result.gauge, settings)
      and promises.is_plain_map(
        result.map, layout, result.marked, result.gauge, result.assigned.textures,
      )
      and promises.is_plain_key(
        result.key, result.assigned.textures, result.marked, settings.dpi, settings.line_width,
      )
      and promises.are_conflicts(result.assigned, layout.picture(), result.gauge, confusions)
      and result.gauge.is_the_list(result.small, layout.picture(), result.assigned.textures)
  }

  claim if succeeds {
    layout = Layout { drawn: matched.plan.picture(), line: result.line }
    promises.are_lost_parts(result.lost, layout) and promises.are_openings(result.openings, layout)
  }

  claim if succeeds {
    promises.is_mark_as_asked(result.marked, result.gauge, settings)
      and promises.is_line_spared(
        result.marked,
        matched.plan.picture(),
        result.line,
        result.gauge.scale,
      )
  }

  claim if succeeds {
    layout = Layout { drawn: matched.plan.picture(), line: result.line }
    promises.is_solid_spared(
      result.marked,
      layout.picture(),
      result.gauge,
      result.assigned.textures,
    )
  }

  // The report gets the legend's names, and all the doubts about the plan's colors.
  claim if succeeds {
    result.entries == legend.entries and result.doubts == matched.doubts
  }

  Settings { width, dpi, gutter, min_patch, line_width, .. } = settings
  drawn = matched.plan
  scale = Scale.to_width(drawn.width, drawn.height, paper.dots(width, dpi)) else fail TooLarge.map
  margin = paper.dots_covering(gutter, dpi).ceil_div(2)
  gauge = Gauge { scale, dpi, margin, min_patch }
  line = find_line(legend, gauge, settings)
  marked = place_mark(drawn, line, gauge, settings)
  widened = line.map(asked => asked.raise(drawn))
  plan = if widened is some(made) { made.plan } else { drawn }
  assigned = assign_textures(plan, legend, confusions, gauge)
  refuse_to_cut_solid(plan, marked, gauge, assigned.textures)
  (sheets, survey) = parallel.both_complete(
    () => draw_sheets(plan, widened?.bare, marked, legend, assigned.textures, gauge, line_width),
    () => gauge.survey(plan, assigned.textures),
  )

  Sheets { map, key: key_sheet } = take sheets
  proof if widened is some(made) {
    promises.map_of_strip(map, drawn.picture(), made, marked, settings, gauge, assigned.textures)
  }

  var measured = survey
  covered_regions = if marked is some(placed) {
    covered.apply(placed, plan, edit measured, gauge, assigned.textures)
  } else {
    []
  }

  Conversion {
    map,
    key: key_sheet,
    small: take measured.small,
    lost: if widened is some(made) { list_lost(drawn, made, assigned.textures, gauge) } else { [] },
    openings: if widened is some(made) { list_openings(made, gauge) } else { [] },
    covered: covered_regions,
    gauge,
    line,
    marked,
    entries: legend.entries,
    assigned,
    doubts: matched.doubts,
  }
}

fn find_line(legend: Legend, gauge: Gauge, settings: Settings) -> Line? {
  proved require gauge.dpi == settings.dpi,
    gauge.margin == (settings.gutter.units * settings.dpi).ceil_div(2 * 2540)
  claim promises.is_line_as_asked(result, legend, gauge, settings)

  Line(try legend.line(), settings.line_width, gauge)
}

fn place_mark(drawn: Plan, line: Line?, gauge: Gauge, settings: Settings) -> Mark? {
  proved require gauge.dpi == settings.dpi, drawn.picture().is_full()
  claim if succeeds {
    promises.is_mark_as_asked(result, gauge, settings)
      and promises.is_line_spared(result, drawn.picture(), line, gauge.scale)
  }

  placed = mark.place(try settings.spot, gauge)
  if line is some(asked) and placed.cuts(asked, drawn, gauge.scale) { fail Misplaced.on_line }
  placed
}

// A gap in a solid wall would feel like a doorway, just as one in the line would.
fn refuse_to_cut_solid(plan: Plan, marked: Mark?, gauge: Gauge, assigned: [Texture]) {
  proved require plan.picture().is_full()
  claim succeeds == promises.is_solid_spared(marked, plan.picture(), gauge, assigned)

  placed = marked else return
  for feature, texture in assigned {
    if texture is not :solid { continue }
    if render.leaves_any(plan, gauge.scale, gauge.margin, feature, placed.clearing) {
      fail Misplaced.on_solid
    }
  }
}

fn assign_textures(plan: Plan, legend: Legend, confusions: Confusions, gauge: Gauge) -> Assignment {
  claim promises.are_conflicts(result, plan.picture(), gauge, confusions)
  claim every n, entry in legend.entries {
    (result.textures.get(n) == :line) == (entry.pinned == :line)
  }

  // Features touch unless there's room between them for a wall that can be felt.
  neighbors = touching.pairs(plan, gauge.felt_side(:solid))
  assignment.assign(legend.entries.map(entry => entry.pinned), neighbors, confusions)
}

fn list_lost(drawn: Plan, made: Raised, assigned: [Texture], gauge: Gauge) -> List<SmallRegion> {
  proved require drawn.picture().is_full(),
    made.plan.picture().is_full(),
    made.is_of(made.line, drawn.picture())
  claim promises.are_lost_parts(result, Layout { drawn: drawn.picture(), line: made.line })

  found = regions.find(lost.find(drawn, made.plan, made.line.reach), 0)
  found.map(region => {
    SmallRegion { region, patch: 0, needed: gauge.needed(assigned[region.feature]) }
  })
}

fn list_openings(made: Raised, gauge: Gauge) -> List<SmallRegion> {
  spec boxes = openings.boxes(made.alone.picture(), made.line.feature, made.line.gap)
  claim region_rules.are_regions_of(result.map(small => small.region), boxes, 0)

  found = openings.find(made.alone, made.line.feature, made.line.gap)
  found.map(place => {
    patch = made.line.printed_opening(place.between, gauge)
    SmallRegion { region: place.region, patch, needed: raised.min_opening }
  })
}

type Sheets { map: Sheet, key: Sheet }

fn draw_sheets(
  plan: Plan,
  bare: Plan?,
  marked: Mark?,
  legend: Legend,
  assigned: [Texture],
  gauge: Gauge,
  line_width: LineWidth,
) -> Sheets {
  require assigned.size == legend.entries.size
  proved require plan.picture().is_full()
  claim if succeeds {
    promises.is_drawn(result.map, plan.picture(), bare, marked, gauge, assigned)
      and promises.is_plain_key(result.key, assigned, marked, gauge.dpi, line_width)
  }

  Gauge { scale, dpi, margin, .. } = gauge

  // Both sheets are drawn from this one list, which is what makes the key match.
  tiles = parallel.map(assigned, texture => Tile(Pattern(texture, dpi)))
  layers = Layers { plan, scale, tiles, margin, bare, marked }
  map = render.map(layers)
  proof promises.map_of_tiles(map, layers, gauge, assigned)
  items = key_items(tiles, legend, marked, paper.dots_covering(line_width, dpi))
  key_sheet = key.draw(items, dpi) catch key.TooLong(_) { fail TooLarge.key }
  prove promises.are_items_of(items, assigned, marked, dpi, line_width)
  Sheets { map, key: key_sheet }
}

fn key_items(take tiles: List<Tile>, legend: Legend, marked: Mark?, line_dots: Size) -> List<Item> {
  claim result.size == tiles.size + Int(marked is not none)
  claim every n, item in result {
    item.sample == if n < tiles.size { Sample.of(tiles[n], line_dots) } else { :disc }
  }

  var items = List<Item>()
  for feature, tile in take tiles {
    items.push(Item { sample: Sample.of(tile, line_dots), label: legend.entries[feature].label })
  }

  if marked is not none { items.push(Item { sample: :disc, label: mark.label }) }
  items
}
