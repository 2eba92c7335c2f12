// The whole job, from a plan that's been matched to its legend to the sheets to print and what's
// wrong with them.
import parallel
import ./assignment { Assignment }
import ./confusions { Confusions }
import ./covered
import ./doubts { Doubts }
import ./key { Item, Sample }
import ./legend { Entry, Legend }
import ./lost
import ./mark { Mark }
import ./matching { Matched }
import ./openings
import ./paper { Scale }
import ./promises
import ./raised { Layout, Line, Strip }
import ./region_rules
import ./regions
import ./render { Layers }
import ./runs { Plan }
import ./scene { Scene }
import ./settings { Settings }
import ./sheet { Sheet }
import ./textures { Pattern, Texture }
import ./tile { Tile }
import ./too_small { Gauge, SmallRegion }
import ./touching

pub data Conversion {
  map: Sheet,
  key: Sheet,
  gauge: Gauge,
  line: Line?,
  marked: Mark?,
  entries: List<Entry>,
  assigned: Assignment,
  small: List<SmallRegion>,
  lost: List<SmallRegion>,
  openings: List<SmallRegion>,
  covered: List<SmallRegion>,
  doubts: Doubts,
}

// The sheet that would have more dots on a side than a sheet can.
pub type TooLarge = map | key

pub fn convert(
  matched: Matched,
  legend: Legend,
  confusions: Confusions,
  settings: Settings,
) -> Conversion {
  claim if succeeds {
    layout = Layout { drawn: matched.plan.picture(), line: result.line }
    promises.is_as_asked(result.gauge, layout.picture(), settings)
      and promises.is_line_as_asked(result.line, legend, result.gauge, settings)
      and promises.is_plain_map(
        result.map, layout, result.marked, result.gauge, result.assigned.textures,
      )
      and promises.is_plain_key(
        result.key, result.assigned.textures, result.marked, settings.dpi, settings.line_width,
      )
      and promises.are_conflicts(result.assigned, layout.picture(), result.gauge, confusions)
      and result.gauge.is_the_list(result.small, layout.picture(), result.assigned.textures)
  }

  claim if succeeds {
    layout = Layout { drawn: matched.plan.picture(), line: result.line }
    promises.are_lost_parts(result.lost, layout) and promises.are_openings(result.openings, layout)
  }

  claim if succeeds {
    promises.is_mark_as_asked(result.marked, result.gauge, settings)
      and promises.is_line_spared(
        result.marked,
        matched.plan.picture(),
        result.line,
        result.gauge.scale,
      )
  }

  claim if succeeds {
    layout = Layout { drawn: matched.plan.picture(), line: result.line }
    promises.is_solid_spared(
      result.marked,
      layout.picture(),
      result.gauge,
      result.assigned.textures,
    )
  }

  // The report gets the legend's names, and all the doubts about the plan's colors.
  claim if succeeds {
    result.entries == legend.entries and result.doubts == matched.doubts
  }

  gauge = gauge_for(matched.plan, settings)
  scene = Scene(matched.plan, legend, gauge, settings)
  assigned = assign_textures(scene.plan(), legend, confusions, gauge)
  (sheets, survey) = parallel.both_complete(
    () => draw_sheets(scene, legend, assigned.textures, settings),
    () => gauge.survey(scene.plan(), assigned.textures),
  )

  var measured = survey
  covered_regions = if scene.marked is some(placed) {
    covered.apply(placed, scene.plan(), edit measured, gauge, assigned.textures)
  } else {
    []
  }

  (lost_parts, places) = if scene.strip is some(made) {
    (list_lost(scene.drawn, made, assigned.textures, gauge), list_openings(made, gauge))
  } else {
    ([], [])
  }

  Conversion {
    map: take sheets.map,
    key: take sheets.key,
    small: take measured.small,
    lost: lost_parts,
    openings: places,
    covered: covered_regions,
    gauge,
    line: scene.line(),
    marked: scene.marked,
    entries: legend.entries,
    assigned,
    doubts: matched.doubts,
  }
}

fn gauge_for(drawn: Plan, settings: Settings) -> Gauge {
  claim if succeeds { promises.is_as_asked(result, drawn.picture(), settings) }

  Settings { width, dpi, gutter, min_patch, .. } = settings
  scale = Scale.to_width(drawn.width, drawn.height, paper.dots(width, dpi)) else fail TooLarge.map
  Gauge { scale, dpi, margin: paper.dots_covering(gutter, dpi).ceil_div(2), min_patch }
}

fn assign_textures(plan: Plan, legend: Legend, confusions: Confusions, gauge: Gauge) -> Assignment {
  claim promises.are_conflicts(result, plan.picture(), gauge, confusions)
  claim every n, entry in legend.entries {
    (result.textures.get(n) == :line) == (entry.pinned == :line)
      and (result.textures.get(n) == :solid) == (entry.pinned == :solid)
  }

  // Features touch unless there's room between them for a wall that can be felt.
  neighbors = touching.pairs(plan, gauge.felt_side(:solid))
  assignment.assign(legend.entries.map(entry => entry.pinned), neighbors, confusions)
}

fn list_lost(drawn: Plan, made: Strip, assigned: [Texture], gauge: Gauge) -> List<SmallRegion> {
  proved require drawn.picture().is_full(),
    made.plan.picture().is_full(),
    made.is_of(made.line, drawn.picture())
  claim promises.are_lost_parts(result, Layout { drawn: drawn.picture(), line: made.line })

  found = regions.find(lost.find(drawn, made.plan, made.line.reach), 0)
  found.map(region => {
    SmallRegion { region, patch: 0, needed: gauge.needed(assigned[region.feature]) }
  })
}

fn list_openings(made: Strip, gauge: Gauge) -> List<SmallRegion> {
  spec boxes = openings.boxes(made.alone.picture(), made.line.feature, made.line.gap)
  claim region_rules.are_regions_of(result.map(small => small.region), boxes, 0)

  found = openings.find(made.alone, made.line.feature, made.line.gap)
  found.map(place => {
    patch = made.line.printed_opening(place.between, gauge)
    SmallRegion { region: place.region, patch, needed: raised.min_opening }
  })
}

type Sheets { map: Sheet, key: Sheet }

fn draw_sheets(scene: Scene, legend: Legend, assigned: [Texture], settings: Settings) -> Sheets {
  require assigned.size == legend.entries.size
  proved require promises.is_as_asked(scene.gauge, scene.drawn.picture(), settings)
  proved require if scene.line() is some(line) {
    promises.is_measured(line, scene.gauge, settings) and assigned.get(line.feature) == :line
  }

  claim if succeeds {
    promises.is_plain_map(result.map, scene.layout(), scene.marked, scene.gauge, assigned)
      and promises.is_plain_key(
        result.key, assigned, scene.marked, settings.dpi, settings.line_width,
      )
  }

  (Gauge { scale, dpi, margin, .. }, marked) = (scene.gauge, scene.marked)

  // Both sheets are drawn from this one list, which is what makes the key match.
  tiles = parallel.map(assigned, texture => Tile(Pattern(texture, dpi)))
  layers = Layers { plan: scene.plan(), scale, tiles, margin, bare: scene.bare(), marked }
  map = render.map(layers)
  proof {
    promises.map_of_tiles(map, layers, scene.gauge, assigned)
    if scene.strip is some(made) {
      promises.map_of_strip(
        map,
        scene.drawn.picture(),
        made,
        marked,
        settings,
        scene.gauge,
        assigned,
      )
    }
  }

  items = key_items(tiles, legend, marked, paper.dots_covering(settings.line_width, dpi))
  key_sheet = key.draw(items, dpi) catch key.TooLong(_) { fail TooLarge.key }
  prove promises.are_items_of(items, assigned, marked, dpi, settings.line_width)
  Sheets { map, key: key_sheet }
}

fn key_items(take tiles: List<Tile>, legend: Legend, marked: Mark?, line_dots: Size) -> List<Item> {
  claim result.size == tiles.size + Int(marked is not none)
  claim every n, item in result {
    item.sample == if n < tiles.size { Sample.of(tiles[n], line_dots) } else { :disc }
  }

  var items = List<Item>()
  for feature, tile in take tiles {
    items.push(Item { sample: Sample.of(tile, line_dots), label: legend.entries[feature].label })
  }

  if marked is not none { items.push(Item { sample: :disc, label: mark.label }) }
  items
}
