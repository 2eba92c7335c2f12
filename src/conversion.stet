// The whole job, from a plan that's been matched to its legend to the sheets to print and what's
// wrong with them.
import parallel
import ./assignment { Assignment }
import ./confusions { Confusions }
import ./doubts { Doubts }
import ./key { Item, Sample }
import ./legend { Entry, Legend }
import ./listing
import ./mark { Mark }
import ./matching { Matched }
import ./paper { Scale }
import ./pictures { Picture }
import ./promises
import ./raised { Layout, Line }
import ./render { Layers }
import ./runs { Plan }
import ./scene { Scene }
import ./settings { Settings }
import ./sheet { Sheet }
import ./textures { Pattern, Texture }
import ./tile { Tile }
import ./too_small { Gauge, SmallRegion }
import ./touching

pub data Conversion {
  map: Sheet,
  key: Sheet,
  gauge: Gauge,
  line: Line?,
  marked: Mark?,
  entries: List<Entry>,
  assigned: Assignment,
  listed: List<SmallRegion>,  // the rows of too-small.csv
  doubts: Doubts,
}

pub spec fn Conversion.layout(self, drawn: Picture) -> Layout { Layout { drawn, line: @line } }

// The sheet that would have more dots on a side than a sheet can.
pub type TooLarge = map | key

pub fn convert(
  matched: Matched,
  legend: Legend,
  confusions: Confusions,
  settings: Settings,
) -> Conversion {
  spec drawn = matched.plan.picture()

  // The scale, the line and the mark are those that were asked for.
  claim if succeeds {
    promises.is_as_asked(result.gauge, result.layout(drawn).picture(), settings)
      and promises.is_line_as_asked(result.line, legend, result.gauge, settings)
      and promises.is_mark_as_asked(result.marked, result.gauge, settings)
  }

  // Both sheets have the plain version's dots.
  claim if succeeds {
    Conversion { gauge, marked, assigned, .. } = result
    promises.is_plain_map(result.map, result.layout(drawn), marked, gauge, assigned.textures)
      and promises.is_plain_key(
        result.key, assigned.textures, marked, settings.dpi, settings.line_width,
      )
  }

  // The mark opens no wall.
  claim if succeeds {
    Conversion { gauge, marked, assigned, .. } = result
    promises.is_line_spared(marked, drawn, result.line, gauge.scale)
      and promises.is_solid_spared(marked, result.layout(drawn).picture(), gauge, assigned.textures)
  }

  // The report gets the conflicts, the rows to list, the legend's names, and all the doubts about
  // the plan's colors.
  claim if succeeds {
    Conversion { gauge, assigned, .. } = result
    promises.are_conflicts(assigned, result.layout(drawn).picture(), gauge, confusions)
      and promises.is_the_table(result.listed, result.layout(drawn), gauge, assigned.textures)
      and result.entries == legend.entries
      and result.doubts == matched.doubts
  }

  gauge = gauge_for(matched.plan, settings)
  scene = Scene(matched.plan, legend, gauge, settings)
  assigned = assign_textures(scene.plan(), legend, confusions, gauge)
  (sheets, survey) = parallel.both_complete(
    () => draw_sheets(scene, legend, assigned.textures, settings),
    () => gauge.survey(scene.plan(), assigned.textures),
  )

  Conversion {
    map: take sheets.map,
    key: take sheets.key,
    listed: listing.list(scene, survey, assigned.textures),
    gauge,
    line: scene.line(),
    marked: scene.marked,
    entries: legend.entries,
    assigned,
    doubts: matched.doubts,
  }
}

fn gauge_for(drawn: Plan, settings: Settings) -> Gauge {
  claim if succeeds { promises.is_as_asked(result, drawn.picture(), settings) }

  Settings { width, dpi, gutter, min_patch, .. } = settings
  scale = Scale.to_width(drawn.width, drawn.height, paper.dots(width, dpi)) else fail TooLarge.map
  Gauge { scale, dpi, margin: paper.dots_covering(gutter, dpi).ceil_div(2), min_patch }
}

fn assign_textures(plan: Plan, legend: Legend, confusions: Confusions, gauge: Gauge) -> Assignment {
  claim promises.are_conflicts(result, plan.picture(), gauge, confusions)
  claim every n, entry in legend.entries {
    (result.textures.get(n) == :line) == (entry.pinned == :line)
      and (result.textures.get(n) == :solid) == (entry.pinned == :solid)
  }

  // Features touch unless there's room between them for a wall that can be felt.
  neighbors = touching.pairs(plan, gauge.felt_side(:solid))
  assignment.assign(legend.entries.map(entry => entry.pinned), neighbors, confusions)
}

type Sheets { map: Sheet, key: Sheet }

fn draw_sheets(scene: Scene, legend: Legend, assigned: [Texture], settings: Settings) -> Sheets {
  require assigned.size == legend.entries.size
  proved require promises.is_as_asked(scene.gauge, scene.drawn.picture(), settings)
  proved require if scene.line() is some(line) {
    promises.is_measured(line, scene.gauge, settings) and assigned.get(line.feature) == :line
  }

  claim if succeeds {
    promises.is_plain_map(result.map, scene.layout(), scene.marked, scene.gauge, assigned)
      and promises.is_plain_key(
        result.key, assigned, scene.marked, settings.dpi, settings.line_width,
      )
  }

  (Gauge { scale, dpi, margin, .. }, marked) = (scene.gauge, scene.marked)

  // Both sheets are drawn from this one list, which is what makes the key match.
  tiles = parallel.filled_by(assigned.size, n => Tile(Pattern(assigned[n], dpi)))
  layers = Layers { plan: scene.plan(), scale, tiles, margin, bare: scene.bare(), marked }
  map = render.map(layers)
  proof {
    promises.map_of_tiles(map, layers, scene.gauge, assigned)
    if scene.strip is some(made) {
      promises.map_of_strip(
        map,
        scene.drawn.picture(),
        made,
        marked,
        settings,
        scene.gauge,
        assigned,
      )
    }
  }

  items = key_items(tiles, legend, marked, paper.dots_covering(settings.line_width, dpi))
  key_sheet = key.draw(items, dpi) catch key.TooLong(_) { fail TooLarge.key }
  Sheets { map, key: key_sheet }
}

fn key_items(take tiles: List<Tile>, legend: Legend, marked: Mark?, line_dots: Size) -> List<Item> {
  claim result.size == tiles.size + Int(marked is not none)
  claim every n, item in result {
    item.sample == if n < tiles.size { Sample.of(tiles[n], line_dots) } else { :disc }
  }

  var items = List<Item>()
  for feature, tile in take tiles {
    items.push(Item { sample: Sample.of(tile, line_dots), label: legend.entries[feature].label })
  }

  if marked is not none { items.push(Item { sample: :disc, label: mark.label }) }
  items
}
