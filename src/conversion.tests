import random { Rng }
import ./confusions
import ./joins { Area }
import ./legend
import ./mark { Misplaced, Spot }
import ./paper { Mm }
import ./pixels { Raster }
import ./plain
import ./regions { Region }
import ./samples

const rooms_legend = """
  color,name,texture
  red,Produce,dots_fine
  blue,Fish,dots_coarse
  black,Wall,solid
  lime,Curb,grid_fine
  """

// Two rooms lie side by side, one above the other, or corner to corner, with any lines between
// them. At 150 dpi, a wall needs nine dots inside its gutter to be felt.
test "rooms conflict just when a wall between them couldn't be felt, at any scale" (seed: u32) {
  var rng = random.new(seed)
  (meanings, gap) = (legend.parse(rooms_legend), 1 + rng.below(30))
  (across, down) = each((1, 0), (0, 1), (1, 1))
  (side, stripe) = (gap + 6, 2 + rng.below(gap))
  picture = plain.raster(side, side, (x, y) => {
    is_first = across * x < 3 and down * y < 3
    is_second = across * (side - 1 - x) < 3 and down * (side - 1 - y) < 3
    name = if is_first {
      0
    } else if is_second {
      1
    } else {
      2 + (across * x + down * y) / stripe % 2
    }

    meanings.swatches[name].color
  })

  // The gap is from 0.5 to 5 mm on paper, and `--width` is never under 1 mm.
  width = Mm.units(max((50 + rng.below(450)) * side / gap, 100))
  matched = samples.matched(picture, meanings.swatches)
  made = convert(matched, meanings, confusions.parse("dots_fine,dots_coarse"), Settings {
    width,
    dpi: 150,
    gutter: Mm.units(10 + rng.below(200)),
    min_patch: 6,
    line_width: 1.5,
  })

  (felt, is_told) = (2 * made.gauge.margin + 9, not made.assigned.conflicts.is_empty())
  expect is_told == (gap * made.map.width / side < felt)

  shown = plain.scaled(samples.as_pixels(matched.plan), made.map.width)
  if plain.touching(shown, felt).has((0, 1)) { expect is_told }
}

test "a mark is refused just when it would take a dot of the line, at any scale" (seed: u32) {
  var rng = random.new(seed)
  (meanings, side) =
    (legend.parse("color,name,texture\nwhite,Hall,blank\nblack,Wall,line"), each(9, 90, 400))
  (wall_x, wall_y) = (rng.below(side), rng.below(side))
  picture =
    plain.raster(side, side, (x, y) => if (x, y) == (wall_x, wall_y) { u32(0) } else { 0xffffff })
  (matched, no_table) = (samples.matched(picture, meanings.swatches), confusions.parse(""))
  line_width = Mm.units(50 + rng.below(450))
  settings = Settings { width: 25.4, dpi: 150, gutter: 1, min_patch: 6, line_width }
  unmarked = convert(matched, meanings, no_table, settings)

  spot = Spot { x: side / 4 + rng.below(side / 2), y: side / 4 + rng.below(side / 2) }
  Mark { disc, clearing } = mark.place(spot, unmarked.gauge)
  dots = samples.black_dots(unmarked.map)
  is_cut = any y in clearing.top..clearing.bottom {
    dots.row(y)[clearing.left..clearing.right].has(true)
  }

  if is_cut {
    expect convert(matched, meanings, no_table, Settings {
      ..settings,
      spot,
    }) fails Misplaced.on_line
  } else {
    made = convert(matched, meanings, no_table, Settings { ..settings, spot })
    expect samples.black_dots(made.map) == plain.marked(dots, disc.left, disc.top, 35, 6)
  }
}

// Boxes of up to a third of the plan's side, and specks, in any of a legend's colors.
fn any_boxes(edit rng: Rng, side: Int, meanings: Legend) -> Raster<u32> {
  var pixels = List.filled(side * side, meanings.swatches[0].color)
  for _ in 0..40 {
    longest = if rng.below(2) == 0 { 1 } else { side / 3 }
    (left, top) = (rng.below(side), rng.below(side))
    right = min(left + 1 + rng.below(longest), side)
    color = meanings.swatches[rng.below(meanings.swatches.size)].color
    for y in top..min(top + 1 + rng.below(longest), side) {
      pixels[y * side + left..y * side + right].fill(color)
    }
  }

  Raster { width: side, height: side, pixels }
}

test "a mark is refused just when it would take a dot of solid, at any scale" (seed: u32) {
  var rng = random.new(seed)
  meanings = legend.parse("color,name,texture\nwhite,Hall,blank\nblack,Wall,solid\nred,Shop,")
  (side, no_table) = (each(9, 90, 200), confusions.parse(""))
  matched = samples.matched(any_boxes(edit rng, side, meanings), meanings.swatches)
  gutter = Mm.units(10 + rng.below(200))
  settings = Settings { width: 25.4, dpi: 150, gutter, min_patch: 6, line_width: 1.5 }
  gauge = convert(matched, meanings, no_table, settings).gauge
  walls =
    plain.map(samples.as_pixels(matched.plan), 150, [:blank, :solid, :blank], 150, gauge.margin)

  for _ in 0..4 {
    spot = Spot { x: side / 6 + rng.below(side * 2 / 3), y: side / 6 + rng.below(side * 2 / 3) }
    clearing = mark.place(spot, gauge).clearing
    is_cut = any y in clearing.top..clearing.bottom {
      walls.row(y)[clearing.left..clearing.right].has(true)
    }

    _ = convert(matched, meanings, no_table, Settings { ..settings, spot }) catch :on_solid {
      expect is_cut
      continue
    }

    expect not is_cut
  }
}

// The regions and the narrow parts in which the clearing leaves no square as large as their patch.
fn plainly_spoiled(plan: Raster<u16>, unmarked: Conversion, clearing: Area) -> List<Region> {
  Gauge { scale, margin, .. } = unmarked.gauge
  margins = unmarked.gauge.plan_margins()
  sides = unmarked.assigned.textures.map(texture => Int(unmarked.gauge.felt_side(texture)))
  [plan, plain.narrows(plan, margins.before, margins.after, sides)].flat_map(picture => {
    found = plain.find_regions(picture)
    var is_kept = List.filled(found.size, false)
    for n, number in plain.numbers(picture, false).pixels {
      if number < 0 or is_kept[number] { continue }
      patch = found[number].square * scale.width / plan.width - 2 * margin
      (x, y) = (n % plan.width, n / plan.width)
      is_kept[number] = plain.has_patch(picture, scale.width, margin, clearing, patch, x, y)
    }

    List.filled_by(found.size, n => n).filter(n => not is_kept[n]).map(n => found[n])
  })
}

// Whether the map has a square of dots in a row's place that's all its own, as large as its patch,
// and taken by neither the gutter nor the clearing.
fn is_on_paper(small: SmallRegion, plan: Raster<u16>, made: Conversion, clearing: Area) -> Bool {
  (region, Gauge { scale, margin, dpi, .. }) = (small.region, made.gauge)
  near = plain.spread(plain.scaled(plan, scale.width), margin)
  left = plain.raster(near.width, near.height, (x, y) => {
    is_cleared = clearing.left <= x < clearing.right and clearing.top <= y < clearing.bottom
    is_inside = region.left <= x * plan.width / scale.width < region.right
      and region.top <= y * plan.width / scale.width < region.bottom
    u16(is_inside and not is_cleared and plain.pixel(near, x, y) == u16(1) << region.feature)
  })

  plain.find_regions(left).any(piece => paper.millimeters(piece.square, dpi) >= small.patch)
}

test "a mark changes a row just by the patch that it takes, at any scale" (seed: u32) {
  set_time_limit(120s)
  var rng = random.new(seed)
  meanings = legend.parse("color,name,texture\nwhite,Hall,blank\nblue,Fish,\nred,Shop,")
  (side, no_table) = (each(12, 45, 130), confusions.parse(""))
  matched = samples.matched(any_boxes(edit rng, side, meanings), meanings.swatches)
  (gutter, min_patch) = (Mm.units(10 + rng.below(100)), Mm.units(100 + rng.below(500)))
  settings = Settings { width: 16.93, dpi: 150, gutter, min_patch, line_width: 1.5 }
  spot = Spot { x: side / 4 + rng.below(side / 2), y: side / 4 + rng.below(side / 2) }
  unmarked = convert(matched, meanings, no_table, settings)
  made = convert(matched, meanings, no_table, Settings { ..settings, spot })

  (plan, clearing) = (samples.as_pixels(matched.plan), mark.place(spot, made.gauge).clearing)
  listed = made.listed.filter(small => small.kind is not :covered)
  for small in listed {
    if small.patch > 0 and small.region.feature != 0 {
      expect is_on_paper(small, plan, made, clearing)
    }
  }

  spoiled = plainly_spoiled(plan, unmarked, clearing).filter(region => region.feature != 0)
  expect listed == unmarked.listed.map(small => {
    if spoiled.has(small.region) { SmallRegion { ..small, patch: 0 } } else { small }
  })
}
