import random { Rng }
import ./pixels { Raster }
import ./plain
import ./raster
import ./render { Layers }
import ./samples { AnyPlan, SmallSide }
import ./textures { Pattern }
import ./tile { Tile }

// A pixel is 0.5 mm on paper, and the gutter is 2 mm.
fn shortfall(square: u16, texture: Texture) -> Text? {
  scale = Scale.to_width(100, 100, 500) else panic("it's small")
  gauge = Gauge { scale, dpi: 254, margin: 10, min_patch: 6 }
  region = Region { feature: 0, left: 0, top: 0, right: 100, bottom: square, square }
  gauge.check(region, texture).map(small => "{small.patch} of {small.needed}")
}

test "a long region is too small if it's too narrow" {
  expect shortfall(16, :dots_fine) is none
  expect shortfall(15, :dots_fine) == "5.50 of 6.00"
  expect shortfall(1, :blank) == "0.00 of 6.00"
}

test "a coarse texture needs more room, and a solid one less" {
  expect shortfall(24, :dots_coarse) is none
  expect shortfall(23, :dots_coarse) == "9.50 of 10.00"
  expect shortfall(7, :solid) is none
  expect shortfall(6, :solid) == "1.00 of 1.50"
}

test "a solid region that passes has a black square of 1.5 mm in print" (
  sample: AnyPlan,
  width: SmallSide,
) {
  plan = sample.features()
  scale =
    Scale.to_width(plan.width, plan.height, min(width, 2 * plan.width)) else panic("it's small")
  gauge = Gauge { scale, dpi: 150, margin: 2, min_patch: 6 }
  for region in regions.find(samples.as_runs(plan), raster.max_side) {
    if gauge.check(region, :solid) is not none { continue }
    tiles =
      List.filled_by(16, n => Tile(Pattern(if n == region.feature { :solid } else { :blank }, 150)))
    printed = render.map(Layers { plan: samples.as_runs(plan), scale, tiles, margin: 2 })
    drawn = samples.black_dots(printed)
    inked =
      plain.raster(drawn.width, drawn.height, (x, y) => u16(1) << Int(plain.pixel(drawn, x, y)))
    expect plain.find_regions(inked).any(patch => patch.feature == 1 and patch.square >= 9)
  }
}

test "an ample square passes with every texture, and no smaller one does" (
  plan_width: SmallSide,
  width: SmallSide,
  dpi: Dpi,
  margin: SmallSide,
  min_patch: MinPatch,
) {
  scale = Scale.to_width(plan_width, 1, 10 * width) else panic("it's small")
  gauge = Gauge { scale, dpi, margin, min_patch }
  ample = u16(gauge.ample_square())
  for square in [ample - 1, ample] {
    region = Region { feature: 0, left: 0, top: 0, right: square, bottom: square, square }
    expect Texture.all.all(texture => gauge.check(region, texture) is none) == (square == ample)
  }
}

// A wall runs down the plan, and three partitions run from it to the right edge. Each is about as
// thick as what the gutter takes, which is half as much along the top and the bottom.
fn partitions(edit rng: Rng, margin: Int, zoom: Int) -> Raster<u16> {
  (gutter, room) = (200 * margin / zoom, 5 * (100 * (margin + 1)).ceil_div(zoom))
  var rows = List<Bool>()
  for n, taken in [gutter / 2, gutter, gutter / 2] {
    if n > 0 { rows.grow_by(room, false) }
    rows.grow_by(max(taken + rng.below(2 + 100 / zoom), 1), true)
  }

  // The wall itself can be felt, which takes nine dots.
  wall = (100 * (2 * margin + 9)).ceil_div(zoom) + rng.below(2)
  plain.raster(wall + 2 * room, rows.size, (x, y) => {
    if 2 <= x < 2 + wall or (x >= 2 and rows[y]) { u16(2) } else { 1 }
  })
}

// The plan's pixels that are under a black dot, if its second feature is solid.
fn inked_pixels(plan: Raster<u16>, gauge: Gauge) -> Raster<u16> {
  printed = plain.map(plan, gauge.scale.width, [:blank, :solid], gauge.dpi, gauge.margin)
  var inked = plain.raster(plan.width, plan.height, (_, _) => u16(0))
  for y in 0..printed.height {
    for x in 0..printed.width {
      (column, row) = (x * plan.width / printed.width, y * plan.width / printed.width)
      if plain.pixel(printed, x, y) { inked.pixels[row * plan.width + column] = 2 }
    }
  }

  inked
}

test "a wall that's two gutters from any ink is listed, at any size of pixel" (seed: u32) {
  var rng = random.new(seed)
  (margin, zoom) =
    each((1 + rng.below(3), 20 + rng.below(80)), (3 + rng.below(6), 100 + rng.below(1500)))
  drawn = partitions(edit rng, margin, zoom)
  plan = each(drawn, plain.raster(drawn.height, drawn.width, (x, y) => plain.pixel(drawn, y, x)))
  scale = Scale.to_width(plan.width, plan.height, plan.width * zoom / 100) else panic("it's small")
  gauge = Gauge { scale, dpi: 150, margin, min_patch: 6 }
  list = gauge.survey(samples.as_runs(plan), [:blank, :solid]).small
  walls = list.map(small => small.region).filter(region => region.feature == 1)

  near_ink = plain.spread(inked_pixels(plan, gauge), 4 * scale.pixels_spanning(margin + 1))
  for y in 0..plan.height {
    for x in 0..plan.width {
      if plain.pixel(plan, x, y) == 2 and plain.pixel(near_ink, x, y) == 0 {
        expect walls.any(wall => wall.left <= x < wall.right and wall.top <= y < wall.bottom)
      }
    }
  }
}

// The side of the smallest square that passes.
fn smallest_felt(gauge: Gauge, texture: Texture) -> Int {
  var region = Region { feature: 0, left: 0, top: 0, right: 1, bottom: 1, square: 1 }
  while gauge.check(region, texture) is not none { region.square += 1 }
  region.square
}

// A pixel is from 0.3 to 5 mm on paper, so a felt square is from one pixel to most of the plan.
test "every pixel that's too thin to feel is in a listed place, whatever its texture" (
  sample: AnyPlan,
) {
  var rng = random.new(sample.seed), assigned = Texture.all.filter(texture => texture is not :line)
  rng.shuffle(edit assigned)
  plan = sample.features()
  scale = Scale.to_width(plan.width, plan.height, plan.width * (200 + rng.below(2800)) / 100)
    else panic("it's small")
  gauge = Gauge {
    scale,
    dpi: 150,
    margin: 1 + rng.below(8),
    min_patch: Mm.units(100 + rng.below(900)),
  }

  list = gauge.survey(samples.as_runs(plan), assigned).small

  thin = plain.thin(plan, assigned.map(texture => smallest_felt(gauge, texture)))
  for part in plain.find_regions(thin) {
    expect list.map(small => small.region).any(place => {
      place.feature == part.feature
        and place.left <= part.left
        and part.right <= place.right
        and place.top <= part.top
        and part.bottom <= place.bottom
    })
  }
}
