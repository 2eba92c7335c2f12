import random
import ./mark { Spot }
import ./paper { Dpi }
import ./pixels { Raster }
import ./plain
import ./plans
import ./samples { AnyPlan, RealPrint }
import ./textures { Pattern, Texture }
import ./too_small { Gauge }

type Margin = Int where 1 <= it <= 3
type Percent = Int where 30 <= it <= 170

fn draw(
  plan: Raster<u16>,
  width: Int,
  assigned: [Texture],
  dpi: Dpi,
  margin: Size,
) -> Raster<Bool> {
  scale = Scale.to_width(plan.width, plan.height, width) else panic("it's small")
  tiles = assigned.map(texture => Tile(Pattern(texture, dpi)))
  samples.black_dots(map(Layers { plan: samples.as_runs(plan), scale, tiles, margin }))
}

test "every dot matches the plain version" (
  sample: AnyPlan,
  zoom: Percent,
  dpi: Dpi,
  margin: Margin,
) {
  plan = sample.features()
  width = (plan.width * zoom).ceil_div(100)
  var assigned = Texture.all.map(texture => texture), rng = random.new(sample.seed)
  rng.shuffle(edit assigned)
  expect draw(plan, width, assigned, dpi, margin) == plain.map(plan, width, assigned, dpi, margin)
}

test "every dot matches the plain version, at real gutters and scales" {
  (dpi, zoom, seed) = (each(300, 1200), each(samples.real_zooms), each(0..3))
  RealPrint { plan, scale, margin, .. } = samples.real_print(dpi, zoom, seed)
  var assigned = Texture.all.map(texture => texture), rng = random.new(seed + zoom)
  rng.shuffle(edit assigned)
  expected = plain.map(plan, scale.width, assigned, dpi, margin)
  expect expected.height > band_rows(margin) and expected.pixels.has(true)
  expect draw(plan, scale.width, assigned, dpi, margin) == expected
}

test "a bare pixel is white, and the gutter goes by the plan alone" (
  sample: AnyPlan,
  zoom: Percent,
) {
  (plan, bare) = (sample.features(), AnyPlan { ..sample, seed: ~sample.seed }.features())
  (width, assigned) = ((plan.width * zoom).ceil_div(100), List.filled(16, Texture.line))
  scale = Scale.to_width(plan.width, plan.height, width) else panic("it's small")
  tiles = assigned.map(texture => Tile(Pattern(texture, 150)))
  white = plans.only(samples.as_runs(bare), 0xfffe)
  drawn = map(Layers { plan: samples.as_runs(plan), scale, tiles, margin: 1, bare: white })

  (whole, shown_bare) = (plain.map(plan, width, assigned, 150, 1), plain.scaled(bare, width))
  expect samples.black_dots(drawn) == plain.raster(width, scale.height, (x, y) => {
    plain.pixel(whole, x, y) and plain.pixel(shown_bare, x, y) == 1
  })
}

// The clearing starts at each dot of a byte, meets both edges, and lies across two bands.
test "a mark is drawn over any texture, and changes nothing outside its clearing" {
  (x, assigned) = (each(17..=53), [each(Texture.solid, :blank, :rising_fine), :dots_fine])
  plan = plain.raster(71, 300, (_, y) => if y < 270 { u16(1) } else { 2 })
  scale = Scale.to_width(71, 300, 71) else panic("it's small")
  marked =
    mark.place(Spot { x, y: band_rows(2) }, Gauge { scale, dpi: 150, margin: 2, min_patch: 6 })
  tiles = assigned.map(texture => Tile(Pattern(texture, 150)))
  drawn = map(Layers { plan: samples.as_runs(plan), scale, tiles, margin: 2, marked })
  expect samples.black_dots(drawn)
    == plain.marked(plain.map(plan, 71, assigned, 150, 2), x - 17, band_rows(2) - 17, 35, 4)
}

test "bands join without a seam, even at a boundary" {
  boundary = band_rows(2) + each(-2, 0, 1)
  plan = plain.raster(33, 2 * band_rows(2) + 1, (_, y) => if y < boundary { u16(1) } else { 2 })
  assigned = [Texture.solid, :crosshatch]
  expect draw(plan, 33, assigned, 150, 2) == plain.map(plan, 33, assigned, 150, 2)
}

test "the gutter is as wide at every scale, and there's none at the sheet's edge" {
  width = each(10, 64, 90)
  drawn = draw(samples.drawn(["01"]), width, [:solid, :solid], 300, 3)
  side = List.filled(width / 2 - 3, true)
  for y in 0..drawn.height { expect drawn.row(y) == side + List.filled(6, false) + side }
}

test "fine stripes measure 2.5 mm apart on paper, at every scale and resolution" {
  (dpi, apart) = each((254, 25), (508, 50))
  width = each(110, 200, 777)
  row = draw(plain.raster(200, 1, (_, _) => u16(1)), width, [:vertical_fine], dpi, 1).row(0)
  for x in 1..width { expect (row[x] and not row[x - 1]) == (x % apart == 0) }
}

test "a larger map shows more of the same texture, and not a larger one" {
  assigned = [each(Texture.all)]
  small = draw(samples.drawn(["0"]), 50, assigned, 150, 1)
  large = draw(samples.drawn(["0"]), 130, assigned, 150, 1)
  for y in 0..50 { expect small.row(y) == large.row(y)[..50] }
}
