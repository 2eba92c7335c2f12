import ./plain
import ./raster
import ./render
import ./samples { AnyPlan, SmallSide }
import ./textures { Pattern }
import ./tile { Tile }

// A pixel is 0.5 mm on paper, and the gutter is 2 mm.
fn shortfall(square: u16, texture: Texture) -> Text? {
  scale = Scale.to_width(100, 100, 500) else panic("it's small")
  gauge = Gauge { scale, dpi: 254, margin: 10, min_patch: 6 }
  region = Region { feature: 0, left: 0, top: 0, right: 100, bottom: square, square }
  gauge.check(region, texture).map(small => "{small.patch} of {small.needed}")
}

test "a long region is too small if it's too narrow" {
  expect shortfall(16, :dots_fine) is none
  expect shortfall(15, :dots_fine) == "5.50 of 6.00"
  expect shortfall(1, :blank) == "0.00 of 6.00"
}

test "a coarse texture needs more room, and a solid one less" {
  expect shortfall(24, :dots_coarse) is none
  expect shortfall(23, :dots_coarse) == "9.50 of 10.00"
  expect shortfall(7, :solid) is none
  expect shortfall(6, :solid) == "1.00 of 1.50"
}

test "a solid region that passes has a black square of 1.5 mm in print" (
  sample: AnyPlan,
  width: SmallSide,
) {
  plan = sample.features()
  scale =
    Scale.to_width(plan.width, plan.height, min(width, 2 * plan.width)) else panic("it's small")
  gauge = Gauge { scale, dpi: 150, margin: 2, min_patch: 6 }
  for region in regions.find(samples.as_runs(plan), raster.max_side) {
    if gauge.check(region, :solid) is not none { continue }
    tiles =
      List.filled_by(16, n => Tile(Pattern(if n == region.feature { :solid } else { :blank }, 150)))
    drawn = samples.black_dots(render.map(samples.as_runs(plan), scale, tiles, 2))
    marks =
      plain.raster(drawn.width, drawn.height, (x, y) => u16(1) << Int(plain.pixel(drawn, x, y)))
    expect plain.find_regions(marks).any(mark => mark.feature == 1 and mark.square >= 9)
  }
}

test "an ample square passes with every texture, and no smaller one does" (
  plan_width: SmallSide,
  width: SmallSide,
  dpi: Dpi,
  margin: SmallSide,
  min_patch: MinPatch,
) {
  scale = Scale.to_width(plan_width, 1, 10 * width) else panic("it's small")
  gauge = Gauge { scale, dpi, margin, min_patch }
  ample = u16(gauge.ample_square())
  for square in [ample - 1, ample] {
    region = Region { feature: 0, left: 0, top: 0, right: square, bottom: square, square }
    expect Texture.all.all(texture => gauge.check(region, texture) is none) == (square == ample)
  }
}
