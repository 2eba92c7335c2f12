import random
import ./plain
import ./samples { AnyPlan }

const red: Rgb = 0xff0000
const blue: Rgb = 0x0000ff
const purple: Rgb = 0x802080

const three_swatches: List<Swatch> = [
  Swatch { color: red, feature: 0 },
  Swatch { color: blue, feature: 1 },
  Swatch { color: purple, feature: 2 },
]

fn match_row(colors: [Rgb]) -> Matched {
  match_colors(Raster { width: colors.size, height: 1, pixels: colors }, three_swatches)
}

// The levels make ties, near misses and the largest distances common.
test "matches the plain version" (sample: AnyPlan) {
  var rng = random.new(sample.seed)
  levels = [u8(0), 12, 24, 242, 255]
  palette = List.filled_by(
    16,
    _ => raster.rgb(levels[rng.below(5)], levels[rng.below(5)], levels[rng.below(5)]),
  )
  swatches = palette[..1 + rng.below(16)].map(color => Swatch { color, feature: rng.below(16) })
  plan = sample.features()
  picture = plain.raster(
    plan.width,
    plan.height,
    (x, y) => palette[plain.pixel(plan, x, y).trailing_zeros()],
  )
  expect match_colors(picture, swatches) == plain.match_colors(picture, swatches)
}

test "a blended edge doesn't become a third feature" {
  expect match_row([red, 0x900070, 0x700090, blue])
    == Matched { plan: samples.drawn(["0011"]), unsure: 2 }
}

test "a pixel is sure up to a distance of 12" {
  expect match_row([red, 0x802c80, red]) == Matched { plan: samples.drawn(["020"]) }
  expect match_row([red, 0x802d80, red]).unsure == 1
}

test "a thin line in the wrong shade is kept, and noticed" {
  strays = Strays { count: 1, x: 1, y: 0, color: 0x802d80 }
  expect match_row([red, 0x802d80, red])
    == Matched { plan: samples.drawn(["020"]), unsure: 1, strays }
}

test "an area in a color that the legend lacks is noticed" {
  gray: Rgb = 0x808080
  matched = match_row([red, gray, gray, gray, gray])
  expect matched.plan == samples.drawn(["02222"])
  expect matched.strays == Strays { count: 4, x: 1, y: 0, color: gray }
}

test "even the farthest color is matched" {
  white = Raster<Rgb> { width: 1, height: 1, pixels: [0xffffff] }
  expect match_colors(white, [Swatch { color: 0, feature: 0 }]).plan.pixels == [1]
}
