import random { Rng }
import ./doubts { Strays }
import ./pixels { Raster }
import ./plain
import ./raster { Rgb }
import ./samples { AnyPlan }

const red: Rgb = 0xff0000
const blue: Rgb = 0x0000ff
const purple: Rgb = 0x802080
const white: Rgb = 0xffffff
const gray: Rgb = 0x808080
const black: Rgb = 0x000000

const three_swatches: List<Swatch> = [
  Swatch { color: red, feature: 0 },
  Swatch { color: blue, feature: 1 },
  Swatch { color: purple, feature: 2 },
]

fn match_colors(picture: Raster<Rgb>, swatches: [Swatch]) -> plain.Matched {
  Matched { plan, doubts } = samples.matched(picture, swatches)
  plain.Matched { plan: samples.as_pixels(plan), unsure: doubts.unsure, strays: doubts.strays }
}

fn match_row(colors: [Rgb]) -> plain.Matched {
  match_colors(Raster { width: colors.size, height: 1, pixels: colors }, three_swatches)
}

// The levels make ties, near misses and the largest distances common.
test "matches the plain version" (sample: AnyPlan) {
  var rng = random.new(sample.seed)
  levels = [u8(0), 12, 24, 242, 255]
  palette = List.filled_by(
    16,
    _ => raster.rgb(levels[rng.below(5)], levels[rng.below(5)], levels[rng.below(5)]),
  )
  swatches = palette[..1 + rng.below(16)].map(color => Swatch { color, feature: rng.below(16) })
  plan = sample.features()
  picture = plain.raster(
    plan.width,
    plan.height,
    (x, y) => palette[plain.pixel(plan, x, y).trailing_zeros()],
  )
  expect match_colors(picture, swatches) == plain.match_colors(picture, swatches)
}

fn any_color(edit rng: Rng) -> Rgb { u32(rng.below(0x1000000)) }

fn other_color(edit rng: Rng, color: Rgb) -> Rgb { color ^ u32(1 + rng.below(0xffffff)) }

// Some mix of two colors, with each channel off by up to `noise`.
fn any_mix(edit rng: Rng, first: Rgb, second: Rgb, noise: Int) -> Rgb {
  part = rng.below(256)
  var mix: Rgb = 0
  for shift in [0, 8, 16] {
    level = (
      Int(shades.channel(first, shift)) * (255 - part) + Int(shades.channel(second, shift)) * part
    ) / 255
    mix |= u32((level + rng.below(2 * noise + 1) - noise).clamp(0, 255)) << shift
  }

  mix
}

// Specks make blocks, ties and smoothed pixels side by side common, and some colors are unlisted.
test "matches the plain version where the legend's colors are mixes of each other" (
  sample: AnyPlan,
) {
  var rng = random.new(sample.seed)
  (first, second) = (any_color(edit rng), any_color(edit rng))
  palette = List.filled_by(16, _ => any_mix(edit rng, first, second, 12))
  swatches = palette[..3 + rng.below(14)].map(color => Swatch { color, feature: rng.below(16) })
  plan = sample.features()
  specks = rng.below(10)
  picture = plain.raster(plan.width, plan.height, (x, y) => {
    is_speck = rng.below(10) < specks
    palette[if is_speck { rng.below(16) } else { plain.pixel(plan, x, y).trailing_zeros() }]
  })

  expect match_colors(picture, swatches) == plain.match_colors(picture, swatches)
}

// Specks and runs of every mix lie on both sides of two seams.
test "bands join without a seam" (seed: u32) {
  var rng = random.new(seed), pixels = List<Rgb>()
  (first, second) = (any_color(edit rng), any_color(edit rng))
  palette = List.filled_by(7, _ => any_mix(edit rng, first, second, 12))
  swatches = one_name_each(palette[..5])
  height = 2 * runs.band_rows + rng.below(6)
  while pixels.size < 4 * height { pixels.grow_by(1 + rng.below(7), palette[rng.below(7)]) }
  picture = Raster { width: 4, height, pixels: pixels[..4 * height] }
  expect match_colors(picture, swatches) == plain.match_colors(picture, swatches)
}

fn turned<T: Plain>(picture: Raster<T>, is_turned: Bool) -> Raster<T> {
  if not is_turned { return picture }
  plain.raster(picture.height, picture.width, (x, y) => plain.pixel(picture, y, x))
}

// The edge wanders at any slope, and all the other names have colors that its pixels could have.
test "a smoothed edge between two regions leaves just those two" (
  sample: AnyPlan,
  is_turned: Bool,
) {
  var rng = random.new(sample.seed)
  left = any_color(edit rng)
  right = other_color(edit rng, left)
  colors = [left, right] + List.filled_by(14, _ => any_mix(edit rng, left, right, 5))
  swatches = List.filled_by(3 + rng.below(14), n => Swatch { color: colors[n], feature: n })

  var pixels = List<Rgb>(), edge = rng.below(sample.width)
  for _ in 0..sample.height {
    edge = (edge + rng.below(3) - 1).clamp(0, sample.width - 1)
    pixels.grow_by(3 + edge, left)
    pixels.push(colors[2 + rng.below(14)])
    pixels.grow_by(sample.width - edge + 2, right)
  }

  picture = Raster { width: sample.width + 6, height: sample.height, pixels }
  matched = match_colors(turned(picture, is_turned), swatches)
  expect plain.find_regions(matched.plan).map(region => region.feature) == [0, 1]
  expect matched.strays is none
}

type RealLine = two_pixels_thick | inside_one_name | no_mix

test "every other thin line is kept" (sample: AnyPlan, kind: RealLine, is_turned: Bool) {
  var rng = random.new(sample.seed)

  // A line that's no mix has a red level of 141, and neither side has more than 128.
  left = (any_color(edit rng) & 0x7fffff) + 0x010000
  right = (other_color(edit rng, left) & 0x7fffff) + 0x010000
  mix = any_mix(edit rng, left, right, 5)
  line = if kind is :no_mix { (mix & 0xffff) | 0x8d0000 } else { mix }
  if Set.of([left, right, line]).size < 3 { return }  // A legend can't list a color twice.

  swatches = [
    Swatch { color: left, feature: 0 },
    Swatch { color: line, feature: 1 },
    Swatch { color: right, feature: if kind is :inside_one_name { 0 } else { 2 } },
  ]

  start = sample.width + 1
  end = start + if kind is :two_pixels_thick { 2 } else { 1 }
  drawn = plain.raster(end + 2, sample.height + 1, (x, _) => {
    swatches[if x < start { 0 } else if x < end { 1 } else { 2 }]
  })

  picture = plain.raster(drawn.width, drawn.height, (x, y) => plain.pixel(drawn, x, y).color)
  plan = plain.raster(
    drawn.width,
    drawn.height,
    (x, y) => features.only(plain.pixel(drawn, x, y).feature),
  )
  expect match_colors(turned(picture, is_turned), swatches)
    == plain.Matched { plan: turned(plan, is_turned) }
}

// The square of the distance to the nearest of 256 mixes of each two swatches.
fn from_nearest_mix(color: Rgb, swatches: [Swatch]) -> Int {
  var least = Int(shades.farthest)
  for first in swatches {
    for second in swatches {
      for part in 0..256 {
        least = min(least, [0, 8, 16].sum(shift => {
          (start, end) = (shades.channel(first.color, shift), shades.channel(second.color, shift))
          (start + (end - start) * part / 255 - shades.channel(color, shift)).pow(2)
        }))
      }
    }
  }

  least
}

// One side is dark and the other light, so nearly any color is in the range that they span.
test "a thin line between two names is noticed, unless it's near a mix of their colors" (
  seed: u32,
  is_turned: Bool,
) {
  var rng = random.new(seed)
  (dark, light) = (any_color(edit rng) & 0x1f1f1f, any_color(edit rng) | 0xe0e0e0)
  var swatches = one_name_each([dark, light])
  for _ in 0..rng.below(3) {
    swatches.push(Swatch { color: any_color(edit rng), feature: rng.below(2) })
  }

  (start, end) = (swatches[rng.below(swatches.size)], swatches[rng.below(swatches.size)])
  mix = any_mix(edit rng, start.color, end.color, 11)

  (line, thickness) = (each(mix, any_color(edit rng)), each(1, 2))
  picture = plain.raster(6 + thickness, 3, (x, _) => if x < 3 {
    dark
  } else if x < 3 + thickness {
    line
  } else {
    light
  })

  strays = match_colors(turned(picture, is_turned), swatches).strays
  if line == mix { expect strays is none }

  // The mixes are rounded, by less than 3.
  if from_nearest_mix(line, swatches) > 51 * 51 { expect strays?.count == 3 * thickness }
}

test "a blended edge doesn't become a third feature" {
  expect match_row([red, 0x900070, 0x700090, blue])
    == plain.Matched { plan: samples.drawn(["0011"]), unsure: 2 }
}

test "a pixel is sure up to a distance of 12" {
  expect match_row([red, 0x802c80, red]) == plain.Matched { plan: samples.drawn(["020"]) }
  expect match_row([red, 0x802d80, red]).unsure == 1
}

test "a thin line in the wrong shade is kept, and noticed" {
  strays = Strays { count: 1, x: 1, y: 0, color: 0x802d80 }
  expect match_row([red, 0x802d80, red])
    == plain.Matched { plan: samples.drawn(["020"]), unsure: 1, strays }
}

test "an area in a color that the legend lacks is noticed" {
  matched = match_row([red, gray, gray, gray, gray])
  expect matched.plan == samples.drawn(["02222"])
  expect matched.strays == Strays { count: 4, x: 1, y: 0, color: gray }
}

test "even the farthest color is matched" {
  picture = Raster<Rgb> { width: 1, height: 1, pixels: [white] }
  expect match_colors(picture, [Swatch { color: 0, feature: 0 }]).plan.pixels == [1]
}

// Each digit is a pixel in the color of that swatch.
fn match_drawn(rows: [Str], swatches: [Swatch]) -> plain.Matched {
  picture = plain.raster(rows[0].size, rows.size, (x, y) => swatches[rows[y][x] - '0'].color)
  match_colors(picture, swatches)
}

fn one_name_each(colors: [Rgb]) -> List<Swatch> {
  List.filled_by(colors.size, n => Swatch { color: colors[n], feature: n })
}

test "a smoothed edge is up to 12 from a mix, beside the stretch or past its ends" {
  (inside, outside) = each((0x800c00, 0x800c01), (0x340000, 0x330000), (0xcc0000, 0xcd0000))
  rows = ["00122", "00122"]
  expect match_drawn(rows, one_name_each([0x400000, u32(inside), 0xc00000])).unsure == 2
  expect match_drawn(rows, one_name_each([0x400000, u32(outside), 0xc00000])).unsure == 0
}

test "both names of a mix have to be within two pixels" {
  swatches = one_name_each([white, black, gray])
  expect match_drawn(["00201"], swatches)
    == plain.Matched { plan: samples.drawn(["00001"]), unsure: 1 }
  expect match_drawn(["02001"], swatches) == plain.Matched { plan: samples.drawn(["02001"]) }
}

test "a mix can be of any color that a nearby name has" {
  swatches = one_name_each([white, red, gray]) + [Swatch { color: black, feature: 1 }]
  expect match_drawn(["021"], swatches) == plain.Matched { plan: samples.drawn(["001"]), unsure: 1 }
}

test "smoothed pixels are judged at once, and lend no name" {
  // The light gray is a mix only of white and the gray, and is the nearest color to the gray.
  swatches = one_name_each([white, black, gray, 0xc0c0c0, 0x000040])
  expect match_drawn(["03241"], swatches)
    == plain.Matched { plan: samples.drawn(["00441"]), unsure: 2 }
  expect match_drawn(["14230"], swatches)
    == plain.Matched { plan: samples.drawn(["14400"]), unsure: 2 }
}

test "a smoothed pixel that's as near to both sides takes the earlier row" {
  expect match_drawn(["021"], one_name_each([0xfefefe, black, 0x7f7f7f])).plan
    == samples.drawn(["001"])
  expect match_drawn(["120"], one_name_each([black, 0xfefefe, 0x7f7f7f])).plan
    == samples.drawn(["100"])
}

// These two are rule 7's exception in NOTES.md: the rule for blends gives the pixel its name back.
test "a smoothed pixel near a real region of its color joins that name, even across a corner" {
  rows = ["22000", "22000", "11200", "11100", "11100"]
  expect match_drawn(rows, one_name_each([white, black, gray]))
    == plain.Matched { plan: samples.drawn(rows), unsure: 1 }
}

test "a smoothed pixel with only smoothed neighbors is kept, and noticed" {
  swatches = one_name_each([white, 0xd0d0d0, 0xa8a8a8, gray, 0x585858, 0x303030, black])
  matched = match_drawn(["0123456"], swatches)
  expect matched.unsure == 5 and matched.plan.pixels[3] == features.only(3)
  expect matched.strays?.count == 5
}
