// The plain version: slow, obvious code that works one pixel at a time. The vector code is tested
// against it, so it must never call that code.
import ./doubts { Strays }
import ./joins { Area }
import ./legend { Swatch }
import ./pixels { Raster }
import ./regions { Region }
import ./samples { AnyPlan }
import ./textures { Texture }

// Whether a texture is black at a dot of the sheet.
pub fn is_black(texture: Texture, dpi: Int, x: Int, y: Int) -> Bool {
  slant = if texture.shape is :rising | :falling | :crosshatch { F64(2).sqrt() } else { 1.0 }
  period = nearest_dots(F64(texture.spacing.units) * slant, dpi)
  stroke = nearest_dots(F64(texture.stroke.units) * slant, dpi)
  match texture.shape {
    :blank => false
    :solid | :line => true
    :horizontal => y % period < stroke
    :vertical => x % period < stroke
    :grid => x % period < stroke or y % period < stroke
    :rising => (x + y) % period < stroke
    :falling => (x - y).floor_mod(period) < stroke
    :crosshatch => (x + y) % period < stroke or (x - y).floor_mod(period) < stroke
    :dots => {
      radius = F64(stroke) / 2.0
      (across, down) = (F64(x % period) + 0.5 - radius, F64(y % period) + 0.5 - radius)
      across * across + down * down <= radius * radius
    }
  }
}

fn nearest_dots(hundredths_of_mm: F64, dpi: Int) -> Int {
  (hundredths_of_mm.round() * F64(dpi) / 2540.0).round().to_int() else panic("it's finite")
}

// The union of the sets in the square around a pixel.
pub fn features_near(picture: Raster<u16>, x: Int, y: Int, radius: Int) -> u16 {
  var found: u16 = 0
  for near_y in max(y - radius, 0)..min(y + radius + 1, picture.height) {
    for near_x in max(x - radius, 0)..min(x + radius + 1, picture.width) {
      found |= pixel(picture, near_x, near_y)
    }
  }

  found
}

// `features_near` of every pixel. It's quick enough for real gutters, since a square is made of
// nine that are half as large.
pub fn spread(picture: Raster<u16>, radius: Int) -> Raster<u16> {
  if radius == 0 { return picture }
  (half, step) = (spread(picture, radius / 2), radius - radius / 2)
  raster(picture.width, picture.height, (x, y) => {
    var found: u16 = 0
    for near_y in [max(y - step, 0), y, min(y + step, picture.height - 1)] {
      for near_x in [max(x - step, 0), x, min(x + step, picture.width - 1)] {
        found |= pixel(half, near_x, near_y)
      }
    }

    found
  })
}

test "spreading gives each pixel the features in its square" (sample: AnyPlan) {
  (plan, radius) = (sample.features(), Int(sample.seed % 14))
  expect spread(plan, radius)
    == raster(plan.width, plan.height, (x, y) => features_near(plan, x, y, radius))
}

pub fn pixel<T: Plain>(picture: Raster<T>, x: Int, y: Int) -> T {
  picture.pixels[y * picture.width + x]
}

pub fn raster<T: Plain>(width: Int, height: Int, at: fn(Int, Int) -> T) -> Raster<T> {
  Raster { width, height, pixels: List.filled_by(width * height, n => at(n % width, n / width)) }
}

// The plan at a width in dots.
pub fn scaled(plan: Raster<u16>, width: Int) -> Raster<u16> {
  var height = 0
  while height * plan.width / width < plan.height { height += 1 }
  raster(width, height, (x, y) => pixel(plan, x * plan.width / width, y * plan.width / width))
}

// Which of the map's dots are black.
pub fn map(
  plan: Raster<u16>,
  width: Int,
  assigned: [Texture],
  dpi: Int,
  margin: Int,
) -> Raster<Bool> {
  shown = scaled(plan, width)
  near = spread(shown, margin)
  raster(shown.width, shown.height, (x, y) => {
    own = pixel(shown, x, y)
    pixel(near, x, y) == own and is_black(assigned[own.trailing_zeros()], dpi, x, y)
  })
}

// Whether a dot's center is in the circle that fills a square.
pub fn is_in_disc(left: Int, top: Int, side: Int, x: Int, y: Int) -> Bool {
  radius = F64(side) / 2.0
  (across, down) = (F64(x - left) + 0.5 - radius, F64(y - top) + 0.5 - radius)
  across * across + down * down <= radius * radius
}

// A map with a disc in the square at `left` and `top`, and a white gutter around that square.
pub fn marked(dots: Raster<Bool>, left: Int, top: Int, side: Int, gutter: Int) -> Raster<Bool> {
  raster(dots.width, dots.height, (x, y) => {
    is_cleared = -gutter <= x - left < side + gutter and -gutter <= y - top < side + gutter
    if is_cleared { is_in_disc(left, top, side, x, y) } else { pixel(dots, x, y) }
  })
}

// The pairs of features that come within a distance of each other, in order.
pub fn touching(plan: Raster<u16>, distance: Int) -> List<(Int, Int)> {
  var found = Set<(Int, Int)>()
  for n, near in spread(plan, distance).pixels {
    feature = Int(plan.pixels[n].trailing_zeros())
    for other in feature + 1..16 {
      if ((near >> other) & 1) == 1 { found.add((feature, other)) }
    }
  }

  found.keys().sorted()
}

fn color_distance(first: u32, second: u32) -> Int {
  [0, 1, 2].sum(n => (Int(first.le_bytes()[n]) - Int(second.le_bytes()[n])).pow(2))
}

fn nearest_feature(color: u32, swatches: [Swatch]) -> u16 {
  nearest = swatches.min_by(swatch => color_distance(color, swatch.color)) else return 0
  u16(1) << nearest.feature
}

fn is_between(color: u32, swatches: [Swatch]) -> Bool {
  [0, 1, 2].all(n => {
    levels = swatches.map(swatch => Int(swatch.color.le_bytes()[n]))
    (some(low), some(high)) = (levels.min(), levels.max()) else return false
    low - 12 <= color.le_bytes()[n] <= high + 12
  })
}

// Finds the nearest point of the stretch, with everything multiplied by `whole` to keep it exact.
pub fn is_near_mix(color: u32, first: u32, second: u32, limit: Int) -> Bool {
  whole = 2 * color_distance(first, second)
  if whole == 0 { return color_distance(color, first) <= limit * limit }
  along = whole / 2 + color_distance(color, first) - color_distance(color, second)
  part = along.clamp(0, whole)
  apart = [0, 1, 2].sum(n => {
    mix = Int(first.le_bytes()[n]) * (whole - part) + Int(second.le_bytes()[n]) * part
    (Int(color.le_bytes()[n]) * whole - mix).pow(2)
  })

  apart <= limit * limit * whole * whole
}

fn is_blend(color: u32, near: u16, swatches: [Swatch]) -> Bool {
  lent = swatches.filter(swatch => ((near >> swatch.feature) & 1) == 1)
  if not is_between(color, lent) { return false }
  near.count_ones() != 2 or lent.any(first => lent.any(second => {
    first != second and is_near_mix(color, first.color, second.color, 48)
  }))
}

fn is_smoothed(named: Raster<u16>, x: Int, y: Int, color: u32, swatches: [Swatch]) -> Bool {
  own = pixel(named, x, y)
  if [x - 1, x].any(left => [y - 1, y].any(top => is_square_of(named, own, left, top, 2))) {
    return false
  }

  near = features_near(named, x, y, 2)
  others = swatches.filter(
    swatch => ((near >> swatch.feature) & 1) == 1 and (u16(1) << swatch.feature) != own
  )
  others.any(first => others.any(second => {
    first.feature != second.feature and is_near_mix(color, first.color, second.color, 12)
  }))
}

pub data Matched { plan: Raster<u16>, unsure: Int = 0, strays: Strays? = none }

fn close_feature(color: u32, swatches: [Swatch]) -> u16 {
  nearest_feature(color, swatches.filter(swatch => color_distance(color, swatch.color) <= 144))
}

pub fn match_colors(picture: Raster<u32>, swatches: [Swatch]) -> Matched {
  named =
    raster(picture.width, picture.height, (x, y) => close_feature(pixel(picture, x, y), swatches))
  sure = raster(picture.width, picture.height, (x, y) => {
    if is_smoothed(named, x, y, pixel(picture, x, y), swatches) { 0 } else { pixel(named, x, y) }
  })

  var pixels = sure.pixels, strays = List<Strays>()
  for n, color in picture.pixels {
    if sure.pixels[n] != 0 { continue }
    (x, y) = (n % picture.width, n / picture.width)
    var near = features_near(sure, x, y, 2)
    if not is_blend(color, near, swatches) { near = 0 }

    if near == 0 { strays.push(Strays { count: 1, x, y, color }) }
    pixels[n] = nearest_feature(
      color,
      swatches.filter(swatch => near == 0 or ((near >> swatch.feature) & 1) == 1),
    )
  }

  Matched {
    plan: Raster { width: picture.width, height: picture.height, pixels },
    unsure: sure.pixels.count(set => set == 0),
    strays: strays.first().map(first => Strays { ..first, count: strays.size }),
  }
}

// The pixels that are in a line's colors and end up with another name, row by row.
pub fn misread(picture: Raster<u32>, swatches: [Swatch], line: u16) -> List<(Int, Int)> {
  var found = List<(Int, Int)>()
  for n, set in match_colors(picture, swatches).plan.pixels {
    if close_feature(picture.pixels[n], swatches) == line and set != line {
      found.push((n % picture.width, n / picture.width))
    }
  }

  found
}

// The plan's regions, by flood fill.
pub fn find_regions(plan: Raster<u16>) -> List<Region> {
  var found = List<Region>(), is_seen = List.filled(plan.pixels.size, false)
  for start, own in plan.pixels {
    if is_seen[start] or own == 0 { continue }
    var region = Region {
      feature: own.trailing_zeros(),
      left: 65_535,
      top: 65_535,
      right: 0,
      bottom: 0,
      square: 0,
    }

    var waiting: List<(Int, Int)> = [(start % plan.width, start / plan.width)]
    while waiting.pop() is some((x, y)) {
      if not is_square_of(plan, own, x, y, 1) or is_seen[y * plan.width + x] { continue }
      is_seen[y * plan.width + x] = true
      waiting.extend([(x - 1, y), (x + 1, y), (x, y - 1), (x, y + 1)])
      (region.left, region.right) = (min(region.left, u16(x)), max(region.right, u16(x + 1)))
      (region.top, region.bottom) = (min(region.top, u16(y)), max(region.bottom, u16(y + 1)))
      while is_square_of(plan, own, x, y, region.square + 1) { region.square += 1 }
    }

    found.push(region)
  }

  found
}

// Whether a pixel is the top left of a square of its feature that has a patch of this many dots,
// inside its margin and outside the clearing.
pub fn has_patch(
  plan: Raster<u16>,
  width: Int,
  margin: Int,
  clearing: Area,
  patch: Int,
  x: Int,
  y: Int,
) -> Bool {
  var side = 1
  while side * width / plan.width - 2 * margin < patch { side += 1 }
  [left, top, right, bottom] = [x, y, x + side, y + side].map(
    at => (at * width).ceil_div(plan.width)
  ) else panic("there are four")
  room = [
    clearing.left - left,
    clearing.top - top,
    right - clearing.right,
    bottom - clearing.bottom,
  ]
  room.any(dots => dots - margin >= patch) and is_square_of(plan, pixel(plan, x, y), x, y, side)
}

// The regions that have a felt square, but none with its patch outside the clearing. `needs` has
// the side of each feature's patch, in dots.
pub fn covered(
  plan: Raster<u16>,
  width: Int,
  margin: Int,
  clearing: Area,
  assigned: [Texture],
  needs: [Int],
) -> List<Region> {
  var kept = plan.pixels
  for start, own in plan.pixels {
    (feature, x, y) = (own.trailing_zeros(), start % plan.width, start / plan.width)
    is_spared = has_patch(plan, width, margin, clearing, needs[feature], x, y)
    if not is_spared and assigned[feature] is not :blank | :line { continue }

    var waiting: List<(Int, Int)> = [(x, y)]
    while waiting.pop() is some((at_x, at_y)) {
      if not is_square_of(plan, own, at_x, at_y, 1) or kept[at_y * plan.width + at_x] == 0 {
        continue
      }

      kept[at_y * plan.width + at_x] = 0
      waiting.extend([(at_x - 1, at_y), (at_x + 1, at_y), (at_x, at_y - 1), (at_x, at_y + 1)])
    }
  }

  find_regions(Raster { ..plan, pixels: kept })
    .filter(region => region.square * width / plan.width - 2 * margin >= needs[region.feature])
}

fn is_square_of(plan: Raster<u16>, own: u16, left: Int, top: Int, side: Int) -> Bool {
  if left < 0 or top < 0 or left + side > plan.width or top + side > plan.height { return false }
  for y in top..top + side {
    for x in left..left + side {
      if pixel(plan, x, y) != own { return false }
    }
  }

  true
}

// The pixels that are more than three margins from all that the gutter leaves of their feature.
// It trims `before` pixels at a region's left and top, and no more than that at its other sides.
pub fn erased(plan: Raster<u16>, before: Int, after: Int) -> Raster<u16> {
  var near = spread(plan, after)
  for _ in after..before {
    near = raster(plan.width, plan.height, (x, y) => {
      (left, up) = (max(x - 1, 0), max(y - 1, 0))
      pixel(near, x, y) | pixel(near, left, y) | pixel(near, x, up) | pixel(near, left, up)
    })
  }

  left = near.pixels.map(set => if set.count_ones() == 1 { set } else { 0 })
  near_left = spread(Raster { ..plan, pixels: left }, 2 * before + after)
  raster(plan.width, plan.height, (x, y) => {
    own = pixel(plan, x, y)
    if (pixel(near_left, x, y) & own) == 0 { own } else { 0 }
  })
}

// For each corner between pixels, how many are counted above it and to its left.
fn totals(width: Int, height: Int, is_counted: fn(Int, Int) -> Bool) -> Raster<Int> {
  var found = raster(width + 1, height + 1, (_, _) => 0)
  for y in 0..height {
    var in_row = 0
    for x in 0..width {
      in_row += Int(is_counted(x, y))
      found.pixels[(y + 1) * found.width + x + 1] = pixel(found, x + 1, y) + in_row
    }
  }

  found
}

// How many pixels are counted in a square, which may hang over the edges.
fn count_in(sums: Raster<Int>, left: Int, top: Int, side: Int) -> Int {
  (start, end) = (left.clamp(0, sums.width - 1), (left + side).clamp(0, sums.width - 1))
  (upper, lower) = (top.clamp(0, sums.height - 1), (top + side).clamp(0, sums.height - 1))
  pixel(sums, end, lower)
    - pixel(sums, start, lower)
    - pixel(sums, end, upper)
    + pixel(sums, start, upper)
}

// The pixels that no felt square of their feature comes within half its side of. `sides` has that
// side for each feature.
pub fn thin(plan: Raster<u16>, sides: [Int]) -> Raster<u16> {
  var found = raster(plan.width, plan.height, (_, _) => u16(0))
  for feature, side in sides {
    (own, half) = (u16(1) << feature, side.ceil_div(2))
    if not plan.pixels.has(own) { continue }
    area = totals(plan.width, plan.height, (x, y) => pixel(plan, x, y) == own)
    corners = totals(plan.width, plan.height, (x, y) => count_in(area, x, y, side) == side * side)
    for n, set in plan.pixels {
      (left, top) = (n % plan.width + 1 - side - half, n / plan.width + 1 - side - half)
      if set == own and count_in(corners, left, top, side + 2 * half) == 0 { found.pixels[n] = own }
    }
  }

  found
}

pub fn narrows(plan: Raster<u16>, before: Int, after: Int, sides: [Int]) -> Raster<u16> {
  (gone, slim) = (erased(plan, before, after), thin(plan, sides))
  raster(plan.width, plan.height, (x, y) => pixel(gone, x, y) | pixel(slim, x, y))
}

// Every pixel within the reach of a line gets the line's set.
pub fn with_strip(drawn: Raster<u16>, line: u16, reach: Int) -> Raster<u16> {
  near = spread(drawn, reach)
  raster(drawn.width, drawn.height, (x, y) => {
    if (pixel(near, x, y) & line) != 0 { line } else { pixel(drawn, x, y) }
  })
}

// Numbers the regions as they're met, by flood fill. An empty pixel gets -1.
pub fn numbers(plan: Raster<u16>, by_corners: Bool) -> Raster<Int> {
  var found = raster(plan.width, plan.height, (_, _) => -1), count = 0
  for start, own in plan.pixels {
    if own == 0 or found.pixels[start] >= 0 { continue }
    var waiting: List<(Int, Int)> = [(start % plan.width, start / plan.width)]
    while waiting.pop() is some((x, y)) {
      if not is_square_of(plan, own, x, y, 1) or pixel(found, x, y) >= 0 { continue }
      found.pixels[y * plan.width + x] = count
      waiting.extend([(x - 1, y), (x + 1, y), (x, y - 1), (x, y + 1)])
      if by_corners {
        waiting.extend([(x - 1, y - 1), (x + 1, y - 1), (x - 1, y + 1), (x + 1, y + 1)])
      }
    }

    count += 1
  }

  found
}

// The pixels that a line's strip takes with all of their region, or far from the rest of their
// name.
pub fn lost(drawn: Raster<u16>, line: u16, reach: Int) -> Raster<u16> {
  (left, region) = (with_strip(drawn, line, reach), numbers(drawn, false))
  var surviving = Set<Int>()
  for n, own in drawn.pixels {
    if left.pixels[n] == own { surviving.add(region.pixels[n]) }
  }

  near = spread(left, 3 * reach)
  raster(drawn.width, drawn.height, (x, y) => {
    own = pixel(drawn, x, y)
    is_lost = not surviving.has(pixel(region, x, y)) or (pixel(near, x, y) & own) == 0
    if pixel(left, x, y) != own and is_lost { own } else { 0 }
  })
}

// Each two pixels of a line that have some between them but fewer than the gap, and no others in
// their box. They're given as x and y, and then x and y, in the order that they're read.
pub fn facing(line: Raster<u16>, gap: Int) -> List<(Int, Int, Int, Int)> {
  var found = List<(Int, Int, Int, Int)>()
  sums = totals(line.width, line.height, (x, y) => pixel(line, x, y) != 0)
  for n, set in line.pixels {
    if set == 0 { continue }
    (x, y) = (n % line.width, n / line.width)
    for other_y in y..min(y + gap + 1, line.height) {
      for other_x in max(x - gap, 0)..min(x + gap + 1, line.width) {
        if pixel(line, other_x, other_y) == 0 or (other_y, other_x) <= (y, x) { continue }
        (left, right) = (min(x, other_x), max(x, other_x) + 1)
        count = pixel(sums, right, other_y + 1)
          - pixel(sums, left, other_y + 1)
          - pixel(sums, right, y)
          + pixel(sums, left, y)
        if count == 2 and (right - left > 2 or other_y - y > 1) {
          found.push((x, y, other_x, other_y))
        }
      }
    }
  }

  found
}

// The facing pixels that the line doesn't join within two gaps of their box.
pub fn openings(line: Raster<u16>, gap: Int) -> List<(Int, Int, Int, Int)> {
  facing(line, gap).filter(((x, y, other_x, other_y)) => {
    (left, top) = (max(min(x, other_x) - 2 * gap, 0), max(y - 2 * gap, 0))
    right = min(max(x, other_x) + 2 * gap + 1, line.width)
    bottom = min(other_y + 2 * gap + 1, line.height)
    inside =
      raster(right - left, bottom - top, (across, down) => pixel(line, left + across, top + down))
    parts = numbers(inside, true)
    pixel(parts, x - left, y - top) != pixel(parts, other_x - left, other_y - top)
  })
}

// The places that the openings' boxes make, and the fewest pixels between each one's pairs.
pub fn opening_places(line: Raster<u16>, set: u16, gap: Int) -> List<(Region, Int)> {
  var fewest = raster(line.width, line.height, (_, _) => gap)
  for (x, y, other_x, other_y) in openings(line, gap) {
    between = max((x - other_x).abs(), other_y - y) - 1
    for row in y..=other_y {
      for column in min(x, other_x)..=max(x, other_x) {
        n = row * line.width + column
        if line.pixels[n] == 0 { fewest.pixels[n] = min(fewest.pixels[n], between) }
      }
    }
  }

  boxes = raster(line.width, line.height, (x, y) => if pixel(fewest, x, y) < gap { set } else { 0 })
  var places = find_regions(boxes).map(region => (Region { ..region, square: 0 }, gap))
  for n, number in numbers(boxes, false).pixels {
    if number >= 0 { places[number].1 = min(places[number].1, fewest.pixels[n]) }
  }

  places
}
