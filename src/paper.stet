// Lengths on paper, and the scale at which a plan is printed. A "dot" is a pixel of the printer,
// and a "pixel" is one of the plan.
import ./raster { Side, max_side }

pub type Mm = Decimal(2)
pub type Dpi = Int where 150 <= it <= 1200

const hundredths_per_inch = 2540

// The whole number of dots that's nearest to a length.
pub fn dots(length: Mm, dpi: Dpi) -> Int {
  (length.units * dpi + hundredths_per_inch / 2) / hundredths_per_inch
}

// The fewest dots that cover a length.
pub fn dots_covering(length: Mm, dpi: Dpi) -> Int {
  (length.units * dpi).ceil_div(hundredths_per_inch)
}

pub fn millimeters(dot_count: Int, dpi: Dpi) -> Mm {
  Mm.units(dot_count * hundredths_per_inch / dpi)
}

// The size of a plan in pixels, and of its printed map in dots. The widths set the scale for both
// directions, so shapes are never stretched.
pub type Scale {
  pub readonly plan_width: Side,
  pub readonly plan_height: Side,
  pub readonly width: Side,
  pub readonly height: Side,
}
  claim (@height - 1) * @plan_width < @plan_height * @width <= @height * @plan_width

// Returns none if the map would be too large to print.
pub fn Scale.to_width(plan_width: Side, plan_height: Side, width: Int) -> Scale? {
  // The map's last row still shows a row of the plan, and no further row would.
  claim if result is some(scale) {
    (scale.height - 1) * plan_width < plan_height * width <= scale.height * plan_width
  }

  claim (result is none)
    == (width < 1 or width > max_side or plan_height * width > max_side * plan_width)

  map_width = try Side.of(width)
  height = try Side.of((plan_height * map_width).ceil_div(plan_width))
  Scale { plan_width, plan_height, width: map_width, height }
}

// The plan's column or row that's shown in this column or row of the map.
pub fn Scale.pixel_under(self, dot: Int) -> Int { dot * @plan_width / @width }

// The dot under the center of one of the plan's columns or rows, or the later if it's between two.
pub fn Scale.dot_at_center(self, pixel: Int) -> Int { (2 * pixel + 1) * @width / (2 * @plan_width) }

// How many of the map's columns show the plan's first few.
pub fn Scale.dots_before(self, pixels: Int) -> Int { (pixels * @width).ceil_div(@plan_width) }

// How many whole dots a run of the plan's pixels is sure to cover.
pub fn Scale.dots_within(self, pixels: Int) -> Int { pixels * @width / @plan_width }

// How far apart two pixels of the plan can be, if they're shown this many dots apart.
pub fn Scale.pixels_spanning(self, dot_count: Int) -> Int {
  (dot_count * @plan_width).ceil_div(@width)
}

// The dots that show some of the plan's columns.
pub proof fn dots_showing(scale: Scale, start: Int, end: Int) {
  spec first = (start * scale.width).ceil_div(scale.plan_width)
  spec last = (end * scale.width).ceil_div(scale.plan_width)

  require 0 <= start <= end

  claim first <= last
  claim every dot in first..last { start <= dot * scale.plan_width / scale.width < end }
}

// As many pixels as a count of dots is rounded up to are shown by at least that many dots.
pub proof fn dots_covered(scale: Scale, start: Int, end: Int, count: Int) {
  spec (pixels, dots) = (scale.plan_width, scale.width)

  claim if end - start >= (count * pixels).ceil_div(dots) {
    (end * dots).ceil_div(pixels) - (start * dots).ceil_div(pixels) >= count
  }
}

pub proof fn size_in_dots(scale: Scale) {
  claim scale.width == (scale.plan_width * scale.width).ceil_div(scale.plan_width)
  claim scale.height == (scale.plan_height * scale.width).ceil_div(scale.plan_width)
}

pub proof fn pixel_in_plan(scale: Scale, x: Int, y: Int) {
  require 0 <= x < scale.width, 0 <= y < scale.height
  claim 0 <= x * scale.plan_width / scale.width < scale.plan_width
  claim 0 <= y * scale.plan_width / scale.width < scale.plan_height
}

// The dots that show the columns within a spread of one, in a plan that has `size`. The spread is
// half the pixels of `count` dots.
pub proof fn dots_around(scale: Scale, size: Int, at: Int, spread: Int, count: Int) {
  spec (pixels, dots) = (scale.plan_width, scale.width)
  spec first = ((at - spread) * dots).ceil_div(pixels)
  spec end = ((at + spread + 1) * dots).ceil_div(pixels)

  require 0 <= at < size, count >= 2, spread == (count * pixels).ceil_div(dots) / 2

  claim end - first >= count, max(first, 0) < min(end, (size * dots).ceil_div(pixels))
  claim every dot in max(first, 0)..end { at - spread <= dot * pixels / dots <= at + spread }

  prove (2 * spread + 1) * dots >= count * pixels, count * pixels >= 2 * pixels
  prove (spread + 1) * dots >= pixels, (at + 1) * dots <= size * dots, at * dots >= 0
  dots_showing(scale, max(at - spread, 0), at + spread + 1)
}

// Dots that are close together show pixels that are close together.
pub proof fn pixels_under(scale: Scale, dot: Int, other: Int, apart: Int) {
  spec (pixels, dots) = (scale.plan_width, scale.width)

  require dot >= 0, other >= 0, dot - other <= apart

  claim dot * pixels / dots - other * pixels / dots <= (apart * pixels).ceil_div(dots)
}

// The first dot that a margin leaves of the columns from `start` on, or 0 if they reach the edge.
pub spec fn Scale.first_left(self, start: Int, margin: Int) -> Int {
  if start < 0 { 0 } else { (start * @width).ceil_div(@plan_width) + margin }
}

// Some columns of a plan that has `size` are wide enough that a dot's margins show only them.
pub proof fn dot_between(scale: Scale, size: Int, start: Int, at: Int, end: Int, margin: Int) {
  spec (pixels, dots) = (scale.plan_width, scale.width)
  spec (dot, count) = (scale.first_left(start, margin), (size * dots).ceil_div(pixels))

  require start <= at < end, 0 <= at < size, margin >= 0
  require (end - start) * dots >= (2 * margin + 1) * pixels
  require (at + 1 - start) * dots >= (margin + 1) * pixels, (end - at) * dots > margin * pixels

  claim 0 <= dot < count
  claim every near in max(dot - margin, 0)..min(dot + margin + 1, count) {
    max(start, 0) <= near * pixels / dots < min(end, size)
  }

  prove (at + 1) * dots <= size * dots, (end - at) * dots <= end * dots
  prove dot + margin < (end * dots).ceil_div(pixels)
  dots_showing(scale, max(start, 0), end)
  dots_showing(scale, 0, size)
}
