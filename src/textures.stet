// The textures, and the formulas that say where each one is black.
import masks
import ./paper { Dpi, Mm }

pub type Shape =
  | blank
  | solid
  | line
  | dots
  | horizontal
  | vertical
  | rising
  | falling
  | grid
  | crosshatch

// `spacing` is from one line or dot to the next, and `stroke` is the width of each. Textures are
// handed out in this order, so the ones that differ most come first.
pub table Texture   | shape: Shape | spacing: Mm | stroke: Mm {
  dots_fine         | :dots        | 2.5         | 1.0
  horizontal_coarse | :horizontal  | 5.0         | 1.2
  grid_fine         | :grid        | 3.0         | 0.6
  rising_coarse     | :rising      | 5.0         | 1.2
  vertical_fine     | :vertical    | 2.5         | 0.6
  dots_coarse       | :dots        | 5.0         | 2.5
  crosshatch        | :crosshatch  | 4.0         | 0.8
  falling_fine      | :falling     | 2.5         | 0.6
  grid_coarse       | :grid        | 5.0         | 1.0
  horizontal_fine   | :horizontal  | 2.5         | 0.6
  vertical_coarse   | :vertical    | 5.0         | 1.2
  dots_sparse       | :dots        | 5.0         | 1.2
  rising_fine       | :rising      | 2.5         | 0.6
  falling_coarse    | :falling     | 5.0         | 1.2
  blank             | :blank       | 0.0         | 0.0
  solid             | :solid       | 0.0         | 0.0
  line              | :line        | 0.0         | 0.0
}

// Only patterns are handed out. Blank feels like nothing at all, a large solid area blisters, and a
// line takes room from its neighbors, so the instructor has to ask for those.
pub fn Texture.is_pattern(self) -> Bool { @shape is not :blank | :solid | :line }

// The plain version of the formulas: whether a texture is black at a dot of the sheet. It doesn't
// know the map's scale.
pub spec fn is_black(texture: Texture, dpi: Dpi, x: Int, y: Int) -> Bool {
  is_inked(texture.shape, period_of(texture, dpi), stroke_of(texture, dpi), x, y)
}

pub spec fn period_of(texture: Texture, dpi: Dpi) -> Int {
  claim 1 <= result <= 400

  max(nearest_dots(texture.spacing, texture.shape, dpi), 1)
}

spec fn stroke_of(texture: Texture, dpi: Dpi) -> Int {
  nearest_dots(texture.stroke, texture.shape, dpi)
}

// A length is in hundredths of a millimeter, and an inch has 2,540 of them.
spec fn nearest_dots(length: Mm, shape: Shape, dpi: Dpi) -> Int {
  slant = if shape is :rising | :falling | :crosshatch { 141_421 } else { 100_000 }
  ((length.units * slant + 50_000) / 100_000 * dpi + 1270) / 2540
}

spec fn is_inked(shape: Shape, period: Int, stroke: Int, x: Int, y: Int) -> Bool {
  require period >= 1

  (across, down) = (x.floor_mod(period), y.floor_mod(period))
  (rising, falling) = ((x + y).floor_mod(period), (x - y).floor_mod(period))
  match shape {
    :blank => false
    :solid | :line => true
    :horizontal => down < stroke
    :vertical => across < stroke
    :grid => across < stroke or down < stroke
    :rising => rising < stroke
    :falling => falling < stroke
    :crosshatch => rising < stroke or falling < stroke
    :dots => squared(2 * across + 1 - stroke) + squared(2 * down + 1 - stroke) <= squared(stroke)
  }
}

spec fn squared(n: Int) -> Int { n * n }

// A pattern repeats at its spacing, to the nearest dot, and has both strokes and gaps. A row
// crosses diagonal lines at the square root of 2 times that, which is rounded to 0.01 mm first.
pub proof fn repeats_at_its_spacing(texture: Texture, dpi: Dpi, x: Int, y: Int) {
  require texture.is_pattern()

  spec period = period_of(texture, dpi)
  claim is_black(texture, dpi, x + period, y) == is_black(texture, dpi, x, y)
  claim is_black(texture, dpi, x, y + period) == is_black(texture, dpi, x, y)
  claim 3 <= stroke_of(texture, dpi) <= (period + 1) / 2
  claim if texture.shape is :rising | :falling | :crosshatch {
    (period * 254_000 - texture.spacing.units * 14_142 * dpi / 100).abs() <= 127_000 + 50 * dpi
  } else {
    (period * 2540 - texture.spacing.units * dpi).abs() <= 1270
  }

  same_remainder(y, period, period)
  same_remainder(x + y, period, period)
  same_remainder(x - y, period, period)
  same_remainder(x - y - period, period, period)
}

// How many dots of a row are worked out at once.
pub const lanes = 32

// The widest period, of coarse diagonals at 1200 dpi, is 334 dots.
type Dots = Int where 0 <= it <= 400
type Phase = u16 where it < 400

// A texture in a printer's dots. It's made without the map's scale, so that can't change it.
pub type Pattern {
  pub readonly shape: Shape,
  pub readonly period: Dots,
  pub readonly stroke: Dots,
  // phases[n] is n % period. Vectors can't divide, so they load their remainders from here.
  phases: List<Phase>,
} where period >= 1, phases.size == period + lanes
  claim every n, phase in @phases { phase == n % @period }

pub spec fn Pattern.is_black(self, x: Int, y: Int) -> Bool {
  is_inked(@shape, @period, @stroke, x, y)
}

pub spec fn Pattern.is_of(self, texture: Texture, dpi: Dpi) -> Bool {
  @shape == texture.shape
    and @period == period_of(texture, dpi)
    and @stroke == stroke_of(texture, dpi)
}

type Ratio = Decimal(5)
const root_two: Ratio = 1.41421

// A row crosses diagonal lines at a slant, which makes them wider and farther apart.
fn along_row(length: Mm, shape: Shape) -> Mm {
  if shape is not :rising | :falling | :crosshatch { return length }
  length.mul(root_two, :half_up) else panic("a texture is a few millimeters across")
}

pub fn Pattern.new(texture: Texture, dpi: Dpi) -> Pattern {
  claim result.is_of(texture, dpi)

  shape = texture.shape
  period = if texture.is_pattern() { paper.dots(along_row(texture.spacing, shape), dpi) } else { 1 }
  stroke = paper.dots(along_row(texture.stroke, shape), dpi)
  Pattern { shape, period, stroke, phases: List.filled_by(period + lanes, n => Phase(n % period)) }
}

// Bit k of the result says whether the dot at (x + k, y) is black.
pub inline fn Pattern.ink(self, x: Size, y: Size) -> u32 {
  claim every k in 0..lanes { has_bit(result, k) == @is_black(x + k, y) }

  match @shape {
    :blank => 0
    :solid | :line => u32.max_value()
    :dots => @round_dots(x, y)
    :horizontal => @whole_row(y)
    :vertical => @stripes(x)
    :rising => @stripes(x + y)
    :falling => @stripes(x - y)
    :grid => @stripes(x) | @whole_row(y)
    :crosshatch => @stripes(x + y) | @stripes(x - y)
  }
}

inline fn Pattern.whole_row(self, y: Size) -> u32 {
  if y % @period < @stroke { u32.max_value() } else { 0 }
}

inline fn Pattern.stripes(self, position: Int) -> u32 {
  claim every k in 0..lanes {
    has_bit(result, k) == ((position + k).floor_mod(@period) < @stroke)
  }

  first = position.floor_mod(@period)
  prove every k in 0..lanes { @phases[first + k] == (position + k).floor_mod(@period) }

  stroke = u16(@stroke)
  masks.bitmask_x32(k => @phases[first + k] < stroke)
}

// Each period starts with a circle whose diameter is the stroke. Distances from its center are
// doubled, to keep them whole.
inline fn Pattern.round_dots(self, x: Size, y: Size) -> u32 {
  claim every k in 0..lanes {
    has_bit(result, k) == is_inked(:dots, @period, @stroke, x + k, y)
  }

  first = x % @period
  prove every k in 0..lanes { @phases[first + k] == (x + k).floor_mod(@period) }

  down = 2 * (y % @period) + 1 - @stroke
  room = i32(@stroke * @stroke - down * down)
  stroke = i32(@stroke)
  masks.bitmask_x32(k => {
    across = 2 * i32(@phases[first + k]) + 1 - stroke
    across * across <= room
  })
}

// A pattern repeats after any whole number of periods, across and down.
pub proof fn repeats(pattern: Pattern, x: Int, y: Int, across: Int, down: Int) {
  require across % pattern.period == 0, down % pattern.period == 0 or pattern.shape is :vertical
  claim pattern.is_black(x + across, y + down) == pattern.is_black(x, y)

  if pattern.shape is not :vertical {
    same_remainder(y, down, pattern.period)
    same_remainder(x + y, across, pattern.period)
    same_remainder(x + y + across, down, pattern.period)
    same_remainder(x - y, across, pattern.period)
    same_remainder(x - y + across - down, down, pattern.period)
  }
}

proof fn same_remainder(n: Int, more: Int, period: Int) {
  require period >= 1, more % period == 0
  claim (n + more).floor_mod(period) == n.floor_mod(period)
}
