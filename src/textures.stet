// The textures, and the formulas that say where each one is black.
import masks
import ./paper { Dpi, Mm }

pub type Shape = blank | solid | dots | horizontal | vertical | rising | falling | grid | crosshatch

// `spacing` is from one line or dot to the next, and `stroke` is the width of each. Textures are
// handed out in this order, so the ones that differ most come first.
pub table Texture   | shape: Shape | spacing: Mm | stroke: Mm {
  dots_fine         | :dots        | 2.5         | 1.0
  horizontal_coarse | :horizontal  | 5.0         | 1.2
  grid_fine         | :grid        | 3.0         | 0.6
  rising_coarse     | :rising      | 5.0         | 1.2
  vertical_fine     | :vertical    | 2.5         | 0.6
  dots_coarse       | :dots        | 5.0         | 2.5
  crosshatch        | :crosshatch  | 4.0         | 0.8
  falling_fine      | :falling     | 2.5         | 0.6
  grid_coarse       | :grid        | 5.0         | 1.0
  horizontal_fine   | :horizontal  | 2.5         | 0.6
  vertical_coarse   | :vertical    | 5.0         | 1.2
  dots_sparse       | :dots        | 5.0         | 1.2
  rising_fine       | :rising      | 2.5         | 0.6
  falling_coarse    | :falling     | 5.0         | 1.2
  blank             | :blank       | 0.0         | 0.0
  solid             | :solid       | 0.0         | 0.0
}

// Only patterns are handed out. Blank feels like nothing at all, and a large solid area blisters,
// so the instructor has to ask for those.
pub fn Texture.is_pattern(self) -> Bool { @shape is not :blank | :solid }

// How many dots of a row are worked out at once.
pub const lanes = 32

// The widest period, of coarse diagonals at 1200 dpi, is 334 dots.
type Dots = Int where 0 <= it <= 400
type Phase = u16 where it < 400

// A texture in a printer's dots. It's made without the map's scale, so that can't change it.
pub type Pattern {
  pub readonly shape: Shape,
  pub readonly period: Dots,
  pub readonly stroke: Dots,
  // phases[n] is n % period. Vectors can't divide, so they load their remainders from here.
  phases: List<Phase>,
} where period >= 1, phases.size == period + lanes

type Ratio = Decimal(5)
const root_two: Ratio = 1.41421

// A row crosses diagonal lines at a slant, which makes them wider and farther apart.
fn along_row(length: Mm, shape: Shape) -> Mm {
  if shape is not :rising | :falling | :crosshatch { return length }
  length.mul(root_two, :half_up) else panic("a texture is a few millimeters across")
}

pub fn Pattern.new(texture: Texture, dpi: Dpi) -> Pattern {
  shape = texture.shape
  period = if texture.is_pattern() { paper.dots(along_row(texture.spacing, shape), dpi) } else { 1 }
  stroke = paper.dots(along_row(texture.stroke, shape), dpi)
  Pattern { shape, period, stroke, phases: List.filled_by(period + lanes, n => Phase(n % period)) }
}

// Bit k of the result says whether the dot at (x + k, y) is black.
pub inline fn Pattern.ink(self, x: Size, y: Size) -> u32 {
  match @shape {
    :blank => 0
    :solid => u32.max_value()
    :dots => @round_dots(x, y)
    :horizontal => @whole_row(y)
    :vertical => @stripes(x)
    :rising => @stripes(x + y)
    :falling => @stripes(x - y)
    :grid => @stripes(x) | @whole_row(y)
    :crosshatch => @stripes(x + y) | @stripes(x - y)
  }
}

inline fn Pattern.whole_row(self, y: Size) -> u32 {
  if y % @period < @stroke { u32.max_value() } else { 0 }
}

inline fn Pattern.stripes(self, position: Int) -> u32 {
  first = position.floor_mod(@period)
  stroke = u16(@stroke)
  masks.bitmask_x32(k => @phases[first + k] < stroke)
}

// Each period starts with a circle whose diameter is the stroke. Distances from its center are
// doubled, to keep them whole.
inline fn Pattern.round_dots(self, x: Size, y: Size) -> u32 {
  first = x % @period
  down = 2 * (y % @period) + 1 - @stroke
  room = i32(@stroke * @stroke - down * down)
  stroke = i32(@stroke)
  masks.bitmask_x32(k => {
    across = 2 * i32(@phases[first + k]) + 1 - stroke
    across * across <= room
  })
}
