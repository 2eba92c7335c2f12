// Turns PNG's kinds of pixel into colors. Whatever is transparent shows the white of the paper.
import ./bands { Band }
import ./png { Problem }
import ./raster { Rgb, rgb }

pub table ColorType | code: u8 | channels: Int | depths: [u8] {
  gray              | 0        | 1             | [1, 2, 4, 8, 16]
  color             | 2        | 3             | [8, 16]
  indexed           | 3        | 1             | [1, 2, 4, 8]
  gray_alpha        | 4        | 2             | [8, 16]
  color_alpha       | 6        | 4             | [8, 16]
}

const white: Rgb = 0xffffff

pub type PixelFormat {
  kind: ColorType,
  depth: u8,
  palette: List<Rgb> = [],
  // The samples of the one color that's transparent, if the picture has one.
  clear: List<u16>? = none,
}

// `palette` and `transparency` are the PLTE and tRNS chunks, and are empty if they're missing.
pub fn PixelFormat.new(code: u8, depth: u8, palette: [u8], transparency: [u8]) -> PixelFormat {
  kind = ColorType.all.first_where(known => known.code == code) else fail Problem.damaged
  if not kind.depths.has(depth) or palette.size % 3 != 0 { fail Problem.damaged }

  var format = PixelFormat { kind, depth }
  if kind is :indexed {
    format.palette = List.filled_by(palette.size / 3, n => {
      on_white(palette[3 * n], palette[3 * n + 1], palette[3 * n + 2], transparency.get(n) else 255)
    })
  } else if kind is :gray | :color and not transparency.is_empty() {
    if transparency.size != 2 * kind.channels { fail Problem.damaged }
    format.clear = List.filled_by(kind.channels, n => transparency.load_be16(2 * n))
  }

  format
}

// How many bytes this many pixels take.
pub fn PixelFormat.size_of(self, pixels: Int) -> Size {
  (pixels * @kind.channels * @depth).ceil_div(8)
}

// How many bytes a pixel takes, unless it shares one with others.
pub fn PixelFormat.whole_bytes(self) -> Size? {
  if @depth >= 8 { @size_of(1) } else { none }
}

// Each run comes with a pixel's bytes, the first one lowest, and leaves with its color.
pub simd fn PixelFormat.read_runs(self, edit band: Band) {
  if (@kind, @depth, @clear) is (:color, 8, none) {
    band.recolor(bytes => bytes.swap_bytes() >> 8)
  } else {
    band.recolor(bytes => @color_at(bytes.le_bytes(), 0))
  }
}

pub fn PixelFormat.read_row(self, row: [u8], edit colors: [Rgb]) {
  match (@kind, @depth) {
    (:color, 8) if @clear is none => read_rgb(row, edit colors)
    (:color_alpha, 8) => read_rgba(row, edit colors)
    else => for x in 0..colors.size { colors[x] = @color_at(row, x) }
  }
}

simd fn read_rgb(row: [u8], edit colors: [Rgb]) {
  require row.size == 3 * colors.size

  for x in 0..colors.size { colors[x] = rgb(row[3 * x], row[3 * x + 1], row[3 * x + 2]) }
}

simd fn read_rgba(row: [u8], edit colors: [Rgb]) {
  require row.size == 4 * colors.size

  for x in 0..colors.size {
    colors[x] = on_white(row[4 * x], row[4 * x + 1], row[4 * x + 2], row[4 * x + 3])
  }
}

pub fn PixelFormat.color_at(self, row: [u8], x: Int) -> Rgb {
  first = x * @kind.channels
  if @is_clear(row, first) { return white }
  match @kind {
    :indexed => @palette.get(@sample(row, first)) else fail Problem.damaged
    :gray | :gray_alpha => {
      gray = @level(row, first)
      on_white(gray, gray, gray, if @kind is :gray { 255 } else { @level(row, first + 1) })
    }
    :color | :color_alpha => {
      alpha = if @kind is :color { 255 } else { @level(row, first + 3) }
      on_white(@level(row, first), @level(row, first + 1), @level(row, first + 2), alpha)
    }
  }
}

fn PixelFormat.is_clear(self, row: [u8], first: Int) -> Bool {
  clear = @clear else return false
  for n, value in clear {
    if @sample(row, first + n) != value { return false }
  }

  true
}

// Samples are packed from the highest bit down.
fn PixelFormat.sample(self, row: [u8], index: Int) -> u16 {
  if @depth == 16 { return row.load_be16(2 * index) }
  bit = index * @depth
  (u16(row[bit / 8]) >> (8 - bit % 8 - @depth)) & ((u16(1) << @depth) - 1)
}

// A sample on a scale of 0 to 255.
fn PixelFormat.level(self, row: [u8], index: Int) -> u8 {
  highest = (1 << Int(@depth)) - 1
  u8((Int(@sample(row, index)) * 255 + highest / 2) / highest)
}

inline fn on_white(red: u8, green: u8, blue: u8, alpha: u8) -> Rgb {
  rgb(faded(red, alpha), faded(green, alpha), faded(blue, alpha))
}

inline fn faded(level: u8, alpha: u8) -> u8 { 255 - u8((u16(255 - level) * alpha + 127) / 255) }
