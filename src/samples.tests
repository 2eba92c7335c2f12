// Inputs and helpers that several modules' tests use.
import gzip
import random { Rng }
import ./adler { Adler }
import ./bands { Band }
import ./deflate
import ./legend { Swatch }
import ./matching { Matched }
import ./paper { Dpi, Scale }
import ./pixels { Raster }
import ./plain
import ./png_read
import ./raster { Rgb }
import ./runs { Plan, Rows, Run }
import ./sheet { Canvas, Sheet }
import ./textures { Pattern }
import ./tile { Tile }

// Wide enough for two vectors and a remainder.
pub type SmallSide = Int where 1 <= it <= 70

// A plan of overlapping rectangles and specks, with any of the 16 features.
pub data AnyPlan { width: SmallSide, height: SmallSide, seed: u32 }

pub fn AnyPlan.features(self) -> Raster<u16> {
  var rng = random.new(@seed)
  var pixels = List.filled(@width * @height, u16(1))
  kinds = 2 + rng.below(15)
  for _ in 0..rng.below(20) {
    (left, top) = (rng.below(@width), rng.below(@height))
    longest = if rng.below(3) == 0 { 2 } else { 40 }
    right = min(left + 1 + rng.below(longest), @width)
    bottom = min(top + 1 + rng.below(longest), @height)
    set = u16(1) << rng.below(kinds)
    for y in top..bottom { pixels[y * @width + left..y * @width + right].fill(set) }
  }

  Raster { width: @width, height: @height, pixels }
}

// Upright and slanted strokes with breaks in them, and specks. The rest is empty.
pub fn any_line(sample: AnyPlan) -> Raster<u16> {
  var rng = random.new(sample.seed), pixels = List.filled(sample.width * sample.height, u16(0))
  for _ in 0..rng.below(16) {
    (left, top) = (rng.below(sample.width), rng.below(sample.height))
    (across, down) = [(3, 0), (0, 3), (3, 3), (-3, 3), (3, 1), (-1, 3)][rng.below(6)]
    (thickness, breaks) = (1 + rng.below(2), 2 + rng.below(60))
    for n in 0..1 + rng.below(60) {
      if rng.below(breaks) == 0 { continue }
      (x, y) = (left + across * n / 3, top + down * n / 3)
      if 0 <= x < sample.width and y < sample.height {
        pixels[y * sample.width..][x..min(x + thickness, sample.width)].fill(2)
      }
    }
  }

  Raster { width: sample.width, height: sample.height, pixels }
}

// A plan that's printed as real ones are, with the usual gutter of 2 mm.
pub data RealPrint { plan: Raster<u16>, scale: Scale, dpi: Dpi, margin: Size }

// From a quarter of the plan's size to eight times it, in percent.
pub const real_zooms = [25, 47, 100, 213, 800]

// The map is a little taller than one core's band of rows.
pub fn real_print(dpi: Dpi, zoom: Int, seed: Int) -> RealPrint {
  margin = dpi / 25
  (dots_across, dots_down) = (5 * margin + 70, max(256, 12 * margin) + 2 * margin)
  (width, height) = (dots_across * 100 / zoom, dots_down * 100 / zoom)
  plan = floor_plan(1000 * seed + zoom, width, height, 2 * margin * 100 / zoom)
  scale = Scale.to_width(width, height, dots_across) else panic("it's small")
  RealPrint { plan, scale, dpi, margin }
}

// A plan of upright, slanted and round rooms, and of walls that are about a gutter thick.
fn floor_plan(seed: Int, width: Int, height: Int, gutter: Int) -> Raster<u16> {
  var rng = random.new(seed), pixels = List.filled(width * height, u16(1))
  for n in 0..15 {
    (across, down) = (1 + rng.below(width), 1 + rng.below(height / 2))
    wall = max(gutter - 2 + rng.below(5), 1)
    (wide, tall) = match n % 5 {
      3 => (wall, down)
      4 => (across, wall)
      else => (across, down)
    }

    (left, top) = (rng.below(width) - wide / 2, rng.below(height) - tall / 2)
    slant = if n % 5 == 1 { rng.below(9) - 4 } else { 0 }
    for y in max(top, 0)..min(top + tall, height) {
      inset = if n % 5 == 2 { wide * (2 * (y - top) - tall).pow(2) / (2 * tall * tall) } else { 0 }
      start = left + slant * (y - top) / 3
      for x in max(start + inset, 0)..min(start + wide - inset, width) {
        pixels[y * width + x] = u16(2) << n
      }
    }
  }

  Raster { width, height, pixels }
}

// A plan in which each digit is a pixel of that feature.
pub fn drawn(rows: [Str]) -> Raster<u16> {
  plain.raster(rows[0].size, rows.size, (x, y) => u16(1) << Int(rows[y][x] - '0'))
}

pub fn row_runs(sets: [u16]) -> List<Run> {
  ends = List.filled_by(sets.size, x => x + 1).filter(end => sets.get(end) != sets[end - 1])
  ends.map(end => Run { end: u16(end), set: sets[end - 1] })
}

// It also checks that no run is empty, or has its neighbor's set.
pub fn row_sets(row: [Run]) -> List<u16> {
  var sets = List<u16>()
  for run in row { sets.grow_to(run.end, run.set) }
  expect row_runs(sets) == row
  sets
}

pub fn as_runs(plan: Raster<u16>) -> Plan {
  var bands = List.filled(plan.height.ceil_div(runs.band_rows), Rows<Run> {})
  for y in 0..plan.height { bands[y / runs.band_rows].push(row_runs(plan.row(y))) }
  Plan(plan.width, plan.height, bands)
}

pub fn as_pixels(plan: Plan) -> Raster<u16> {
  var pixels = List<u16>()
  for y in 0..plan.height { pixels.append(row_sets(plan.row(y))) }
  Raster { width: plan.width, height: plan.height, pixels }
}

pub fn matched(picture: Raster<Rgb>, swatches: [Swatch]) -> Matched {
  banded = bands.map_pixels(
    picture.width,
    picture.height,
    (y, edit colors) => colors.copy_from(picture.row(y)),
    band => matching.match_band(band, swatches, none),
  )
  matching.join(banded)
}

pub fn own_pixels(band: Band) -> List<Rgb> { pixels_between(band, band.top(), band.bottom()) }

pub fn pixels_between(band: Band, top: Int, bottom: Int) -> List<Rgb> {
  var pixels = List<Rgb>()
  for y in top..bottom {
    start = pixels.size
    for run in band.rows.row(y - band.first()) { pixels.grow_to(start + run.end, run.color) }
  }

  pixels
}

pub fn decode(file: [u8]) -> Raster<Rgb> {
  picture = png_read.map_bands(file, band => own_pixels(band))
  Raster { width: picture.width, height: picture.height, pixels: picture.bands.flatten() }
}

// Rows of pixels that have `step` bytes. Each is the one above with a few runs painted over it.
pub fn flat_rows(edit rng: Rng, width: Int, height: Int, step: Int) -> List<List<u8>> {
  var row = List.filled(width * step, u8(0))
  List.filled_by(height, _ => {
    for _ in 0..rng.below(4) {
      pixel = List.filled_by(step, _ => [u8(0), 0, 0, 1, 2, 128, 255][rng.below(7)])
      left = rng.below(width)
      count = 1 + rng.below(1 + ((width - left - 1) >> rng.below(4)))
      row[left * step..(left + count) * step].copy_from(pixel.repeat(count))
    }

    row
  })
}

// PNG's lines for some rows, with any filters, as the standard words them.
pub fn filtered(edit rng: Rng, rows: [List<u8>], step: Int) -> List<u8> {
  var lines = List<u8>(), above = List.filled(rows[0].size, u8(0))
  for row in rows {
    filter = rng.below(5)
    lines.push(u8(filter))
    for n, byte in row {
      (left, up) = (Int(row.get(n - step) else 0), Int(above[n]))
      corner = Int(above.get(n - step) else 0)
      nearest = [left, up, corner].min_by(other => (left + up - corner - other).abs()) else 0
      lines.push(u8.wrap(byte - [0, left, up, (left + up) / 2, nearest][filter]))
    }

    above = row
  }

  lines
}

// New bytes, and copies from near and far.
pub fn repetitive_bytes(edit rng: Rng, size: Int) -> List<u8> {
  var bytes = List<u8>()
  while bytes.size < size {
    if bytes.is_empty() or rng.below(2) == 0 {
      bytes.push(u8(rng.below(1 << rng.below(9))))
    } else {
      distance = 1 + rng.below(min(bytes.size, 1 << rng.below(12)))
      for _ in 0..rng.below(1 << rng.below(11)) { bytes.push(bytes[bytes.size - distance]) }
    }
  }

  bytes[..size]
}

pub fn sum_of(bytes: [u8]) -> Adler {
  var sum = Adler {}
  for piece in bytes.chunks(65_536) { sum.append(Adler.of(piece)) }
  sum
}

// A zlib stream of the bytes, by the library, or with no compression, or with copies from any
// distance that fits, which no compressor would choose.
pub fn any_stream(edit rng: Rng, bytes: [u8]) -> List<u8> {
  sum = sum_of(bytes)
  match rng.below(5) {
    0 | 1 => gzip.compress(bytes, :zlib)
    2 => {
      var stored = List<u8>()
      for piece in bytes.chunks(1 + rng.below(2000)) {
        stored.append(concat([
          [0],
          u16(piece.size).le_bytes(),
          (~u16(piece.size)).le_bytes(),
          piece,
        ]))
      }

      deflate.join([deflate.Part { bytes: stored, sum }])
    }
    else => {
      var packer = deflate.Packer(), at = 0
      while at < bytes.size {
        distance = 1 + rng.below(1 << rng.below(9))
        length = if distance > at {
          0
        } else {
          bytes[at..].common_prefix(bytes[at - distance..]).size
        }

        if length < 3 {
          packer.add_byte(bytes[at])
        } else {
          packer.add_copy(length, deflate.Distance(distance))
        }

        at += if length < 3 { 1 } else { length }
      }

      deflate.join([packer.into_part(sum)])
    }
  }
}

// A sheet's lines, as the library reads them.
pub data Unpacked { width: Int, height: Int, lines: List<u8> }

pub fn unpacked(printed: Sheet) -> Unpacked {
  lines = gzip.decompress(printed.stream, format: :zlib) catch _ { panic("it's a zlib stream") }
  expect lines.size == printed.height * (1 + printed.width.ceil_div(8))
  Unpacked { width: printed.width, height: printed.height, lines }
}

pub fn is_black(printed: Unpacked, x: Int, y: Int) -> Bool {
  ((printed.lines[y * (printed.lines.size / printed.height) + 1 + x / 8] >> (7 - x % 8)) & 1) == 0
}

pub fn black_dots(printed: Sheet) -> Raster<Bool> {
  dots = unpacked(printed)
  plain.raster(printed.width, printed.height, (x, y) => is_black(dots, x, y))
}

// A sheet that's black wherever there's a #.
pub fn sheet_of(rows: [Str]) -> Sheet {
  solid = Tile(Pattern(:solid, 300))
  var canvas = Canvas(rows[0].size)
  for row in rows {
    for x, dot in row.bytes {
      if dot == '#' { canvas.paint(x, x + 1, solid, 0) }
    }

    canvas.finish_row()
  }

  Sheet(rows[0].size, rows.size, [canvas.into_band()], rows.size)
}
