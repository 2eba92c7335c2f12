// Reads a PNG picture.
import gzip
import ./bands { Band, Banded }
import ./exif
import ./inflate
import ./png { Chunk, Problem }
import ./png_filters
import ./png_pixels { PixelFormat }
import ./png_stages
import ./raster { Rgb, Side }

// Calls `make` with each band of the picture, on all cores.
pub inline fn map_bands<T: Owned>(take file: List<u8>, make: pure fn(Band) -> T) -> Banded<T> {
  chunks = png.chunks(file)
  header = read_header(chunks)
  if chunks.any(chunk => chunk.kind == "eXIf".bytes and exif.is_mirrored_or_turned(chunk.body)) {
    fail Problem.turned
  }

  // The stream is gathered where it lies, since it's most of the file.
  places = png.places(chunks, "IDAT")
  var stream = take file, size = 0
  for (start, count) in places {
    stream.copy_items(start, size, count)
    size += count
  }

  stream.truncate(size)
  stream.grow_by(inflate.padding, 0)
  if not header.is_interlaced {
    Header { width, height, format, .. } = header
    if png_stages.map_bands(stream, width, height, format, make) is some(picture) { return picture }
  }

  map_as_bytes(stream[..size], header, make)
}

// This reads any picture, and has the last word on whether one is damaged.
fn map_as_bytes<T: Owned>(stream: [u8], header: Header, make: pure fn(Band) -> T) -> Banded<T> {
  Header { width, height, format, passes, .. } = header

  // Nothing as large as the header says is allocated until the file has proved to hold that much.
  expected = passes.sum(pass => pass.size(format))
  var lines = gzip.decompress(stream, expected, :zlib, allow_trailing_data: true) catch _ {
    fail Problem.damaged
  }

  if lines.size != expected { fail Problem.damaged }

  var starts: List<Size> = [0]
  for n, pass in passes {
    starts.push(starts[n] + pass.size(format))
    edit own_lines = lines[starts[n]..starts[n + 1]]
    png_filters.undo(edit own_lines, format.size_of(pass.columns), format.size_of(1))
  }

  bands.map_pixels(width, height, (y, edit colors) => {
    for n, pass in passes {
      pass.place(lines[starts[n]..starts[n + 1]], format, y, edit colors)
    }
  }, make)
}

// The bodies of all the chunks of one kind, joined.
fn contents(chunks: [Chunk], kind: Str) -> List<u8> {
  var joined = List<u8>()
  for chunk in chunks {
    if chunk.kind == kind.bytes { joined.extend(chunk.body) }
  }

  joined
}

type Header {
  width: Side,
  height: Side,
  format: PixelFormat,
  is_interlaced: Bool,
  passes: List<Pass>,
}

fn read_header(chunks: [Chunk]) -> Header {
  header = contents(chunks, "IHDR")
  if header.size != 13 { fail Problem.damaged }
  (width, height) = (side(header.load_be32(0)), side(header.load_be32(4)))
  [depth, color_type, 0, 0, interlace] = header[8..] else fail Problem.damaged
  lattices = match interlace {
    0 => whole_picture[..]
    1 => adam7[..]
    else => fail Problem.damaged
  }

  Header {
    width,
    height,
    format: PixelFormat(color_type, depth, contents(chunks, "PLTE"), contents(chunks, "tRNS")),
    is_interlaced: interlace == 1,
    passes: lattices.filter_map(lattice => lattice.over(width, height)),
  }
}

fn side(pixels: u32) -> Side {
  if pixels == 0 { fail Problem.damaged }
  Side.of(pixels) else fail Problem.too_large
}

// Evenly spaced pixels. An interlaced picture is stored as seven of these.
type Lattice { left: Int, top: Int, across: Int, down: Int }

const whole_picture = [Lattice { left: 0, top: 0, across: 1, down: 1 }]

const adam7 = [
  Lattice { left: 0, top: 0, across: 8, down: 8 },
  Lattice { left: 4, top: 0, across: 8, down: 8 },
  Lattice { left: 0, top: 4, across: 4, down: 8 },
  Lattice { left: 2, top: 0, across: 4, down: 4 },
  Lattice { left: 0, top: 2, across: 2, down: 4 },
  Lattice { left: 1, top: 0, across: 2, down: 2 },
  Lattice { left: 0, top: 1, across: 1, down: 2 },
]

// The part of a lattice that's inside the picture.
type Pass { lattice: Lattice, columns: Int, rows: Int }

fn Lattice.over(self, width: Side, height: Side) -> Pass? {
  if @left >= width or @top >= height { return none }
  Pass {
    lattice: self,
    columns: (width - @left).ceil_div(@across),
    rows: (height - @top).ceil_div(@down),
  }
}

fn Pass.size(self, format: PixelFormat) -> Size { @rows * (1 + format.size_of(@columns)) }

// Fills in the pixels that this pass has in row `y` of the picture.
fn Pass.place(self, lines: [u8], format: PixelFormat, y: Size, edit colors: [Rgb]) {
  Lattice { left, top, across, down } = @lattice
  if y % down != top { return }
  row = lines.chunk(y / down, lines.size / @rows)[1..]
  if across == 1 {
    format.read_row(row, edit colors)
  } else {
    var spaced = List.filled(@columns, u32(0))
    format.read_row(row, edit spaced)
    for n, color in spaced { colors[left + n * across] = color }
  }
}
