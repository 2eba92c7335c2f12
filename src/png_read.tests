import ./plain
import ./raster { Raster }
import ./samples { decode }

// The pass that each pixel of a tile is in, as the PNG standard draws it.
const tile = [
  "16462646", "77777777", "56565656", "77777777", "36463646", "77777777", "56565656", "77777777",
]

// The picture is split between two chunks, with one that means nothing to us before them.
fn gray_file(width: u32, height: u32, interlace: u8, lines: [u8]) -> List<u8> {
  header = concat([width.be_bytes(), height.be_bytes(), [8, 0, 0, 0, interlace]])
  compressed = gzip.compress(lines, :zlib)
  png.assemble([
    Chunk { kind: "IHDR", body: header },
    Chunk { kind: "tEXt", body: "hello" },
    Chunk { kind: "IDAT", body: compressed[..3] },
    Chunk { kind: "IDAT", body: compressed[3..] },
  ])
}

test "a filtered picture is read" {
  expect decode(gray_file(2, 2, 0, [1, 5, 1, 2, 1, 2]))
    == Raster<Rgb> { width: 2, height: 2, pixels: [0x050505, 0x060606, 0x060606, 0x080808] }
}

test "an interlaced picture of any size is put back in order" {
  (width, height) = (each(1..=10), each(1..=10))
  var lines = List<u8>()
  for pass in "1234567".bytes {
    for y in 0..height {
      columns = List.filled_by(width, x => x).filter(x => tile[y % 8][x % 8] == pass)
      if not columns.is_empty() { lines.push(0) }
      for x in columns { lines.push(u8(16 * y + x)) }
    }
  }

  expect decode(gray_file(u32(width), u32(height), 1, lines))
    == plain.raster(width, height, (x, y) => u32(16 * y + x) * 0x010101)
}

test "a header that doesn't fit the pixels is refused" {
  expect decode(gray_file(1, 1, 0, [0, 1, 2])) fails :damaged
  expect decode(gray_file(65_535, 65_535, 0, [0, 1])) fails :damaged
  expect decode(gray_file(0, 1, 0, [0])) fails :damaged
  expect decode(gray_file(1, 1, 2, [0, 1])) fails :damaged
  expect decode(gray_file(65_536, 1, 0, [0, 1])) fails :too_large
}

type Tiny = u8 where it <= 4
type Depth = u8 where it <= 16

// Damage to a whole file seldom gets past its checksums, so this makes them right.
test "any contents are either read or refused" (
  width: Tiny,
  kind: png_pixels.ColorType,
  depth: Depth,
  filter: Tiny,
  palette: List<u8>,
  transparency: List<u8>,
  bytes: [u8; 32],
) {
  row_size = (kind.channels * width * depth).ceil_div(8)
  compressed = gzip.compress(concat([[filter], bytes[..row_size]]), :zlib)
  header: [u8; 13] = [0, 0, 0, width, 0, 0, 0, 1, depth, kind.code, 0, 0, 0]
  file = png.assemble([
    Chunk { kind: "IHDR", body: header },
    Chunk { kind: "PLTE", body: palette },
    Chunk { kind: "tRNS", body: transparency },
    Chunk { kind: "IDAT", body: compressed },
  ])

  picture = decode(file) catch :damaged { return }
  expect picture.pixels.size == width
}
