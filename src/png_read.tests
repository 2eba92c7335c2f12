import random { Rng }
import ./deflate
import ./pixels { Raster }
import ./plain
import ./samples { decode }

// The pass that each pixel of a tile is in, as the PNG standard draws it.
const tile = [
  "16462646", "77777777", "56565656", "77777777", "36463646", "77777777", "56565656", "77777777",
]

// The picture is split between two chunks, with one that means nothing to us before them.
fn gray_file(width: u32, height: u32, interlace: u8, lines: [u8]) -> List<u8> {
  header = concat([width.be_bytes(), height.be_bytes(), [8, 0, 0, 0, interlace]])
  compressed = gzip.compress(lines, :zlib)
  png.assemble([
    Chunk { kind: "IHDR", body: header },
    Chunk { kind: "tEXt", body: "hello" },
    Chunk { kind: "IDAT", body: compressed[..3] },
    Chunk { kind: "IDAT", body: compressed[3..] },
  ])
}

test "a filtered picture is read" {
  expect decode(gray_file(2, 2, 0, [1, 5, 1, 2, 1, 2]))
    == Raster<Rgb> { width: 2, height: 2, pixels: [0x050505, 0x060606, 0x060606, 0x080808] }
}

test "an interlaced picture of any size is put back in order" {
  (width, height) = (each(1..=10), each(1..=10))
  var lines = List<u8>()
  for pass in "1234567".bytes {
    for y in 0..height {
      columns = List.filled_by(width, x => x).filter(x => tile[y % 8][x % 8] == pass)
      if not columns.is_empty() { lines.push(0) }
      for x in columns { lines.push(u8(16 * y + x)) }
    }
  }

  expect decode(gray_file(u32(width), u32(height), 1, lines))
    == plain.raster(width, height, (x, y) => u32(16 * y + x) * 0x010101)
}

test "a header that doesn't fit the pixels is refused" {
  expect decode(gray_file(1, 1, 0, [0, 1, 2])) fails :damaged
  expect decode(gray_file(65_535, 65_535, 0, [0, 1])) fails :damaged
  expect decode(gray_file(0, 1, 0, [0])) fails :damaged
  expect decode(gray_file(1, 1, 2, [0, 1])) fails :damaged
  expect decode(gray_file(65_536, 1, 0, [0, 1])) fails :too_large
}

test "unused bytes after the stream are ignored, and its checksum still counts" {
  (interlace, unused) = (each(u8(0), 1), List.filled(each(1, 40), each(u8(0), 0x78)))
  header: [u8; 13] = [0, 0, 0, 1, 0, 0, 0, 1, 8, 0, 0, 0, interlace]
  var stream = gzip.compress([0, 5], :zlib)
  is_damaged = each(false, true)
  if is_damaged { stream[stream.size - 1] ^= 1 }

  file = png.assemble([
    Chunk { kind: "IHDR", body: header },
    Chunk { kind: "IDAT", body: stream + unused },
  ])
  if is_damaged {
    expect decode(file) fails :damaged
  } else {
    expect decode(file).pixels == [0x050505]
  }
}

type Tiny = u8 where it <= 4
type Depth = u8 where it <= 16

// Damage to a whole file seldom gets past its checksums, so this makes them right.
test "any contents are either read or refused" (
  width: Tiny,
  kind: png_pixels.ColorType,
  depth: Depth,
  filter: Tiny,
  palette: List<u8>,
  transparency: List<u8>,
  bytes: [u8; 32],
) {
  row_size = (kind.channels * width * depth).ceil_div(8)
  compressed = gzip.compress(concat([[filter], bytes[..row_size]]), :zlib)
  header: [u8; 13] = [0, 0, 0, width, 0, 0, 0, 1, depth, kind.code, 0, 0, 0]
  file = png.assemble([
    Chunk { kind: "IHDR", body: header },
    Chunk { kind: "PLTE", body: palette },
    Chunk { kind: "tRNS", body: transparency },
    Chunk { kind: "IDAT", body: compressed },
  ])

  picture = decode(file) catch :damaged { return }
  expect picture.pixels.size == width
}

// A header and a stream, for a flat picture in any format of one to four bytes a pixel.
fn any_picture(edit rng: Rng, width: Int, height: Int) -> (Header, List<u8>) {
  (code, depth, step) = [
    (0, 8, 1),
    (3, 8, 1),
    (0, 16, 2),
    (4, 8, 2),
    (2, 8, 3),
    (2, 8, 3),
    (6, 8, 4),
    (4, 16, 4),
  ][rng.below(8)]
  palette = List.filled_by(3 * 256, _ => u8(rng.below(256)))
  transparency = List.filled(if code == 2 { 6 * rng.below(2) } else { 2 * rng.below(2) }, u8(0))
  header = Header {
    width,
    height,
    format: PixelFormat(u8(code), u8(depth), palette, transparency),
    is_interlaced: false,
    passes: whole_picture.filter_map(lattice => lattice.over(width, height)),
  }

  lines = samples.filtered(edit rng, samples.flat_rows(edit rng, width, height, step), step)
  (header, samples.any_stream(edit rng, lines))
}

fn in_stages(header: Header, stream: [u8]) -> Banded<Band>? {
  padded = stream + List.filled(inflate.padding, u8(0))
  png_stages.map_bands(padded, header.width, header.height, header.format, band => band)
}

// Runs of one color may be cut in different places, so they're compared as pixels.
fn spelled_out(picture: Banded<Band>) -> List<(Int, Int, Int, List<Rgb>)> {
  picture.bands.map(band => {
    pixels = samples.pixels_between(band, band.first(), band.first() + band.rows.count())
    (Int(band.top()), Int(band.bottom()), Int(band.width), pixels)
  })
}

fn expect_same_both_ways(header: Header, stream: [u8]) {
  staged = in_stages(header, stream) else panic("it's flat and undamaged")
  expect spelled_out(staged) == spelled_out(map_as_bytes(stream, header, band => band))
}

test "a flat picture is read in stages as it is by bytes" (seed: u32) {
  var rng = random.new(seed)
  (width, height) = (1 + rng.below(1 << rng.below(9)), 1 + rng.below(8))
  (header, stream) = any_picture(edit rng, width, height)
  expect_same_both_ways(header, stream)
}

test "both ways cut the same bands, wherever the picture ends" {
  var rng = random.new(1)
  (header, stream) = any_picture(edit rng, 2, each(127, 128, 129, 132, 133, 256, 261))
  expect_same_both_ways(header, stream)
}

test "the stages leave a picture that has the wrong size or checksum" (seed: u32) {
  var rng = random.new(seed)
  (header, stream) = any_picture(edit rng, 5, 3)
  for height in [2, 4] {
    expect in_stages(Header { ..header, height }, stream) is none
  }

  var changed = copy stream
  changed[stream.size - 1 - rng.below(4)] ^= u8(1) << rng.below(8)
  expect in_stages(header, changed) is none
  expect map_as_bytes(changed, header, band => band) fails :damaged
}

test "a busy picture is left by the stages, and still read" {
  var rng = random.new(1)
  grays = List.filled_by(6000, _ => u8(rng.below(256)))
  file = gray_file(6000, 1, 0, [u8(0)] + grays)
  chunks = png.chunks(file)
  expect in_stages(read_header(chunks), contents(chunks, "IDAT")) is none
  expect decode(file).pixels == grays.map(gray => u32(gray) * 0x010101)
}

test "a picture that takes several batches is read as it is by bytes" {
  var rng = random.new(1), packer = deflate.Packer()
  (header, _) = any_picture(edit rng, 3000, 1)
  rows = samples.flat_rows(edit rng, 3000, 7, header.format.size_of(1))
  lines = rows.flat_map(row => [u8(0)] + row)

  // Each byte is a token, and a batch has fewer tokens than three of these lines have bytes.
  for byte in lines { packer.add_byte(byte) }
  passes = whole_picture.filter_map(lattice => lattice.over(3000, 7))
  expect_same_both_ways(Header { ..header, height: 7, passes }, deflate.join([
    packer.into_part(samples.sum_of(lines)),
  ]))
}
