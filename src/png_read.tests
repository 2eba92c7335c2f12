import random { Rng }
import ./deflate
import ./pixels { Raster }
import ./plain
import ./samples { decode }

// The pass that each pixel of a tile is in, as the PNG standard draws it.
const tile = [
  "16462646", "77777777", "56565656", "77777777", "36463646", "77777777", "56565656", "77777777",
]

// The picture is split between two chunks, with one that means nothing to us before them.
fn gray_file(width: u32, height: u32, interlace: u8, lines: [u8]) -> List<u8> {
  header = concat([width.be_bytes(), height.be_bytes(), [8, 0, 0, 0, interlace]])
  compressed = gzip.compress(lines, :zlib)
  png.assemble([
    Chunk { kind: "IHDR", body: header },
    Chunk { kind: "tEXt", body: "hello" },
    Chunk { kind: "IDAT", body: compressed[..3] },
    Chunk { kind: "IDAT", body: compressed[3..] },
  ])
}

test "a filtered picture is read" {
  expect decode(gray_file(2, 2, 0, [1, 5, 1, 2, 1, 2]))
    == Raster<Rgb> { width: 2, height: 2, pixels: [0x050505, 0x060606, 0x060606, 0x080808] }
}

test "an interlaced picture of any size is put back in order" {
  (width, height) = (each(1..=10), each(1..=10))
  var lines = List<u8>()
  for pass in "1234567".bytes {
    for y in 0..height {
      columns = List.filled_by(width, x => x).filter(x => tile[y % 8][x % 8] == pass)
      if not columns.is_empty() { lines.push(0) }
      for x in columns { lines.push(u8(16 * y + x)) }
    }
  }

  expect decode(gray_file(u32(width), u32(height), 1, lines))
    == plain.raster(width, height, (x, y) => u32(16 * y + x) * 0x010101)
}

test "a header that doesn't fit the pixels is refused" {
  expect decode(gray_file(1, 1, 0, [0, 1, 2])) fails :damaged
  expect decode(gray_file(65_535, 65_535, 0, [0, 1])) fails :damaged
  expect decode(gray_file(0, 1, 0, [0])) fails :damaged
  expect decode(gray_file(1, 1, 2, [0, 1])) fails :damaged
  expect decode(gray_file(65_536, 1, 0, [0, 1])) fails :too_large
}

test "unused bytes after the stream are ignored, and its checksum still counts" {
  (interlace, unused) = (each(u8(0), 1), List.filled(each(1, 40), each(u8(0), 0x78)))
  header: [u8; 13] = [0, 0, 0, 1, 0, 0, 0, 1, 8, 0, 0, 0, interlace]
  var stream = gzip.compress([0, 5], :zlib)
  is_damaged = each(false, true)
  if is_damaged { stream[stream.size - 1] ^= 1 }

  file = png.assemble([
    Chunk { kind: "IHDR", body: header },
    Chunk { kind: "IDAT", body: stream + unused },
  ])
  if is_damaged {
    expect decode(file) fails :damaged
  } else {
    expect decode(file).pixels == [0x050505]
  }
}

// An Exif record, as the TIFF standard lays it out.
type Record { is_big_endian: Bool, bytes: List<u8> = [] }

fn Record.put(edit self, number: Int, size: Int) {
  lowest_first = u32(number).le_bytes()
  @bytes.append(if @is_big_endian { lowest_first[..size].reversed() } else { lowest_first[..size] })
}

// An entry with one number, of one, two or four bytes.
fn Record.put_entry(edit self, tag: Int, number: Int, size: Int) {
  @put(tag, 2)
  @put(if size == 2 { 3 } else { size }, 2)
  @put(1, 4)
  @put(number, size)
  @bytes.grow_by(4 - size, 0)
}

// The orientation is anywhere among other entries, and the thumbnail's directory has one of its
// own. It also returns where the picture's entry ends.
fn any_record(edit rng: Rng, orientation: Int) -> (List<u8>, Int) {
  var record = Record { is_big_endian: rng.below(2) == 0 }
  (gap, earlier, later) = (2 * rng.below(200), rng.below(4), rng.below(4))
  record.bytes.extend(if record.is_big_endian { "MM" } else { "II" })
  record.put(42, 2)
  record.put(8 + gap, 4)
  record.bytes.grow_by(gap, 0)
  record.put(earlier + 1 + later, 2)
  for n in 0..earlier { record.put_entry(0x100 + n, rng.below(10), 2) }
  record.put_entry(0x112, orientation, if orientation < 256 { 1 << rng.below(3) } else { 2 })
  end = record.bytes.size
  for n in 0..later { record.put_entry(0x113 + n, rng.below(10), 2) }

  record.put(record.bytes.size + 4, 4)
  record.put(1, 2)
  record.put_entry(0x112, rng.below(10), 2)
  record.put(0, 4)
  label = if rng.below(4) == 0 { "Exif\0\0" } else { "" }
  (concat([label, record.bytes]), label.size + end)
}

// Each record goes anywhere after the header. A picture that isn't refused has to be as it was.
fn is_refused_with(edit rng: Rng, records: [List<u8>]) -> Bool {
  file = gray_file(1, 1, u8(rng.below(2)), [0, 5])
  var chunks = png.chunks(file)
  for record in records {
    chunks.insert(1 + rng.below(chunks.size), Chunk { kind: "eXIf", body: record })
  }

  picture = decode(png.assemble(chunks)) catch :turned { return true }
  expect picture.pixels == [0x050505]
  false
}

test "a picture is refused just when a whole entry gives it an orientation from 2 to 8" (
  seed: u32,
) {
  var rng = random.new(seed)
  orientation = each(0, 1, 2, 3, 4, 5, 6, 7, 8, 9, 0x0200, 0x0102)
  (record, end) = any_record(edit rng, orientation)
  size = [record.size, end, end - 1, rng.below(record.size)][rng.below(4)]
  var records: List<List<u8>> = [record[..size]]
  if rng.below(4) == 0 { records.push(any_record(edit rng, 1).0) }

  expect is_refused_with(edit rng, records) == (2 <= orientation <= 8 and size >= end)
}

test "a record that can't be read is ignored" {
  var rng = random.new(1)
  var record: List<u8> = ['I', 'I', 42, 0, 8, 0, 0, 0, 1, 0, 0x12, 1, 3, 0, 1, 0, 0, 0, 2, 0, 0, 0]
  expect is_refused_with(edit rng, [record])

  // These are the byte order, the 42, the directory's place and size, and the entry's type and
  // count.
  (at, byte) = each((0, 0), (2, 43), (7, 0xff), (8, 0), (12, 2), (14, 0), (14, 3))
  record[at] = u8(byte)
  expect not is_refused_with(edit rng, [record])
}

type Tiny = u8 where it <= 4
type Depth = u8 where it <= 16

// Damage to a whole file seldom gets past its checksums, so this makes them right.
test "any contents are either read or refused" (
  width: Tiny,
  kind: png_pixels.ColorType,
  depth: Depth,
  filter: Tiny,
  palette: List<u8>,
  transparency: List<u8>,
  bytes: [u8; 32],
) {
  row_size = (kind.channels * width * depth).ceil_div(8)
  compressed = gzip.compress(concat([[filter], bytes[..row_size]]), :zlib)
  header: [u8; 13] = [0, 0, 0, width, 0, 0, 0, 1, depth, kind.code, 0, 0, 0]
  file = png.assemble([
    Chunk { kind: "IHDR", body: header },
    Chunk { kind: "PLTE", body: palette },
    Chunk { kind: "tRNS", body: transparency },
    Chunk { kind: "IDAT", body: compressed },
  ])

  picture = decode(file) catch :damaged { return }
  expect picture.pixels.size == width
}

// A header and a stream, for a flat picture in any format of one to four bytes a pixel.
fn any_picture(edit rng: Rng, width: Int, height: Int) -> (Header, List<u8>) {
  (code, depth, step) = [
    (0, 8, 1),
    (3, 8, 1),
    (0, 16, 2),
    (4, 8, 2),
    (2, 8, 3),
    (2, 8, 3),
    (6, 8, 4),
    (4, 16, 4),
  ][rng.below(8)]
  palette = List.filled_by(3 * 256, _ => u8(rng.below(256)))
  transparency = List.filled(if code == 2 { 6 * rng.below(2) } else { 2 * rng.below(2) }, u8(0))
  header = Header {
    width,
    height,
    format: PixelFormat(u8(code), u8(depth), palette, transparency),
    is_interlaced: false,
    passes: whole_picture.filter_map(lattice => lattice.over(width, height)),
  }

  lines = samples.filtered(edit rng, samples.flat_rows(edit rng, width, height, step), step)
  (header, samples.any_stream(edit rng, lines))
}

fn in_stages(header: Header, stream: [u8]) -> Banded<Band>? {
  padded = stream + List.filled(inflate.padding, u8(0))
  png_stages.map_bands(padded, header.width, header.height, header.format, band => band)
}

// Runs of one color may be cut in different places, so they're compared as pixels.
fn spelled_out(picture: Banded<Band>) -> List<(Int, Int, Int, List<Rgb>)> {
  picture.bands.map(band => {
    pixels = samples.pixels_between(band, band.first(), band.first() + band.rows.count())
    (Int(band.top()), Int(band.bottom()), Int(band.width), pixels)
  })
}

fn expect_same_both_ways(header: Header, stream: [u8]) {
  staged = in_stages(header, stream) else panic("it's flat and undamaged")
  expect spelled_out(staged) == spelled_out(map_as_bytes(stream, header, band => band))
}

test "a flat picture is read in stages as it is by bytes" (seed: u32) {
  var rng = random.new(seed)
  (width, height) = (1 + rng.below(1 << rng.below(9)), 1 + rng.below(8))
  (header, stream) = any_picture(edit rng, width, height)
  expect_same_both_ways(header, stream)
}

test "both ways cut the same bands, wherever the picture ends" {
  var rng = random.new(1)
  (header, stream) = any_picture(edit rng, 2, each(127, 128, 129, 132, 133, 256, 261))
  expect_same_both_ways(header, stream)
}

test "the stages leave a picture that has the wrong size or checksum" (seed: u32) {
  var rng = random.new(seed)
  (header, stream) = any_picture(edit rng, 5, 3)
  for height in [2, 4] {
    expect in_stages(Header { ..header, height }, stream) is none
  }

  var changed = copy stream
  changed[stream.size - 1 - rng.below(4)] ^= u8(1) << rng.below(8)
  expect in_stages(header, changed) is none
  expect map_as_bytes(changed, header, band => band) fails :damaged
}

test "a busy picture is left by the stages, and still read" {
  var rng = random.new(1)
  grays = List.filled_by(6000, _ => u8(rng.below(256)))
  file = gray_file(6000, 1, 0, [u8(0)] + grays)
  chunks = png.chunks(file)
  expect in_stages(read_header(chunks), contents(chunks, "IDAT")) is none
  expect decode(file).pixels == grays.map(gray => u32(gray) * 0x010101)
}

test "a picture that takes several batches is read as it is by bytes" {
  var rng = random.new(1), packer = deflate.Packer()
  (header, _) = any_picture(edit rng, 3000, 1)
  rows = samples.flat_rows(edit rng, 3000, 7, header.format.size_of(1))
  lines = rows.flat_map(row => [u8(0)] + row)

  // Each byte is a token, and a batch has fewer tokens than three of these lines have bytes.
  for byte in lines { packer.add_byte(byte) }
  passes = whole_picture.filter_map(lattice => lattice.over(3000, 7))
  expect_same_both_ways(Header { ..header, height: 7, passes }, deflate.join([
    packer.into_part(samples.sum_of(lines)),
  ]))
}
