// PNG's container, which is a signature and then checksummed chunks, and the writing of a sheet.
import crc
import cursor
import ./paper { Dpi }
import ./sheet { Sheet }

const signature: [u8; 8] = [0x89, 'P', 'N', 'G', '\r', '\n', 0x1a, '\n']

pub table Problem | message: Str {
  not_png         | "it isn't a PNG picture"
  cut_short       | "the picture is cut short"
  damaged         | "the picture is damaged"
  too_large       | "the picture is more than 65,535 pixels wide or tall"
  turned          | "the picture's orientation says to mirror or turn it, so export the plan again"
}

pub data Chunk { kind: [u8], body: [u8] }

// The chunks that come before the end marker.
pub fn chunks(file: [u8]) -> List<Chunk> {
  var input = cursor.new(file.strip_prefix(signature) else fail Problem.not_png)
  var found = List<Chunk>()
  loop {
    chunk = read_chunk(edit input) catch cursor.Error(_) { fail Problem.cut_short }
    if chunk.kind == "IEND".bytes { return found }
    found.push(chunk)
  }
}

// The start in the file, and the size, of each body of one kind.
pub fn places(all: [Chunk], kind: Str) -> List<(Size, Size)> {
  var found = List<(Size, Size)>(), at: Size = signature.size
  for chunk in all {
    // A body comes after its size and its kind, and before its checksum.
    if chunk.kind == kind.bytes { found.push((at + 8, chunk.body.size)) }
    at += 8 + chunk.body.size + 4
  }

  found
}

fn read_chunk(edit input: cursor.Cursor) -> Chunk {
  size = input.be32()
  chunk = Chunk { kind: input.bytes(4), body: input.bytes(size) }
  if input.be32() != checksum(chunk.kind, chunk.body) { fail Problem.damaged }
  chunk
}

fn checksum(kind: [u8], body: [u8]) -> u32 { crc.crc32(crc.crc32(0, kind), body) }

// Makes a file of these chunks and the end marker.
pub fn assemble(contents: [Chunk]) -> List<u8> {
  var file = copy signature[..]
  file.reserve_exact(contents.sum(chunk => chunk.body.size + 12) + 12)
  for chunk in contents { put_chunk(edit file, chunk.kind, chunk.body) }
  put_chunk(edit file, "IEND", [])
  file
}

fn put_chunk(edit file: List<u8>, kind: [u8], body: [u8]) {
  file.put_be32(u32(body.size))
  file.extend(kind)
  file.extend(body)
  file.put_be32(checksum(kind, body))
}

// The file has one bit for each dot, and records the resolution so that it prints at its true size.
pub fn encode(printed: Sheet, dpi: Dpi) -> List<u8> {
  one_bit_gray: [u8; 5] = [1, 0, 0, 0, 0]
  header = concat([u32(printed.width).be_bytes(), u32(printed.height).be_bytes(), one_bit_gray])

  per_meter = u32((dpi * 10_000 + 127) / 254).be_bytes()
  unit_is_meter: [u8; 1] = [1]
  resolution = concat([per_meter, per_meter, unit_is_meter])

  assemble([
    Chunk { kind: "IHDR", body: header },
    Chunk { kind: "pHYs", body: resolution },
    Chunk { kind: "IDAT", body: printed.stream },
  ])
}
