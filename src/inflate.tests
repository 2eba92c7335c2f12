import codec
import gzip
import random
import ./samples

// Makes the copies a byte at a time. It returns none if the stream is refused.
fn unpacked(stream: [u8], max_tokens: Size, max_bytes: Size) -> List<u8>? {
  padded = stream + List.filled(padding, u8(0))
  var reader = Reader(padded) catch _ { return none }, bytes = List<u8>()
  while reader.checksum is none {
    for token in reader.next(padded, max_tokens, max_bytes) catch _ { return none } {
      if token.distance == 0 {
        bytes.push(u8(token.count))
      } else {
        for _ in 0..token.count { bytes.push(try bytes.get(bytes.size - token.distance)) }
      }
    }
  }

  if reader.checksum == samples.sum_of(bytes).checksum() { bytes } else { none }
}

test "it reads what was compressed, wherever it's made to pause" (seed: u32) {
  var rng = random.new(seed)
  bytes = samples.repetitive_bytes(edit rng, rng.below(1 << rng.below(13)))
  stream = samples.any_stream(edit rng, bytes)
  expect unpacked(stream, 1 + rng.below(50), 1 + rng.below(5000)) == bytes
}

test "it accepts no stream that the library refuses or reads differently" (seed: u32) {
  var rng = random.new(seed)
  original = samples.any_stream(edit rng, samples.repetitive_bytes(edit rng, rng.below(400)))
  for _ in 0..10 {
    var stream = copy original
    at = rng.below(stream.size)
    match rng.below(6) {
      0 => stream.truncate(at)
      1 => stream.push(0)
      else => stream[at] ^= u8(1) << rng.below(8)
    }

    if unpacked(stream, 100, 5000) is some(bytes) {
      expect gzip.decompress(stream, format: :zlib) == bytes
    }
  }
}

test "rare bytes have long codes, and a long flat stretch is a few tokens" {
  var rng = random.new(1)
  bytes = List.filled_by(12_000, _ => u8(rng.below(1 << (rng.below(256) + 256).trailing_zeros())))
    + List.filled(140_000, u8(7))
  expect unpacked(gzip.compress(bytes, :zlib), 100, 1 << 20) == bytes

  flat = gzip.compress(bytes[12_000..], :zlib) + List.filled(padding, u8(0))
  var reader = Reader(flat)
  expect reader.next(flat, 100, 1 << 20).size < 10
}

// Each was written bit by bit, since compressors seldom make them.
test "a block may have one distance or none, and the library agrees" {
  (stream, text) = each(
    ("78010de0010900000080206cf5ff89d20203ce0185", "aaaa"),
    ("78010de0010900000080206cf5ff894200620062", "a"),
  )
  bytes = codec.from_hex(stream) else panic("it's hex")
  expect unpacked(bytes, 9, 9) == copy text.bytes
    and gzip.decompress(bytes, format: :zlib) == text.bytes
}
