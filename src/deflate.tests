import gzip
import random { Rng }
import ./samples

// Returns a part, and adds the bytes that it stands for to `whole`.
fn any_part(edit rng: Rng, tokens: Int, longest: Int, edit whole: List<u8>) -> Part {
  var packer = Packer(), bytes = List<u8>()
  for _ in 0..tokens {
    if bytes.is_empty() or rng.below(3) > 0 {
      bytes.push(u8(rng.below(1 << rng.below(9))))
      packer.add_byte(bytes[bytes.size - 1])
    } else {
      length = min_length + rng.below(longest)
      distance = 1 + rng.below(min(bytes.size, 1 << rng.below(16)))
      for _ in 0..length { bytes.push(bytes[bytes.size - distance]) }
      packer.add_copy(length, Distance(distance))
    }

    packer.write_if_full()
  }

  whole.extend(bytes)
  packer.into_part(samples.sum_of(bytes))
}

test "the library reads back what was written" (seed: u32) {
  var rng = random.new(seed), whole = List<u8>(), parts = List<Part>()
  for _ in 0..rng.below(4) {
    parts.push(any_part(edit rng, rng.below(40), 600, edit whole))
  }

  expect gzip.decompress(join(parts), format: :zlib) == whole
}

test "a part can have several blocks, and copies from far back" {
  var rng = random.new(1), whole = List<u8>()
  part = any_part(edit rng, 2 * block_tokens + 9, 9, edit whole)
  expect gzip.decompress(join([part]), format: :zlib) == whole
}

test "a copy can have any length" {
  var packer = Packer(), size = 1
  packer.add_byte(0)
  for length in min_length..2 * max_length + 4 {
    packer.add_copy(length, Distance(1))
    size += length
  }

  stream = join([packer.into_part(Adler(size, 0, 0))])
  expect gzip.decompress(stream, format: :zlib) == List.filled(size, u8(0))
}

test "every distance is in its symbol's range" {
  for bytes in 1..=huffman.max_distance {
    distance = Distance(bytes)
    range = huffman.distances[distance.symbol]
    expect range.base + distance.extra == bytes and (distance.extra >> range.extra_bits) == 0
  }
}
