// Writes zlib streams, in parts that can be made side by side. The caller says which bytes are
// copies of earlier ones, since it knows where to look.
import ./adler { Adler }
import ./huffman {
  CodeSize, distance_symbols, end_of_block, length_symbols, max_length, min_length,
}

// A block ends at this many tokens, to keep their list small.
const block_tokens = 16_384

// Part of a stream. It ends at a whole byte, and copies nothing from other parts.
pub data Part { bytes: List<u8>, sum: Adler }

pub fn join(parts: [Part]) -> List<u8> {
  var stream: List<u8> = [0x78, 0x01], sum = Adler {}
  stream.reserve_exact(parts.sum(part => part.bytes.size) + 6)
  for part in parts {
    stream.extend(part.bytes)
    sum.append(part.sum)
  }

  empty_last_block: [u8; 2] = [3, 0]
  stream.extend(empty_last_block)
  stream.put_be32(sum.checksum())
  stream
}

// `head` is a byte, or 256 plus a copy's length. A byte's distance is `no_distance`.
type Token { head: Head, distance_symbol: DistanceSymbol, distance_extra: u16 }

const heads = 256 + max_length + 1
const no_distance = distance_symbols
type Head = u16 where it < heads
type DistanceSymbol = u8 where it <= no_distance

// How far back a copy starts, in the form that's written.
pub type Distance { pub readonly bytes: Size, symbol: DistanceSymbol, extra: u16 }

pub inline fn Distance.new(bytes: Size) -> Distance {
  require 1 <= bytes <= huffman.max_distance

  // The symbol gives the highest two bits of one less than the distance.
  less = u16(bytes - 1)
  extra_bits = max(less.bit_width() - 2, 0)
  high = less >> extra_bits
  Distance { bytes, symbol: u8(2 * extra_bits + high), extra: less - (high << extra_bits) }
}

pub type Packer { tokens: List<Token> = [], written: Bits = Bits {} }

pub fn Packer.new() -> Packer { Packer {} }

pub inline fn Packer.add_byte(edit self, byte: u8) {
  @tokens.push(Token { head: byte, distance_symbol: no_distance, distance_extra: 0 })
}

pub inline fn Packer.add_copy(edit self, length: Size, distance: Distance) {
  require length >= min_length

  var left = length
  while left > 0 {
    piece = if left <= max_length { left } else { min(max_length, left - min_length) }
    head = Head(256 + piece)
    @tokens.push(Token { head, distance_symbol: distance.symbol, distance_extra: distance.extra })
    left -= piece
  }
}

// Call this now and then.
pub fn Packer.write_if_full(edit self) {
  if @tokens.size >= block_tokens { @write_block() }
}

// `sum` is of the bytes that it stands for.
pub fn Packer.into_part(take self, sum: Adler) -> Part {
  var packer = self
  if not packer.tokens.is_empty() { packer.write_block() }

  // An empty block that isn't compressed is what ends at a whole byte.
  packer.written.add(Code { bits: 0, size: 3 })
  packer.written.add(Code { bits: 0, size: u8((8 - packer.written.waiting) % 8) })
  packer.written.add(Code { bits: 0xffff_0000, size: 32 })
  Part { bytes: packer.written.bytes[..packer.written.size], sum }
}

// For each length that a copy can have, its place in `huffman.lengths`.
const length_ranges: List<u8> = List.filled_by(max_length + 1, length => {
  u8(huffman.lengths.find_last_where(range => range.base <= length) else 0)
})

fn symbol_of(head: Int) -> Int {
  if head < 256 { head } else { huffman.first_length + length_ranges[head - 256] }
}

fn Packer.write_block(edit self) {
  var head_counts = [0; heads], distance_counts = [0; no_distance + 1]
  for token in @tokens {
    head_counts[token.head] += 1
    distance_counts[token.distance_symbol] += 1
  }

  var counts = [0; length_symbols]
  for head, count in head_counts { counts[symbol_of(head)] += count }
  counts[end_of_block] = 1

  // A code needs two symbols, even if the block has no copies.
  for symbol in 0..2 { distance_counts[symbol] += 1 }

  sizes = huffman.sizes_for(counts)
  distance_sizes = huffman.sizes_for(distance_counts[..distance_symbols])
  @written.add_header(sizes + distance_sizes)

  (codes, distance_codes) = (codes_of(sizes), codes_of(distance_sizes))
  var head_codes = [Code {}; heads], tail_codes = [Tail {}; no_distance + 1]
  for head in 0..256 { head_codes[head] = codes[head] }
  for length in min_length..=max_length {
    range = huffman.lengths[length_ranges[length]]
    extra = Code { bits: u32(length - range.base), size: range.extra_bits }
    head_codes[256 + length] = codes[symbol_of(256 + length)].then(extra)
  }

  for symbol, code in distance_codes {
    tail_codes[symbol] = Tail { code, extra_bits: huffman.distances[symbol].extra_bits }
  }

  @written.add_tokens(@tokens, head_codes, tail_codes)
  @written.add(codes[end_of_block])
  @tokens.clear()
}

// Bits to write, lowest first.
type Code { bits: u32 = 0, size: u8 where it <= 32 = 0 }

type Tail { code: Code = Code {}, extra_bits: u8 = 0 }

inline fn Code.then(self, next: Code) -> Code {
  Code { bits: @bits | (next.bits << @size), size: @size + next.size }
}

fn codes_of(sizes: [CodeSize]) -> List<Code> {
  codes = huffman.codes(sizes)
  List.filled_by(sizes.size, symbol => Code { bits: codes[symbol], size: sizes[symbol] })
}

// The first `size` bytes are finished, and `word` has the bits that are waiting to make another.
type Bits { bytes: List<u8> = [], size: Size = 0, word: u64 = 0, waiting: Waiting = 0 }
type Waiting = Int where 0 <= it < 8

fn Bits.add(edit self, code: Code) {
  @bytes.grow_to(@size + 8, 0)
  (@size, @word, @waiting) =
    put(edit @bytes, @size, @word | (u64(code.bits) << @waiting), @waiting + code.size)
}

// Stores a whole word, and returns the new size and the bits that are still waiting.
inline fn put(edit bytes: [u8], at: Size, word: u64, count: Int) -> (Size, u64, Waiting) {
  require 0 <= count < 64

  bytes.store_le64(at, word)
  (at + count / 8, word >> (count / 8 * 8), count % 8)
}

// Each size is given as itself in four bits, which is simpler than the shortest way and adds
// little.
fn Bits.add_header(edit self, sizes: [CodeSize]) {
  @add(Code { bits: 0b100, size: 3 })  // It isn't the last block, and has its own codes.
  @add(Code { bits: length_symbols - 257, size: 5 })
  @add(Code { bits: distance_symbols - 1, size: 5 })
  @add(Code { bits: u32(huffman.header_order.size - 4), size: 4 })
  for symbol in huffman.header_order {
    @add(Code { bits: if symbol < 16 { 4 } else { 0 }, size: 3 })
  }

  for size in sizes { @add(Code { bits: size.reverse_bits() >> 4, size: 4 }) }
}

simd fn Bits.add_tokens(
  edit self,
  tokens: [Token],
  head_codes: [Code; heads],
  tail_codes: [Tail; no_distance + 1],
) {
  // A token takes at most 48 bits.
  @bytes.grow_to(@size + 6 * tokens.size + 8, 0)
  edit bytes = @bytes[..]
  var size = @size, word = @word, waiting = @waiting
  for token in tokens {
    (head, tail) = (head_codes[token.head], tail_codes[token.distance_symbol])
    distance = u64(tail.code.bits) | (u64(token.distance_extra) << tail.code.size)
    bits = u64(head.bits) | (distance << head.size)
    count = waiting + head.size + tail.code.size + tail.extra_bits
    (size, word, waiting) = put(edit bytes, size, word | (bits << waiting), count)
  }

  (@size, @word, @waiting) = (size, word, waiting)
}
