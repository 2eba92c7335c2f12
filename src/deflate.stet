// Writes zlib streams, in parts that can be made side by side. The caller says which bytes are
// copies of earlier ones, since it knows where to look.
import ./adler { Adler }
import ./huffman {
  CodeSize, distance_symbols, end_of_block, length_symbols, max_length, min_length,
}

// A block ends at this many tokens, to keep their list small.
const block_tokens = 16_384

// Part of a stream. It ends at a whole byte, and copies nothing from other parts.
pub data Part { bytes: List<u8>, sum: Adler, contents: ProofOnly<List<u8>> = proof_only([]) }

pub spec fn contents_of(parts: [Part]) -> [u8] { parts.flat_map(part => part.contents) }

pub spec fn ends_with_checksum(stream: [u8], contents: [u8]) -> Bool {
  stream.size >= 4 and big_endian(stream[stream.size - 4..]) == adler.checksum_of(contents)
}

pub fn join(parts: [Part]) -> List<u8> {
  proved require every part in parts { part.sum.is_of(part.contents) }
  claim ends_with_checksum(result, contents_of(parts))

  var stream: List<u8> = [0x78, 0x01], sum = Adler {}
  stream.reserve_exact(parts.sum(part => part.bytes.size) + 6)
  for n, part in parts {
    invariant sum.is_of(contents_of(parts[..n]))

    spec before = sum
    stream.extend(part.bytes)
    sum.append(part.sum)
    proof adler.joined(sum, before, part.sum, contents_of(parts[..n]), part.contents)
  }

  empty_last_block: [u8; 2] = [3, 0]
  stream.extend(empty_last_block)
  proof adler.checksum_is_right(sum, contents_of(parts))
  stream.put_be32(sum.checksum())
  stream
}

// `head` is a byte, or 256 plus a copy's length. A byte's distance is `no_distance`.
type Token { head: Head, distance_symbol: DistanceSymbol, distance_extra: u16 }

const heads = 256 + max_length + 1
const no_distance = distance_symbols
type Head = u16 where it < heads
type DistanceSymbol = u8 where it <= no_distance

// How far back a copy starts, in the form that's written.
pub type Distance { pub readonly bytes: Size, symbol: DistanceSymbol, extra: u16 }
  claim @symbol < no_distance and @extra < 1 << extra_bits_of(@symbol)
  claim @bytes == distance_of(@symbol, @extra)

// What a reader makes of a distance's symbol and extra bits, by RFC 1951.
spec fn distance_of(symbol: DistanceSymbol, extra: u16) -> Int {
  1 + extra + if symbol < 4 { Int(symbol) } else { (2 + Int(symbol) % 2) << extra_bits_of(symbol) }
}

spec fn extra_bits_of(symbol: DistanceSymbol) -> Int { max(Int(symbol) / 2 - 1, 0) }

pub inline fn Distance.new(bytes: Size) -> Distance {
  require 1 <= bytes <= huffman.max_distance
  claim result.bytes == bytes

  // The symbol gives the highest two bits of one less than the distance.
  less = u16(bytes - 1)
  extra_bits = max(less.bit_width() - 2, 0)
  high = less >> extra_bits
  Distance { bytes, symbol: u8(2 * extra_bits + high), extra: less - (high << extra_bits) }
}

// `contents` is all that it's been given, and `places` has where each waiting token starts in that,
// and then its size.
pub type Packer {
  pub readonly contents: ProofOnly<List<u8>> = proof_only([]),
  tokens: List<Token> = [],
  places: ProofOnly<Places> = proof_only(Places { all: [0] }),
  written: Bits = Bits {},
}
  claim stand_for(@tokens, @places.all, @contents) and @places.all.last() == @contents.size

spec data Places { all: List<Int> }

spec fn stand_for(tokens: [Token], places: [Int], contents: [u8]) -> Bool {
  places.size == tokens.size + 1
    and every n, token in tokens { token.stands_for(contents, places[n], places[n + 1]) }
}

spec fn Token.stands_for(self, contents: [u8], start: Int, end: Int) -> Bool {
  if @head < 256 {
    0 <= start < contents.size
      and end == start + 1
      and contents[start] == @head
      and @distance_symbol == no_distance
  } else {
    end == start + @head - 256
      and end - start >= min_length
      and @distance_symbol < no_distance
      and huffman.is_copy(contents, start, end, distance_of(@distance_symbol, @distance_extra))
  }
}

pub fn Packer.new() -> Packer { Packer {} }

pub inline fn Packer.add_byte(edit self, byte: u8) {
  claim @contents == old @contents + [byte]

  @tokens.push(Token { head: byte, distance_symbol: no_distance, distance_extra: 0 })
  @contents = proof_only(@contents + [byte])
  @places = proof_only(Places { all: @places.all + [@contents.size] })
}

pub inline fn Packer.add_copy(edit self, length: Size, distance: Distance) {
  require length >= min_length
  proved require distance.bytes <= @contents.size
  claim @contents == huffman.copied(old @contents, length, distance.bytes)

  @contents = proof_only(huffman.copied(@contents, length, distance.bytes))
  var left = length
  while left > 0 {
    invariant left <= length, left == 0 or left >= min_length
    invariant stand_for(@tokens, @places.all, @contents),
      @places.all.last() == @contents.size - left

    piece = if left <= max_length { left } else { min(max_length, left - min_length) }
    head = Head(256 + piece)
    @tokens.push(Token { head, distance_symbol: distance.symbol, distance_extra: distance.extra })
    left -= piece
    @places = proof_only(Places { all: @places.all + [@contents.size - left] })
  }
}

// Call this now and then.
pub fn Packer.write_if_full(edit self) {
  claim @contents == old @contents

  if @tokens.size >= block_tokens { @write_tokens() }
}

fn Packer.write_tokens(edit self) {
  claim @contents == old @contents

  @written.add_block(@tokens)
  @tokens.clear()
  @places = proof_only(Places { all: [@contents.size] })
}

// `sum` is of the bytes that it stands for.
pub fn Packer.into_part(take self, sum: Adler) -> Part {
  claim result.sum == sum, result.contents == @contents

  var packer = self
  if not packer.tokens.is_empty() { packer.write_tokens() }

  // An empty block that isn't compressed is what ends at a whole byte.
  packer.written.add(Code { bits: 0, size: 3 })
  packer.written.add(Code { bits: 0, size: u8((8 - packer.written.waiting) % 8) })
  packer.written.add(Code { bits: 0xffff_0000, size: 32 })
  Part { bytes: packer.written.bytes[..packer.written.size], sum, contents: packer.contents }
}

// For each length that a copy can have, its place in `huffman.lengths`.
const length_ranges: List<u8> = List.filled_by(max_length + 1, length => {
  u8(huffman.lengths.find_last_where(range => range.base <= length) else 0)
})

fn symbol_of(head: Int) -> Int {
  if head < 256 { head } else { huffman.first_length + length_ranges[head - 256] }
}

fn Bits.add_block(edit self, tokens: [Token]) {
  var head_counts = [0; heads], distance_counts = [0; no_distance + 1]
  for token in tokens {
    head_counts[token.head] += 1
    distance_counts[token.distance_symbol] += 1
  }

  var counts = [0; length_symbols]
  for head, count in head_counts { counts[symbol_of(head)] += count }
  counts[end_of_block] = 1

  // A code needs two symbols, even if the block has no copies.
  for symbol in 0..2 { distance_counts[symbol] += 1 }

  sizes = huffman.sizes_for(counts)
  distance_sizes = huffman.sizes_for(distance_counts[..distance_symbols])
  @add_header(sizes + distance_sizes)

  (codes, distance_codes) = (codes_of(sizes), codes_of(distance_sizes))
  var head_codes = [Code {}; heads], tail_codes = [Tail {}; no_distance + 1]
  for head in 0..256 { head_codes[head] = codes[head] }
  for length in min_length..=max_length {
    range = huffman.lengths[length_ranges[length]]
    extra = Code { bits: u32(length - range.base), size: range.extra_bits }
    head_codes[256 + length] = codes[symbol_of(256 + length)].then(extra)
  }

  for symbol, code in distance_codes {
    tail_codes[symbol] = Tail { code, extra_bits: huffman.distances[symbol].extra_bits }
  }

  @add_tokens(tokens, head_codes, tail_codes)
  @add(codes[end_of_block])
}

// Bits to write, lowest first.
type Code { bits: u32 = 0, size: u8 where it <= 32 = 0 }

type Tail { code: Code = Code {}, extra_bits: u8 = 0 }

inline fn Code.then(self, next: Code) -> Code {
  Code { bits: @bits | (next.bits << @size), size: @size + next.size }
}

fn codes_of(sizes: [CodeSize]) -> List<Code> {
  codes = huffman.codes(sizes)
  List.filled_by(sizes.size, symbol => Code { bits: codes[symbol], size: sizes[symbol] })
}

// The first `size` bytes are finished, and `word` has the bits that are waiting to make another.
type Bits { bytes: List<u8> = [], size: Size = 0, word: u64 = 0, waiting: Waiting = 0 }
type Waiting = Int where 0 <= it < 8

fn Bits.add(edit self, code: Code) {
  @bytes.grow_to(@size + 8, 0)
  (@size, @word, @waiting) =
    put(edit @bytes, @size, @word | (u64(code.bits) << @waiting), @waiting + code.size)
}

// Stores a whole word, and returns the new size and the bits that are still waiting.
inline fn put(edit bytes: [u8], at: Size, word: u64, count: Int) -> (Size, u64, Waiting) {
  require 0 <= count < 64

  bytes.store_le64(at, word)
  (at + count / 8, word >> (count / 8 * 8), count % 8)
}

// Each size is given as itself in four bits, which is simpler than the shortest way and adds
// little.
fn Bits.add_header(edit self, sizes: [CodeSize]) {
  @add(Code { bits: 0b100, size: 3 })  // It isn't the last block, and has its own codes.
  @add(Code { bits: length_symbols - 257, size: 5 })
  @add(Code { bits: distance_symbols - 1, size: 5 })
  @add(Code { bits: u32(huffman.header_order.size - 4), size: 4 })
  for symbol in huffman.header_order {
    @add(Code { bits: if symbol < 16 { 4 } else { 0 }, size: 3 })
  }

  for size in sizes { @add(Code { bits: size.reverse_bits() >> 4, size: 4 }) }
}

simd fn Bits.add_tokens(
  edit self,
  tokens: [Token],
  head_codes: [Code; heads],
  tail_codes: [Tail; no_distance + 1],
) {
  // A token takes at most 48 bits.
  @bytes.grow_to(@size + 6 * tokens.size + 8, 0)
  edit bytes = @bytes[..]
  var size = @size, word = @word, waiting = @waiting
  for token in tokens {
    (head, tail) = (head_codes[token.head], tail_codes[token.distance_symbol])
    distance = u64(tail.code.bits) | (u64(token.distance_extra) << tail.code.size)
    bits = u64(head.bits) | (distance << head.size)
    count = waiting + head.size + tail.code.size + tail.extra_bits
    (size, word, waiting) = put(edit bytes, size, word | (bits << waiting), count)
  }

  (@size, @word, @waiting) = (size, word, waiting)
}
