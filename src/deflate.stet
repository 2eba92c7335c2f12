// Writes zlib streams, in parts that can be made side by side. The caller says which bytes are
// copies of earlier ones, since it knows where to look.
part deflate_rules
part proofs/deflate

import ./adler { Adler }
import ./bit_strings { are_held, bits_of, highest_first, lowest_first, spells }
import ./huffman {
  CodeSize, code_of, distance_symbols, end_of_block, length_symbols, max_length, min_length,
}

// A block ends at this many tokens, to keep their list small.
const block_tokens = 16_384

// Part of a stream. It ends at a whole byte, and copies nothing from other parts.
pub data Part { bytes: List<u8>, sum: Adler, contents: ProofOnly<List<u8>> = proof_only([]) }

pub fn join(parts: [Part]) -> List<u8> {
  proved require every part in parts {
    part.sum.is_of(part.contents) and is_part_of(part.bytes, part.contents)
  }

  claim is_stream_of(result, contents_of(parts))

  var stream: List<u8> = [0x78, 0x01], sum = Adler {}
  stream.reserve_exact(parts.sum(part => part.bytes.size) + 6)
  for n, part in parts {
    invariant sum.is_of(contents_of(parts[..n])), stream == [0x78, 0x01] + bytes_of(parts[..n])

    spec before = sum
    stream.extend(part.bytes)
    sum.append(part.sum)
    proof adler.joined(sum, before, part.sum, contents_of(parts[..n]), part.contents)
  }

  empty_last_block: [u8; 2] = [3, 0]
  stream.extend(empty_last_block)
  proof adler.checksum_is_right(sum, contents_of(parts))
  stream.put_be32(sum.checksum())
  stream
}

// `head` is a byte, or 256 plus a copy's length. A byte's distance is `no_distance`.
type Token { head: Head, distance_symbol: DistanceSymbol, distance_extra: u16 }

const heads = 256 + max_length + 1
const no_distance = distance_symbols
type Head = u16 where it < heads
type DistanceSymbol = u8 where it <= no_distance

// How far back a copy starts, in the form that's written.
pub type Distance { pub readonly bytes: Size, symbol: DistanceSymbol, extra: u16 }
  claim @symbol < no_distance and @extra >> extra_bits_of(@symbol) == 0
  claim @bytes == distance_of(@symbol, @extra)

pub inline fn Distance.new(bytes: Size) -> Distance {
  require 1 <= bytes <= huffman.max_distance
  claim result.bytes == bytes

  // The symbol gives the highest two bits of one less than the distance.
  less = u16(bytes - 1)
  extra_bits = max(less.bit_width() - 2, 0)
  high = less >> extra_bits
  Distance { bytes, symbol: u8(2 * extra_bits + high), extra: less - (high << extra_bits) }
}

// `contents` is all that it's been given, and `done` is the part that's written. `places` has where
// each waiting token starts in the contents, and then their size.
pub type Packer {
  pub readonly contents: ProofOnly<List<u8>> = proof_only([]),
  done: ProofOnly<List<u8>> = proof_only([]),
  tokens: List<Token> = [],
  places: ProofOnly<Places> = proof_only(Places { all: [0] }),
  written: Bits = Bits {},
}
  claim stand_for(@tokens, @places.all, @contents) and @places.all.last() == @contents.size
  claim are_blocks(@written.all, @done) and @done.is_prefix_of(@contents)
  claim @places.all.first() == @done.size

pub fn Packer.new() -> Packer {
  claim result.contents.is_empty()

  Packer {}
}

pub inline fn Packer.add_byte(edit self, byte: u8) {
  claim @contents == old @contents + [byte]

  @tokens.push(Token { head: byte, distance_symbol: no_distance, distance_extra: 0 })
  @contents = proof_only(@contents + [byte])
  @places = proof_only(Places { all: @places.all + [@contents.size] })
}

pub inline fn Packer.add_copy(edit self, length: Size, distance: Distance) {
  require length >= min_length
  proved require distance.bytes <= @contents.size
  claim @contents == huffman.copied(old @contents, length, distance.bytes)

  @contents = proof_only(huffman.copied(@contents, length, distance.bytes))
  var left = length
  while left > 0 {
    invariant @places.all.first() == @done.size
    invariant left <= length, left == 0 or left >= min_length
    invariant stand_for(@tokens, @places.all, @contents),
      @places.all.last() == @contents.size - left

    piece = if left <= max_length { left } else { min(max_length, left - min_length) }
    head = Head(256 + piece)
    @tokens.push(Token { head, distance_symbol: distance.symbol, distance_extra: distance.extra })
    left -= piece
    @places = proof_only(Places { all: @places.all + [@contents.size - left] })
  }
}

// Call this now and then.
pub fn Packer.write_if_full(edit self) {
  claim @contents == old @contents

  if @tokens.size >= block_tokens { @write_tokens() }
}

fn Packer.write_tokens(edit self) {
  claim @contents == old @contents, @tokens.is_empty()

  spec before = @written.all
  _sizes = @written.add_block(@tokens)
  spec block = Block { tokens: @tokens, places: @places.all, sizes: _sizes }
  proof one_more_block(before, @done, @contents, block, @written.all)
  @done = @contents
  @tokens.clear()
  @places = proof_only(Places { all: [@contents.size] })
}

// `sum` is of the bytes that it stands for.
pub fn Packer.into_part(take self, sum: Adler) -> Part {
  claim result.sum == sum, result.contents == @contents, is_part_of(result.bytes, @contents)

  var packer = self
  if not packer.tokens.is_empty() { packer.write_tokens() }

  // An empty block that isn't compressed is what ends at a whole byte.
  spec blocks = packer.written.all
  packer.written.add_number(0, 3)
  packer.written.add_number(0, u8((8 - packer.written.waiting) % 8))
  packer.written.add_number(0xffff_0000, 32)
  proof whole_part(
    blocks,
    packer.written.all,
    packer.written.bytes[..packer.written.size],
    packer.contents,
  )
  Part { bytes: packer.written.bytes[..packer.written.size], sum, contents: packer.contents }
}

// For each length that a copy can have, its place in `huffman.lengths`.
const length_ranges: List<u8> = List.filled_by(max_length + 1, length => {
  u8(huffman.lengths.find_last_where(range => range.base <= length) else 0)
})

fn symbol_of(head: Int) -> Int {
  claim if head < 256 or head >= 256 + min_length { result == head_symbol(head) }

  if head < 256 { head } else { huffman.first_length + length_ranges[head - 256] }
}

// Returns the sizes that it chose for the codes.
fn Bits.add_block(edit self, tokens: [Token]) -> ProofOnly<Sizes> {
  proved require every token in tokens { token.is_valid() }
  claim result.can_write(tokens)
  claim @all == old @all + result.header() + result.body(tokens) + code_of(result.heads, 256)

  var head_counts = [0; heads], distance_counts = [0; no_distance + 1]
  for n, token in tokens {
    invariant every count in head_counts { count >= 0 },
      every count in distance_counts { count >= 0 }
    invariant every k in 0..n {
      head_counts[tokens[k].head] > 0 and distance_counts[tokens[k].distance_symbol] > 0
    }

    head_counts[token.head] += 1
    distance_counts[token.distance_symbol] += 1
  }

  var counts = [0; length_symbols]
  for head, count in head_counts {
    invariant every total in counts { total >= 0 }
    invariant every token in tokens { token.head >= head or counts[head_symbol(token.head)] > 0 }

    counts[symbol_of(head)] += count
  }

  counts[end_of_block] = 1

  // A code needs two symbols, even if the block has no copies.
  distance_counts[0] += 1
  distance_counts[1] += 1

  sizes = huffman.sizes_for(counts)
  distance_sizes = huffman.sizes_for(distance_counts[..distance_symbols])
  chosen: ProofOnly<Sizes> = proof_only(Sizes { heads: sizes, distances: distance_sizes })
  @add_header(sizes + distance_sizes, chosen)

  (codes, distance_codes) = (codes_of(sizes), codes_of(distance_sizes))
  @add_tokens(tokens, head_codes_of(codes, chosen), tail_codes_of(distance_codes, chosen), chosen)
  @add(codes[end_of_block], proof_only(code_of(sizes, 256)))
  chosen
}

// Bits to write, lowest first.
type Code { bits: u32 = 0, size: u8 where it <= 32 = 0 }

type Tail { code: Code = Code {}, extra_bits: u8 = 0 }

inline fn Code.then(self, next: Code) -> Code {
  Code { bits: @bits | (next.bits << @size), size: @size + next.size }
}

fn codes_of(sizes: [CodeSize]) -> List<Code> {
  claim are_codes(result, sizes), huffman.is_complete_code(sizes)

  codes = huffman.codes(sizes)
  List.filled_by(sizes.size, symbol => Code { bits: codes[symbol], size: sizes[symbol] })
}

// A length's extra bits are joined to its code.
inline fn head_codes_of(codes: [Code], sizes: ProofOnly<Sizes>) -> [Code; heads] {
  proved require are_codes(codes, sizes.heads), codes.size == length_symbols
  claim are_head_codes(result, sizes, heads)

  var head_codes = [Code {}; heads]
  for head in 0..256 { head_codes[head] = codes[head] }

  for length in min_length..=max_length {
    invariant are_head_codes(head_codes, sizes, 256 + length)

    range = huffman.lengths[length_ranges[length]]
    extra = Code { bits: u32(length - range.base), size: range.extra_bits }
    code = codes[symbol_of(256 + length)]
    head_codes[256 + length] = code.then(extra)
    proof length_spelled(length, sizes, code, extra, head_codes[256 + length])
  }

  head_codes
}

inline fn tail_codes_of(codes: [Code], sizes: ProofOnly<Sizes>) -> [Tail; no_distance + 1] {
  proved require are_codes(codes, sizes.distances), codes.size == distance_symbols
  claim are_tail_codes(result, sizes, no_distance)

  var tails = [Tail {}; no_distance + 1]
  for symbol, code in codes {
    tails[symbol] = Tail { code, extra_bits: huffman.distances[symbol].extra_bits }
  }

  tails
}

// The first `size` bytes are finished, and `word` has the bits that are waiting to make another.
type Bits {
  bytes: List<u8> = [],
  size: Size = 0,
  word: u64 = 0,
  waiting: Waiting = 0,
  all: ProofOnly<List<Bool>> = proof_only([]),
}
  claim are_held(@all, @bytes, @size, @word, @waiting)

type Waiting = Int where 0 <= it < 8

fn Bits.add(edit self, code: Code, bits: ProofOnly<List<Bool>>) {
  proved require code.is(bits)
  claim @all == old @all + bits

  @bytes.grow_to(@size + 8, 0)
  @all = proof_only(@all + bits)
  (@size, @word, @waiting) =
    put(edit @bytes, @size, @word | (u64(code.bits) << @waiting), @waiting + code.size, @all)
}

fn Bits.add_number(edit self, bits: u32, size: u8) {
  proved require size <= 32, u64(bits) >> size == 0
  claim @all == old @all + lowest_first(bits, size)

  @add(Code { bits, size }, proof_only(lowest_first(bits, size)))
}

// Stores a whole word, and returns the new size and the bits that are still waiting.
inline fn put(
  edit bytes: [u8],
  at: Size,
  word: u64,
  count: Int,
  all: ProofOnly<List<Bool>>,
) -> (Size, u64, Waiting) {
  require 0 <= count < 64
  proved require are_held(all, bytes, at, word, count)
  claim are_held(all, bytes, result.0, result.1, result.2)

  bytes.store_le64(at, word)
  (at + count / 8, word >> (count / 8 * 8), count % 8)
}

// Each size is given as itself in four bits, which is simpler than the shortest way and adds
// little.
fn Bits.add_header(edit self, sizes: [CodeSize], chosen: ProofOnly<Sizes>) {
  proved require sizes == chosen.heads + chosen.distances
  claim @all == old @all + chosen.header()

  @add_number(0b100, 3)  // It isn't the last block, and has its own codes.
  @add_number(length_symbols - 257, 5)
  @add_number(distance_symbols - 1, 5)
  @add_number(u32(huffman.header_order.size - 4), 4)
  spec counts = @all
  for n, symbol in huffman.header_order {
    invariant @all == counts + sizes_of_third_code(n)

    @add_number(if symbol < 16 { 4 } else { 0 }, 3)
  }

  spec third_code = @all
  for n, size in sizes {
    invariant @all == third_code + in_third_code(sizes[..n])

    proof bit_strings.reversed_spells(size, 4)
    @add(Code { bits: u16(size).reverse_bits() >> 12, size: 4 }, proof_only(highest_first(size, 4)))
  }
}

simd fn Bits.add_tokens(
  edit self,
  tokens: [Token],
  head_codes: [Code; heads],
  tail_codes: [Tail; no_distance + 1],
  sizes: ProofOnly<Sizes>,
) {
  proved require are_head_codes(head_codes, sizes, heads),
    are_tail_codes(tail_codes, sizes, no_distance)
  proved require every token in tokens { token.is_valid() }
  claim @all == old @all + sizes.body(tokens)

  // A token takes at most 48 bits.
  @bytes.grow_to(@size + 6 * tokens.size + 8, 0)
  edit bytes = @bytes[..]
  var size = @size, word = @word, waiting = @waiting, all = @all
  for n, token in tokens {
    invariant are_held(all, bytes, size, word, waiting), all == @all + sizes.body(tokens[..n])

    (head, tail) = (head_codes[token.head], tail_codes[token.distance_symbol])
    distance = u64(tail.code.bits) | (u64(token.distance_extra) << tail.code.size)
    bits = u64(head.bits) | (distance << head.size)
    count = waiting + head.size + tail.code.size + tail.extra_bits
    proof {
      token_spelled(token, sizes, head, tail)
      bit_strings.more_held(all, bytes, size, word, waiting, bits, sizes.bits_for(token))
    }

    all = proof_only(all + sizes.bits_for(token))
    (size, word, waiting) = put(edit bytes, size, word | (bits << waiting), count, all)
  }

  (@size, @word, @waiting, @all) = (size, word, waiting, all)
}
