// What makes some bytes a zlib stream of some contents, by RFC 1950 and 1951. The standards allow
// other forms too, but these are the only ones that are written.
part of deflate

// A header, some parts, an empty last block with the fixed codes, and the contents' checksum.
pub spec fn is_stream_of(stream: [u8], contents: [u8]) -> Bool {
  opaque

  claim if result { stream.size >= 8 }

  stream.size >= 8
    and big_endian(stream[stream.size - 4..]) == adler.checksum_of(contents)
    and any parts: List<Part> {
      contents == contents_of(parts)
        and stream[..stream.size - 4] == [0x78, 0x01] + bytes_of(parts) + [3, 0]
        and every part in parts { is_part_of(part.bytes, part.contents) }
    }
}

pub spec fn contents_of(parts: [Part]) -> [u8] { parts.flat_map(part => part.contents) }

spec fn bytes_of(parts: [Part]) -> [u8] { parts.flat_map(part => part.bytes) }

// Some blocks, and then an empty one that isn't compressed, which ends at a whole byte.
pub spec fn is_part_of(bytes: [u8], contents: [u8]) -> Bool {
  opaque

  bits = bits_of(bytes)
  any end in 0..bits.size {
    are_blocks(bits[..end], contents) and bits[end..] == empty_block(end)
  }
}

spec fn empty_block(start: Int) -> [Bool] {
  lowest_first(0, 3) + lowest_first(0, (-start - 3).floor_mod(8)) + lowest_first(0xffff_0000, 32)
}

spec fn are_blocks(bits: [Bool], contents: [u8]) -> Bool {
  opaque

  decreases bits.size

  if bits.is_empty() { return contents.is_empty() }
  any last in 0..bits.size {
    any start in 0..=contents.size {
      are_blocks(bits[..last], contents[..start]) and is_block(bits[last..], contents, start)
    }
  }
}

// `places` has where each token starts in the contents, and then where the last one ends.
spec data Block { tokens: List<Token>, places: List<Int>, sizes: Sizes }

// The size of each code, in the two alphabets.
spec data Sizes { heads: List<CodeSize>, distances: List<CodeSize> }

// Whether some bits are a block that stands for the contents from `start` on.
spec fn is_block(bits: [Bool], contents: [u8], start: Int) -> Bool {
  opaque

  any block: Block {
    stand_for(block.tokens, block.places, contents)
      and (block.places[0], block.places[block.tokens.size]) == (start, contents.size)
      and block.sizes.can_write(block.tokens)
      and bits
        == block.sizes.header() + block.sizes.body(block.tokens) + code_of(block.sizes.heads, 256)
  }
}

spec fn stand_for(tokens: [Token], places: [Int], contents: [u8]) -> Bool {
  places.size == tokens.size + 1
    and every n, token in tokens { token.stands_for(contents, places[n], places[n + 1]) }
}

spec fn Token.stands_for(self, contents: [u8], start: Int, end: Int) -> Bool {
  @is_valid()
    and if @head < 256 {
      0 <= start < contents.size and end == start + 1 and contents[start] == @head
    } else {
      end == start + @head - 256
        and huffman.is_copy(contents, start, end, distance_of(@distance_symbol, @distance_extra))
    }
}

spec fn Token.is_valid(self) -> Bool {
  if @head < 256 { return @distance_symbol == 30 and @distance_extra == 0 }
  @head >= 256 + 3
    and @distance_symbol < 30
    and @distance_extra >> extra_bits_of(@distance_symbol) == 0
}

// What a reader makes of a distance's symbol and extra bits.
spec fn distance_of(symbol: DistanceSymbol, extra: u16) -> Int {
  1 + extra + if symbol < 4 { Int(symbol) } else { (2 + Int(symbol) % 2) << extra_bits_of(symbol) }
}

spec fn extra_bits_of(symbol: DistanceSymbol) -> Size { max(Int(symbol) / 2 - 1, 0) }

// The shortest copy that each symbol from 257 on stands for.
const first_lengths: [Int; 29] = [
  3, 4, 5, 6, 7, 8, 9, 10, 11, 13, 15, 17, 19, 23, 27, 31, 35, 43, 51, 59, 67, 83, 99, 115, 131,
  163, 195, 227, 258,
]

type LengthPlace = Int where 0 <= it < 29

spec fn length_place(length: Int) -> LengthPlace {
  opaque

  first_lengths.find_last_where(first => first <= length) else 0
}

spec fn length_extra_bits(place: LengthPlace) -> Size {
  if place == 28 { 0 } else { max(place / 4 - 1, 0) }
}

spec fn head_symbol(head: Int) -> Int {
  if head < 256 { head } else { 257 + length_place(head - 256) }
}

// Both codes are complete, and every symbol that's needed has one.
spec fn Sizes.can_write(self, tokens: [Token]) -> Bool {
  (@heads.size, @distances.size) == (286, 30)
    and huffman.is_complete_code(@heads)
    and huffman.is_complete_code(@distances)
    and @heads[256] > 0
    and every token in tokens {
      @heads[head_symbol(token.head)] > 0
        and (token.distance_symbol == 30 or @distances[token.distance_symbol] > 0)
    }
}

// It isn't the last block, and has its own codes. Their sizes are given in a third code, in which
// the symbols 0 to 15 have four bits each, and so are their own codes.
spec fn Sizes.header(self) -> [Bool] {
  opaque

  lowest_first(0b100, 3)
    + lowest_first(286 - 257, 5)
    + lowest_first(30 - 1, 5)
    + lowest_first(19 - 4, 4)
    + sizes_of_third_code(19)
    + in_third_code(@heads + @distances)
}

// The symbols 16, 17 and 18 come first.
spec fn sizes_of_third_code(count: Size) -> [Bool] {
  decreases count

  if count == 0 { return [] }
  sizes_of_third_code(count - 1) + lowest_first(if count <= 3 { 0 } else { 4 }, 3)
}

spec fn in_third_code(sizes: [CodeSize]) -> [Bool] {
  sizes.flat_map(size => highest_first(size, 4))
}

spec fn Sizes.body(self, tokens: [Token]) -> [Bool] { tokens.flat_map(token => @bits_for(token)) }

spec fn Sizes.bits_for(self, token: Token) -> [Bool] {
  opaque

  if token.head < 256 { return @head_bits(token.head) }
  @head_bits(token.head)
    + code_of(@distances, token.distance_symbol)
    + lowest_first(token.distance_extra, extra_bits_of(token.distance_symbol))
}

spec fn Sizes.head_bits(self, head: Int) -> [Bool] {
  opaque

  if head < 256 { return code_of(@heads, head) }
  place = length_place(head - 256)
  code_of(@heads, 257 + place)
    + lowest_first(u64(max(head - 256 - first_lengths[place], 0) % 256), length_extra_bits(place))
}
