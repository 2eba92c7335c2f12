part of deflate

spec data Places { all: List<Int> }

spec fn Code.is(self, bits: [Bool]) -> Bool { @size == bits.size and spells(@bits, bits) }

spec fn are_codes(codes: [Code], sizes: [CodeSize]) -> Bool {
  codes.size == sizes.size and every symbol, code in codes { code.is(code_of(sizes, symbol)) }
}

spec fn are_head_codes(codes: [Code], sizes: Sizes, end: Int) -> Bool {
  every head, code in codes {
    if head < end and not 256 <= head < 256 + min_length {
      code.is(sizes.head_bits(head)) and code.size <= 20
    }
  }
}

spec fn are_tail_codes(tails: [Tail; no_distance + 1], sizes: Sizes, end: Int) -> Bool {
  tails[no_distance] == Tail {} and every symbol in 0..min(end, no_distance) {
    tails[symbol].code.is(code_of(sizes.distances, symbol))
      and tails[symbol].code.size <= 15
      and tails[symbol].extra_bits == extra_bits_of(u8(symbol))
  }
}

// The tables that were worked out are the standard's.
proof fn length_tables(length: Int) {
  require min_length <= length <= max_length

  spec place = length_place(length)
  claim length_ranges[length] == place
  claim huffman.lengths[place].base == first_lengths[place]
  claim huffman.lengths[place].extra_bits == length_extra_bits(place)
  claim 0 <= length - first_lengths[place] < 1 << length_extra_bits(place)
}

proof fn length_spelled(length: Int, sizes: Sizes, code: Code, extra: Code, both: Code) {
  require min_length <= length <= max_length, sizes.heads.size == length_symbols
  require code.is(code_of(sizes.heads, head_symbol(256 + length)))
  require extra.bits == length - huffman.lengths[length_ranges[length]].base
  require extra.size == huffman.lengths[length_ranges[length]].extra_bits
  require both.bits == (u64(code.bits) | (u64(extra.bits) <<% code.size))
  require both.size == code.size + extra.size
  claim both.is(sizes.head_bits(256 + length)), both.size <= 20

  length_tables(length)
  bit_strings.number_spells(extra.bits, extra.size)
}

proof fn one_more_block(before: [Bool], done: [u8], contents: [u8], block: Block, after: [Bool]) {
  require are_blocks(before, done), done.is_prefix_of(contents)
  require stand_for(block.tokens, block.places, contents), block.sizes.can_write(block.tokens)
  require block.places[0] == done.size, block.places[block.tokens.size] == contents.size
  require after
    == before
      + block.sizes.header()
      + block.sizes.body(block.tokens)
      + code_of(block.sizes.heads, 256)
  claim are_blocks(after, contents)

  unfold is_block(after[before.size..], contents, done.size)
}

proof fn whole_part(blocks: [Bool], all: [Bool], bytes: [u8], contents: [u8]) {
  require are_blocks(blocks, contents), all == blocks + empty_block(blocks.size)
  require all.size == 8 * bytes.size,
    every n in 0..all.size { all[n] == has_bit(bytes[n / 8], n % 8) }
  claim is_part_of(bytes, contents)
}

// What's written for a token, as the tables give it.
proof fn token_spelled(token: Token, sizes: Sizes, head: Code, tail: Tail) {
  require token.is_valid(), head.is(sizes.head_bits(token.head)), head.size <= 20
  require if token.head < 256 {
    tail == Tail {}
  } else {
    tail.code.is(code_of(sizes.distances, token.distance_symbol))
      and tail.code.size <= 15
      and tail.extra_bits == extra_bits_of(token.distance_symbol)
  }

  spec distance = u64(tail.code.bits) | (u64(token.distance_extra) <<% tail.code.size)
  claim spells(u64(head.bits) | (distance <<% head.size), sizes.bits_for(token))
  claim sizes.bits_for(token).size == head.size + tail.code.size + tail.extra_bits

  if token.head >= 256 {
    code = code_of(sizes.distances, token.distance_symbol)
    extra = lowest_first(token.distance_extra, tail.extra_bits)
    bit_strings.both_spelled(head.bits, sizes.head_bits(token.head), distance, code + extra)
  }
}
