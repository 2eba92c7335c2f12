// The codes of DEFLATE (RFC 1951), which is PNG's compression.
import ./bit_strings { highest_first, spells }

pub const max_bits = 15
pub type CodeSize = u8 where it <= max_bits

// The first alphabet has the bytes, the end of a block, and then the lengths of copies.
pub const end_of_block = 256
pub const first_length = 257
pub const length_symbols = 286
pub const distance_symbols = 30

pub const min_length = 3
pub const max_length = 258
pub const max_distance = 32_768

// What a copy does: it adds bytes one at a time, each the same as the one a distance before it.
pub spec fn copied(bytes: [u8], count: Int, distance: Int) -> [u8] {
  opaque

  require 1 <= distance <= bytes.size, count >= 0
  decreases count
  claim result.size == bytes.size + count, every at in 0..bytes.size { result[at] == bytes[at] }
  claim is_copy(result, bytes.size, result.size, distance)

  if count == 0 { return bytes }
  before = copied(bytes, count - 1, distance)
  before + [before[before.size - distance]]
}

pub spec fn is_copy(bytes: [u8], start: Int, end: Int, distance: Int) -> Bool {
  1 <= distance <= start
    and end <= bytes.size
    and every at in start..end { bytes[at] == bytes[at - distance] }
}

// The order in which a block's header describes the code for the other codes' sizes.
pub const header_order: [u8; 19] = [
  16, 17, 18, 0, 8, 7, 9, 6, 10, 5, 11, 4, 12, 3, 13, 2, 14, 1, 15,
]

// A symbol stands for a range of numbers, and is followed by the extra bits that choose one.
pub data Range { base: u16, extra_bits: u8 }

pub const lengths: List<Range> =
  ranges(min_length, 28, 4) + [Range { base: max_length, extra_bits: 0 }]

pub const distances: List<Range> = ranges(1, distance_symbols, 2)

// Ranges come in groups of one width. It's 1 for two groups, and then doubles for each.
fn ranges(first: Int, count: Size, group: Size) -> List<Range> {
  var found = List<Range>(), base = first
  for n in 0..count {
    extra_bits = max(n / group - 1, 0)
    found.push(Range { base: u16(base), extra_bits: u8(extra_bits) })
    base += 1 << extra_bits
  }

  found
}

expect lengths[8] == Range { base: 11, extra_bits: 1 } and lengths[27].base == 227
expect distances[29] == Range { base: 24_577, extra_bits: 13 }

// How many of the first `end` symbols have codes of a size.
spec fn count_of(sizes: [CodeSize], size: Int, end: Int) -> Int {
  require 0 <= end <= sizes.size
  decreases end
  claim 0 <= result <= end

  if end == 0 { 0 } else { count_of(sizes, size, end - 1) + Int(sizes[end - 1] == size) }
}

// Codes are numbered in order of size, and then of symbol (RFC 1951, 3.2.2).
spec fn first_code(sizes: [CodeSize], size: Int) -> Int {
  decreases size
  claim result >= 0

  if size <= 1 {
    0
  } else {
    2 * (first_code(sizes, size - 1) + count_of(sizes, size - 1, sizes.size))
  }
}

pub spec fn code_of(sizes: [CodeSize], symbol: Int) -> [Bool] {
  opaque

  claim result.size == if 0 <= symbol < sizes.size { Int(sizes[symbol]) } else { 0 }

  if not 0 <= symbol < sizes.size { return [] }
  size = sizes[symbol]
  highest_first(u16((first_code(sizes, size) + count_of(sizes, size, symbol)) % 65_536), size)
}

// Whether the codes use up every string of bits, and no more. A reader refuses any others.
pub spec fn is_complete_code(sizes: [CodeSize]) -> Bool {
  first_code(sizes, max_bits) + count_of(sizes, max_bits, sizes.size) == 1 << max_bits
}

// Each symbol's code, with its first bit lowest. A symbol whose size is 0 has none.
pub fn codes(sizes: [CodeSize]) -> List<u16> {
  claim is_complete_code(sizes), result.size == sizes.size
  claim every symbol, bits in result { spells(bits, code_of(sizes, symbol)) }

  var counts = [0; max_bits + 1], next = [0; max_bits + 1]
  for symbol, size in sizes {
    invariant every n in 0..=max_bits { counts[n] == count_of(sizes, n, symbol) }

    counts[size] += 1
  }

  for size in 1..max_bits {
    invariant every n in 0..=size { next[n] == first_code(sizes, n) }

    next[size + 1] = 2 * (next[size] + counts[size])
  }

  if next[max_bits] + counts[max_bits] != 1 << max_bits { panic("the code is complete") }

  var found = List.filled(sizes.size, u16(0))
  for symbol, size in sizes {
    invariant every n in 1..=max_bits {
      next[n] == first_code(sizes, n) + count_of(sizes, n, symbol)
    }

    invariant every n, bits in found {
      if n < symbol { spells(bits, code_of(sizes, n)) } else { bits == 0 }
    }

    proof unfold spells(0, code_of(sizes, symbol))
    if size == 0 { continue }
    found[symbol] = u16(next[size]).reverse_bits() >> (16 - size)
    proof {
      unfold code_of(sizes, symbol)
      bit_strings.reversed_spells(u16(next[size]), size)
    }

    next[size] += 1
  }

  found
}

// Sizes for a complete code in which common symbols are short. At least two have to be used.
pub fn sizes_for(counts: [Int]) -> List<CodeSize> {
  claim result.size == counts.size, every n, count in counts { count <= 0 or result[n] > 0 }

  var used = List.filled_by(counts.size, symbol => symbol).filter(symbol => counts[symbol] > 0)
  used.sort_by_int(symbol => counts[symbol])

  // Making the counts more alike makes the tree shallower.
  var weights = used.map(symbol => counts[symbol]), depths = leaf_depths(weights)
  while depths.any(depth => depth > max_bits) {
    for edit weight in weights { weight = weight.ceil_div(2) }
    depths = leaf_depths(weights)
  }

  var sizes = List<CodeSize>.filled(counts.size, 0)
  for n, symbol in used { sizes[symbol] = CodeSize(depths[n]) }
  if any n in 0..counts.size { counts[n] > 0 and sizes[n] == 0 } { panic("each symbol has a code") }
  sizes
}

// Huffman's method. The leaves are sorted, and so are the nodes as they're made, so the lightest
// is always first among one or the other.
fn leaf_depths(leaves: [Int]) -> List<Int> {
  require leaves.size >= 2

  count = 2 * leaves.size - 1
  var weights = copy leaves, parents = List.filled(count, 0), leaf = 0, node = leaves.size
  weights.grow_to(count, 0)
  for parent in leaves.size..count {
    for _ in 0..2 {
      is_leaf = leaf < leaves.size and (node == parent or weights[leaf] <= weights[node])
      child = if is_leaf { leaf } else { node }
      if is_leaf { leaf += 1 } else { node += 1 }
      parents[child] = parent
      weights[parent] += weights[child]
    }
  }

  var depths = List.filled(count, 0)
  for child in reverse 0..count - 1 { depths[child] = depths[parents[child]] + 1 }
  depths.truncate(leaves.size)
  depths
}
