// Reads a zlib stream as its bytes and copies, without making the copies.
import ./huffman { CodeSize, Range, distance_symbols, end_of_block, length_symbols, max_bits }

// The stream is damaged, or is in a form that this reader leaves to the library.
pub data Unreadable {}

// A copy of `count` bytes from `distance` back. If that's 0, `count` is one new byte.
pub data Token { count: u16, distance: u16 }

// The stream has to be followed by this many spare bytes, since it's read ahead by the word.
pub const padding = 16

// `checksum` is the one that the stream ends with, once that's been reached.
pub type Reader {
  pub readonly checksum: u32? = none,
  at: Size,  // in bits
  window: Size,
  block: Block = :ended,
  is_last_block: Bool = false,
}

type Block = ended | stored(bytes_left: Size) | coded(Box<Codes>)
type Codes { heads: Code, distances: Code }

pub fn Reader.new(stream: [u8]) -> Reader {
  header = stream.be16(0) else fail Unreadable {}
  (window_bits, method, has_dictionary) = (8 + Int(header >> 12), (header >> 8) & 15, header & 32)
  if window_bits > 15 or method != 8 or has_dictionary != 0 or header % 31 != 0 {
    fail Unreadable {}
  }

  Reader { at: 16, window: 1 << window_bits }
}

// Reads up to `max_tokens`, and stops soon after they come to `max_bytes`. Copies in a row from one
// distance become a single token.
pub fn Reader.next(edit self, stream: [u8], max_tokens: Size, max_bytes: Size) -> List<Token> {
  var tokens = List.filled(max_tokens, Token { count: 0, distance: 0 })
  var read = Progress { at: @at, tokens: 0, bytes_left: max_bytes }
  while read.tokens < max_tokens and read.bytes_left > 0 and @checksum is none {
    match @block {
      :ended => if @is_last_block { @read_checksum(stream) } else { @begin_block(stream) }
      :stored(0) => @block = :ended
      :stored(bytes_left) => {
        tokens[read.tokens] = Token { count: u16(@take_bits(stream, 8)), distance: 0 }
        read.tokens += 1
        read.bytes_left -= 1
        @block = :stored(bytes_left - 1)
      }
      :coded(codes) => {
        read.at = @at
        has_ended =
          read_tokens(stream, codes.heads, codes.distances, @window, edit tokens, edit read)
        @at = read.at
        if has_ended { @block = :ended }
      }
    }
  }

  tokens.truncate(read.tokens)
  tokens
}

// At least the next 57 bits, lowest first.
inline fn peek(stream: [u8], at: Size) -> u64 {
  if at / 8 > stream.size - 8 { fail Unreadable {} }
  stream.load_le64(at / 8) >> (at % 8)
}

type BitCount = Int where 0 <= it < 64

inline fn low_bits(bits: u64, count: BitCount) -> u64 { bits & ((u64(1) << count) - 1) }

inline fn Reader.take_bits(edit self, stream: [u8], count: BitCount) -> Int {
  bits = low_bits(peek(stream, @at), count)
  @at += count
  Int(bits)
}

fn Reader.read_checksum(edit self, stream: [u8]) {
  start = @at.ceil_div(8)
  if start + 4 + padding != stream.size { fail Unreadable {} }
  @checksum = stream.load_be32(start)
}

fn Reader.begin_block(edit self, stream: [u8]) {
  @is_last_block = @take_bits(stream, 1) == 1
  match @take_bits(stream, 2) {
    0 => {
      @at = @at.round_up(8)
      size = @take_bits(stream, 16)
      if size + @take_bits(stream, 16) != 0xffff { fail Unreadable {} }
      @block = :stored(size)
    }
    1 => @block = coded(fixed_sizes, 288)
    2 => {
      head_count = 257 + @take_bits(stream, 5)
      distance_count = 1 + @take_bits(stream, 5)
      if head_count > length_symbols or distance_count > distance_symbols { fail Unreadable {} }
      @block = coded(@read_sizes(stream, head_count + distance_count), head_count)
    }
    else => fail Unreadable {}
  }
}

const fixed_sizes = List<CodeSize>.filled_by(288 + 32, symbol => match symbol {
  144..=255 => 9
  256..=279 => 7
  288..=319 => 5
  else => 8
})

// `sizes` has those of the first alphabet, and then those of the distances.
fn coded(sizes: [CodeSize], head_count: Size) -> Block {
  heads = Code(sizes[..head_count], head_meanings)

  // A block may have no distances, or a single one, whose code is one bit.
  distances = match sizes[head_count..].sum(size => Int(size)) {
    0 => Code {}
    1 => Code(sizes[head_count..] + [1], huffman.distances[..sizes.size - head_count])
    else => Code(sizes[head_count..], huffman.distances)
  }

  :coded(Box.of(Codes { heads, distances }))
}

fn Reader.read_sizes(edit self, stream: [u8], count: Size) -> List<CodeSize> {
  var header_sizes = List<CodeSize>.filled(huffman.header_order.size, 0)
  for symbol in huffman.header_order[..4 + @take_bits(stream, 4)] {
    header_sizes[symbol] = u8(@take_bits(stream, 3))
  }

  code = Code(header_sizes, head_meanings)
  var sizes = List<CodeSize>()
  while sizes.size < count {
    entry = code.find(peek(stream, @at))
    @at += entry.size
    match entry.base {
      0..=15 => sizes.push(u8(entry.base))
      16 => sizes.grow_by(3 + @take_bits(stream, 2), sizes.last() else fail Unreadable {})
      17 => sizes.grow_by(3 + @take_bits(stream, 3), 0)
      else => sizes.grow_by(11 + @take_bits(stream, 7), 0)
    }
  }

  if sizes.size > count { fail Unreadable {} }
  sizes
}

// What a code stands for, its size, and its size with the extra bits.
type Entry { base: u16 = 0, size: CodeSize = 0, whole_size: u8 where it <= 28 = 0 }

inline fn Entry.value(self, bits: u64) -> Int { @base + Int(low_bits(bits, @whole_size) >> @size) }

// A copy's length stands for itself plus `end_of_block`.
const head_meanings = List.filled_by(end_of_block + 1, n => Range { base: u16(n), extra_bits: 0 })
  + huffman.lengths.map(range => Range { ..range, base: end_of_block + range.base })

// Codes of up to this many bits are found in one step.
const quick_bits = 10

type Code {
  quick: [Entry; 1 << quick_bits] = [Entry {}; 1 << quick_bits],
  slow: List<(u16, Entry)> = [],  // the longer codes, in order, with their first bits highest
}

// It has to be complete. A symbol that has no meaning is refused when it's met.
fn Code.new(sizes: [CodeSize], meanings: [Range]) -> Code {
  var starts = [0; max_bits + 2], in_order = [u16(0); 288]
  for size in sizes { starts[size + 1] += 1 }
  for size in 0..=max_bits { starts[size + 1] += starts[size] }
  var places = copy starts
  for symbol, size in sizes {
    in_order[places[size]] = u16(symbol)
    places[size] += 1
  }

  // `next` is the next code, with its first bit highest of 16.
  var code = Code {}, next = 0
  for size in 1..=max_bits {
    // Each shorter code is followed by both a 0 and a 1.
    if size <= quick_bits { code.quick.copy_items(0, 1 << (size - 1), 1 << (size - 1)) }
    for symbol in in_order[starts[size]..starts[size + 1]] {
      bits = u16.of(next) else fail Unreadable {}
      next += 1 << (16 - size)
      meaning = meanings.get(symbol) else continue
      entry = Entry {
        base: meaning.base,
        size: u8(size),
        whole_size: u8(size) + meaning.extra_bits,
      }

      if size <= quick_bits {
        code.quick[bits.reverse_bits()] = entry
      } else {
        code.slow.push((bits, entry))
      }
    }
  }

  if next != 1 << 16 { fail Unreadable {} }
  code
}

inline fn Code.find(self, bits: u64) -> Entry {
  entry = @quick[Int(low_bits(bits, quick_bits))]
  if entry.size > 0 { entry } else { @find_slowly(bits) }
}

fn Code.find_slowly(self, lowest_first: u64) -> Entry {
  bits = u16.wrap(lowest_first).reverse_bits()
  (_, entry) = @slow.get(@slow.partition_point(((code, _)) => code <= bits) - 1)
    else fail Unreadable {}
  entry
}

type Progress { at: Size, tokens: Size, bytes_left: Int }

// Returns true if it reached the block's end.
simd fn read_tokens(
  stream: [u8],
  heads: Code,
  distances: Code,
  window: Size,
  edit tokens: [Token],
  edit read: Progress,
) -> Bool {
  var input = BitBuffer(stream, read.at), next = read.tokens, bytes_left = read.bytes_left
  var last_distance = 0, has_ended = false
  while next < tokens.size and bytes_left > 0 {
    // What's left in the word is nearly always enough to look up the next code, which then doesn't
    // have to wait for the word to be filled.
    if input.count < max_bits { input.fill(stream) }
    head = heads.find(input.word)
    if head.base <= end_of_block {
      input.skip(head.size)
      has_ended = head.base == end_of_block
      if has_ended { break }
      tokens[next] = Token { count: head.base, distance: 0 }
      (next, bytes_left, last_distance) = (next + 1, bytes_left - 1, 0)
      continue
    }

    input.fill(stream)
    rest = input.word >> head.whole_size
    tail = distances.find(rest)
    (length, distance) = (head.value(input.word) - end_of_block, tail.value(rest))
    if distance > window { fail Unreadable {} }

    // A flat color is the same longest copy over and over, which often takes just two bits.
    var size = Int(head.whole_size) + tail.whole_size, count = length
    same_bits = (input.word ^ (input.word >> size)).trailing_zeros()
    if same_bits >= size {
      repeats = u8(min(same_bits + size, filled_bits)) / u8(size)
      (size, count) = (size * repeats, count * repeats)
    }

    input.skip(size)
    bytes_left -= count
    if distance == last_distance and tokens[next - 1].count + count <= 0xffff {
      tokens[next - 1].count += u16(count)
    } else {
      tokens[next] = Token { count: u16(count), distance: u16(distance) }
      (next, last_distance) = (next + 1, distance)
    }
  }

  read = Progress { at: 8 * input.at - input.count, tokens: next, bytes_left }
  has_ended
}

// The stream's next `count` bits are in `word`, lowest first, and the rest start at the byte `at`.
type BitBuffer { word: u64, count: BitCount, at: Size }

// A filled word has at least this many bits, which is more than any token takes.
const filled_bits = 56

inline fn BitBuffer.new(stream: [u8], bit: Size) -> BitBuffer {
  BitBuffer { word: peek(stream, bit), count: 8 - bit % 8, at: bit / 8 + 1 }
}

// Any bits past the count are the stream's too, so it does no harm to add them again.
inline fn BitBuffer.fill(edit self, stream: [u8]) {
  if @at > stream.size - 8 { fail Unreadable {} }
  @word |= stream.load_le64(@at) <<% @count
  @at += 7 - @count / 8
  @count |= filled_bits
}

inline fn BitBuffer.skip(edit self, count: BitCount) {
  @word >>= count
  @count -= count
}
