// Makes a stream's copies without writing out its bytes. They're kept as stretches that repeat one
// pixel's worth, so a copy costs the same however long a flat color goes on.
part proofs/stretches

import ./huffman { max_distance }
import ./inflate { Token, Unreadable }

// The bytes in a pixel.
pub type Step = Int where 1 <= it <= 4

// From `start` on, the stream repeats the bytes of `pattern`, lowest first, until the next stretch.
pub data Stretch { start: Size, pattern: u32 }

type ByteCount = Int where 0 <= it <= 4

// The lowest few bytes.
pub inline fn byte_mask(count: ByteCount) -> u32 { u32((u64(1) << (8 * count)) - 1) }

// Byte `k` of a word, counting from the lowest.
pub spec fn byte_of(word: u32, k: Int) -> Int {
  claim 0 <= result <= 255

  match k {
    0 => word & 255
    1 => (word >> 8) & 255
    2 => (word >> 16) & 255
    3 => word >> 24
    else => 0
  }
}

// Byte `n` of a pattern that's repeated for ever.
pub spec fn repeated(pattern: u32, n: Int, step: Step) -> Int {
  opaque

  claim 0 <= result <= 255

  byte_of(pattern, n.floor_mod(step))
}

// The same pattern, starting some bytes later.
pub inline fn advanced(pattern: u32, bytes: Size, step: Step) -> u32 {
  claim result <= byte_mask(step)
  claim if pattern <= byte_mask(step) { is_advanced(result, pattern, bytes, step) }

  twice = u64(pattern) | (u64(pattern) << (8 * step))
  turned = u32.wrap(twice >> (8 * (bytes % step))) & byte_mask(step)
  proof if pattern <= byte_mask(step) { turned_bytes(turned, pattern, bytes % step, step) }
  turned
}

pub spec fn is_advanced(turned: u32, pattern: u32, bytes: Int, step: Step) -> Bool {
  every k in 0..step {
    byte_of(turned, k) == byte_of(pattern, (bytes + k).floor_mod(step))
  }
}

// Stretches are in order, and their patterns have no more than a step of bytes.
pub spec fn are_stretches(stretches: [Stretch], step: Step) -> Bool {
  stretches.size > 0 and every j in 0..stretches.size {
    stretches[j].pattern <= byte_mask(step)
      and every i in 0..j { stretches[i].start < stretches[j].start }
  }
}

// Whether some stretches have a stream's bytes, from where they start up to `size`.
pub spec fn hold(stretches: [Stretch], step: Step, bytes: [u8], size: Int) -> Bool {
  are_stretches(stretches, step)
    and stretches[stretches.size - 1].start <= size <= bytes.size
    and every n, stretch in stretches {
      has_bytes(stretch, step, bytes, end_of(stretches, n, size))
    }
}

pub spec fn end_of(stretches: [Stretch], n: Int, size: Int) -> Int {
  if 0 <= n + 1 < stretches.size { stretches[n + 1].start } else { size }
}

pub spec fn has_bytes(stretch: Stretch, step: Step, bytes: [u8], end: Int) -> Bool {
  end <= bytes.size and every at in stretch.start..end {
    bytes[at] == repeated(stretch.pattern, at - stretch.start, step)
  }
}

// Whole lines of a picture, which are the stream from `start` up to `end`.
pub type Lines {
  pub readonly stretches: List<Stretch>,
  pub readonly step: Step,
  pub readonly start: Size,
  pub readonly end: Size,
  pub readonly stream: ProofOnly<List<u8>>,
}
  claim hold(@stretches, @step, @stream, @stream.size)
  claim @stretches[0].start <= @start and @end <= @stream.size

// The plain version: makes each token's bytes, one at a time.
pub spec fn expanded(bytes: [u8], tokens: [Token]) -> [u8] {
  opaque

  last = tokens.last() else return bytes
  with_token(expanded(bytes, tokens[..tokens.size - 1]), last)
}

spec fn with_token(bytes: [u8], token: Token) -> [u8] {
  if token.distance == 0 { return bytes + [u8.wrap(token.count)] }
  if token.distance > bytes.size {
    bytes
  } else {
    huffman.copied(bytes, token.count, token.distance)
  }
}

// Every stretch but the last is at least a step long.
pub type Expander {
  pub readonly size: Size = 0,
  step: Step,
  line_size: Size,
  stretches: List<Stretch> = [Stretch { start: 0, pattern: 0 }],
  delivered: Size = 0,
  spare_stretches: Int,
  stream: ProofOnly<List<u8>> = proof_only([]),
}
  claim @size == @stream.size and hold(@stretches, @step, @stream, @size)

// It gives up after `max_stretches`, since a picture that isn't flat is quicker to read as bytes.
pub fn Expander.new(step: Step, line_size: Size, max_stretches: Size) -> Expander {
  Expander { step, line_size, spare_stretches: max_stretches }
}

// Returns the lines that these tokens finish. If it fails, the expander is of no more use.
pub fn Expander.add(edit self, tokens: [Token]) -> Lines {
  claim if succeeds {
    @stream == expanded(old @stream, tokens) and result.stream == @stream
  }

  claim if succeeds { result.start == old @delivered and result.end == @delivered }

  // They're taken out, so that a failure can't leave them half made.
  spec earlier = @stream
  var stretches = replace(edit @stretches, [Stretch { start: @size, pattern: 0 }])
  before = stretches.size
  size = expand(tokens, edit stretches, @size, before + @spare_stretches, @step, @stream)
  @spare_stretches -= stretches.size - before
  if @spare_stretches < 0 { fail Unreadable {} }

  stream: ProofOnly<List<u8>> = proof_only(expanded(earlier, tokens))
  (start, end) = (@delivered, size - size % @line_size)
  first = covering(stretches, start)
  lines = Lines { stretches: stretches[first..], step: @step, start, end, stream }

  kept = covering(stretches, max(min(end, size - max_distance), 0))
  stretches.remove_range(0, kept)
  (@stretches, @size, @stream, @delivered) = (stretches, size, stream, end)
  lines
}

// Which stretch has this place in it. A copy is usually from close by, so the search starts there.
inline fn covering(stretches: [Stretch], place: Size) -> Size {
  proved require every j in 0..stretches.size {
    every i in 0..j { stretches[i].start < stretches[j].start }
  }

  claim result < stretches.size, stretches[result].start <= place

  var n = stretches.size - 1
  for _ in 0..8 {
    if stretches[n].start <= place { return n }
    n -= 1
  }

  var span = 8
  while stretches[max(n - span, 0)].start > place { span *= 2 }
  first = max(n - span, 0)
  first + stretches[first..=n].partition_point(stretch => stretch.start <= place) - 1
}

// Each step gets its own copy of the loop, where dividing by it is cheap.
simd fn expand(
  tokens: [Token],
  edit stretches: List<Stretch>,
  size: Size,
  limit: Int,
  step: Step,
  stream: ProofOnly<List<u8>>,
) -> Size {
  proved require size == stream.size, hold(stretches, step, stream, size)
  claim if succeeds {
    result == expanded(stream, tokens).size
      and hold(stretches, step, expanded(stream, tokens), result)
  }

  match step {
    1 => expand_by(tokens, edit stretches, size, limit, 1, stream)
    2 => expand_by(tokens, edit stretches, size, limit, 2, stream)
    3 => expand_by(tokens, edit stretches, size, limit, 3, stream)
    4 => expand_by(tokens, edit stretches, size, limit, 4, stream)
  }
}

// Returns the stream's new size.
inline fn expand_by(
  tokens: [Token],
  edit stretches: List<Stretch>,
  old_size: Size,
  limit: Int,
  step: Step,
  stream: ProofOnly<List<u8>>,
) -> Size {
  proved require old_size == stream.size, hold(stretches, step, stream, old_size)
  claim if succeeds {
    result == expanded(stream, tokens).size
      and hold(stretches, step, expanded(stream, tokens), result)
  }

  var size = old_size
  for n, token in tokens {
    invariant size == expanded(stream, tokens[..n]).size

    bytes: ProofOnly<List<u8>> = proof_only(expanded(stream, tokens[..n + 1]))
    if token.distance == 0 {
      byte = u32(u8(token.count))
      append(edit stretches, size, byte, 1, step, bytes)
      size += 1
    } else {
      if token.distance > size or stretches.size > limit { fail Unreadable {} }
      add_copy(edit stretches, size, size + token.count, token.distance, step, bytes)
      size += token.count
    }
  }

  size
}

// Adds the bytes from `start` up to `end`, which are the same as those a distance before them.
inline fn add_copy(
  edit stretches: List<Stretch>,
  start: Size,
  end: Size,
  distance: Size,
  step: Step,
  bytes: ProofOnly<List<u8>>,
) {
  proved require start <= end,
    hold(stretches, step, bytes, start),
    huffman.is_copy(bytes, start, end, distance)
  claim hold(stretches, step, bytes, end)

  var size = start, source = covering(stretches, start - distance)
  while size < end {
    invariant start <= size <= end, hold(stretches, step, bytes, size)
    invariant source < stretches.size, stretches[source].start <= size - distance

    from = size - distance
    while source + 1 < stretches.size and stretches[source + 1].start <= from {
      invariant source < stretches.size, stretches[source].start <= from

      source += 1
    }

    stretch = stretches[source]
    var pattern = advanced(stretch.pattern, from - stretch.start, step), count = end - size
    proof rest_of_stretch(stretch, pattern, from, step, bytes, end_of(stretches, source, size))
    if distance == 1 {
      spec first = pattern
      pattern = ((pattern & 255) * 0x0101_0101) & byte_mask(step)
      proof one_byte_repeated(first, pattern, step, bytes, size, end)
    } else if source + 1 < stretches.size {
      count = min(count, stretches[source + 1].start - from)
      proof same_bytes(pattern, step, bytes, from, size, count)
    } else if size - stretch.start < step or pattern != advanced(pattern, distance, step) {
      // The copy runs into its own bytes, and they don't simply carry on the last stretch.
      count = min(count, distance)
      proof same_bytes(pattern, step, bytes, from, size, count)
    } else {
      proof carried_on(pattern, step, bytes, from, size, end)
    }

    append(edit stretches, size, pattern, count, step, bytes)
    size += count
  }
}

// Adds `count` bytes of a pattern to a stream that has `size` so far.
inline fn append(
  edit stretches: List<Stretch>,
  size: Size,
  pattern: u32,
  count: Size,
  step: Step,
  bytes: ProofOnly<List<u8>>,
) {
  spec added = Stretch { start: size, pattern }
  proved require hold(stretches, step, bytes, size), pattern <= byte_mask(step)
  proved require has_bytes(added, step, bytes, size + count)
  claim hold(stretches, step, bytes, size + count), stretches.size >= old stretches.size
  claim every n in 0..old stretches.size { stretches[n].start == (old stretches)[n].start }

  n = stretches.size - 1
  length = size - stretches[n].start
  if length >= step {
    expected = advanced(stretches[n].pattern, length, step)
    if ((expected ^ pattern) & byte_mask(min(count, step))) != 0 {
      stretches.push(Stretch { start: size, pattern })
    } else {
      proof goes_on(stretches[n], expected, added, step, bytes, size + count)
    }

    return
  }

  // The last stretch hasn't repeated yet, so it can take any bytes until it does.
  taken = step - length
  spec short = stretches[n]
  filled =
    (stretches[n].pattern & byte_mask(length)) | ((pattern & byte_mask(taken)) << (8 * length))
  stretches[n].pattern = filled
  proof filled_up(short, stretches[n], added, step, bytes, size + min(count, taken))
  if count > taken {
    rest = Stretch { start: size + taken, pattern: advanced(pattern, taken, step) }
    proof rest_of_stretch(added, rest.pattern, rest.start, step, bytes, size + count)
    if ((filled ^ rest.pattern) & byte_mask(min(count - taken, step))) != 0 {
      stretches.push(rest)
    } else {
      proof goes_on(stretches[n], filled, rest, step, bytes, size + count)
    }
  }
}
