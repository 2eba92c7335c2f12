// Makes a stream's copies without writing out its bytes. They're kept as stretches that repeat one
// pixel's worth, so a copy costs the same however long a flat color goes on.
import ./huffman { max_distance }
import ./inflate { Token, Unreadable }

// The bytes in a pixel.
pub type Step = Int where 1 <= it <= 4

// From `start` on, the stream repeats the bytes of `pattern`, lowest first, until the next stretch.
pub data Stretch { start: Size, pattern: u32 }

type ByteCount = Int where 0 <= it <= 4

// The lowest few bytes.
pub inline fn byte_mask(count: ByteCount) -> u32 { u32((u64(1) << (8 * count)) - 1) }

// The same pattern, starting some bytes later.
pub inline fn advanced(pattern: u32, bytes: Size, step: Step) -> u32 {
  twice = u64(pattern) | (u64(pattern) << (8 * step))
  u32.wrap(twice >> (8 * (bytes % step))) & byte_mask(step)
}

// Whole lines of a picture, which are the stream from `start` up to `end`.
pub data Lines { stretches: List<Stretch>, start: Size, end: Size }

// Every stretch but the last is at least a step long.
pub type Expander {
  pub readonly size: Size = 0,
  step: Step,
  line_size: Size,
  stretches: List<Stretch> = [Stretch { start: 0, pattern: 0 }],
  delivered: Size = 0,
  spare_stretches: Int,
}

// It gives up after `max_stretches`, since a picture that isn't flat is quicker to read as bytes.
pub fn Expander.new(step: Step, line_size: Size, max_stretches: Size) -> Expander {
  Expander { step, line_size, spare_stretches: max_stretches }
}

// Returns the lines that these tokens finish.
pub fn Expander.add(edit self, tokens: [Token]) -> Lines {
  before = @stretches.size
  limit = before + @spare_stretches
  @size = expand(tokens, edit @stretches, @size, limit, @step)
  @spare_stretches -= @stretches.size - before
  if @spare_stretches < 0 { fail Unreadable {} }

  (start, end) = (@delivered, @size - @size % @line_size)
  lines = Lines { stretches: @stretches[covering(@stretches, start)..], start, end }
  @delivered = end
  @stretches.remove_range(0, covering(@stretches, max(min(end, @size - max_distance), 0)))
  lines
}

// Which stretch has this place in it. A copy is usually from close by, so the search starts there.
inline fn covering(stretches: [Stretch], place: Size) -> Size {
  var n = stretches.size - 1
  for _ in 0..8 {
    if stretches[n].start <= place { return n }
    n -= 1
  }

  var span = 8
  while stretches[max(n - span, 0)].start > place { span *= 2 }
  first = max(n - span, 0)
  first + stretches[first..=n].partition_point(stretch => stretch.start <= place) - 1
}

// Each step gets its own copy of the loop, where dividing by it is cheap.
simd fn expand(
  tokens: [Token],
  edit stretches: List<Stretch>,
  size: Size,
  limit: Int,
  step: Step,
) -> Size {
  match step {
    1 => expand_by(tokens, edit stretches, size, limit, 1)
    2 => expand_by(tokens, edit stretches, size, limit, 2)
    3 => expand_by(tokens, edit stretches, size, limit, 3)
    4 => expand_by(tokens, edit stretches, size, limit, 4)
  }
}

// Returns the stream's new size.
inline fn expand_by(
  tokens: [Token],
  edit stretches: List<Stretch>,
  old_size: Size,
  limit: Int,
  step: Step,
) -> Size {
  var size = old_size
  for token in tokens {
    if token.distance == 0 {
      append(edit stretches, size, token.count, 1, step)
      size += 1
      continue
    }

    if token.distance > size or stretches.size > limit { fail Unreadable {} }
    end = size + token.count
    var source = covering(stretches, size - token.distance)
    while size < end {
      from = size - token.distance
      while source + 1 < stretches.size and stretches[source + 1].start <= from { source += 1 }
      stretch = stretches[source]
      var pattern = advanced(stretch.pattern, from - stretch.start, step), count = end - size
      if token.distance == 1 {
        pattern = ((pattern & 255) * 0x0101_0101) & byte_mask(step)
      } else if source + 1 < stretches.size {
        count = min(count, stretches[source + 1].start - from)
      } else if size - stretch.start < step or pattern != advanced(pattern, token.distance, step) {
        // The copy runs into its own bytes, and they don't simply carry on the last stretch.
        count = min(count, token.distance)
      }

      append(edit stretches, size, pattern, count, step)
      size += count
    }
  }

  size
}

// Adds `count` bytes of a pattern to a stream that has `size` so far.
inline fn append(edit stretches: List<Stretch>, size: Size, pattern: u32, count: Size, step: Step) {
  edit last = stretches[stretches.size - 1]
  length = size - last.start
  if length >= step {
    expected = advanced(last.pattern, length, step)
    if ((expected ^ pattern) & byte_mask(min(count, step))) != 0 {
      stretches.push(Stretch { start: size, pattern })
    }

    return
  }

  // The last stretch hasn't repeated yet, so it can take any bytes until it does.
  taken = step - length
  last.pattern = (last.pattern & byte_mask(length)) | ((pattern & byte_mask(taken)) << (8 * length))
  if count > taken {
    rest = advanced(pattern, taken, step)
    if ((last.pattern ^ rest) & byte_mask(min(count - taken, step))) != 0 {
      stretches.push(Stretch { start: size + taken, pattern: rest })
    }
  }
}
