part of stretches

proof fn turned_bytes(turned: u32, pattern: u32, shift: Int, step: Step) {
  require 0 <= shift < step, pattern <= byte_mask(step)
  require turned
    == (u32.wrap((u64(pattern) | (u64(pattern) << (8 * step))) >> (8 * shift)) & byte_mask(step))
  claim every k in 0..step { byte_of(turned, k) == byte_of(pattern, (shift + k) % step) } by {
    cases step, shift
  }
}

pub proof fn advanced_repeats(turned: u32, pattern: u32, bytes: Int, step: Step, n: Int) {
  require is_advanced(turned, pattern, bytes, step)
  claim repeated(turned, n, step) == repeated(pattern, bytes + n, step)

  unfold repeated(turned, n, step)
  unfold repeated(pattern, bytes + n, step)
  prove (bytes + n.floor_mod(step)).floor_mod(step) == (bytes + n).floor_mod(step) by { cases step }
}

proof fn first_byte(byte: u32, step: Step) {
  require byte <= 255
  claim repeated(byte, 0, step) == byte, byte <= byte_mask(step)

  unfold repeated(byte, 0, step)
}

pub proof fn later_stretches(stretches: [Stretch], first: Int, step: Step, bytes: [u8], size: Int) {
  require hold(stretches, step, bytes, size), 0 <= first < stretches.size
  claim hold(stretches[first..], step, bytes, size)

  prove every n in 0..stretches.size - first {
    end_of(stretches[first..], n, size) == end_of(stretches, first + n, size)
  }
}

proof fn one_more_token(stretches: [Stretch], step: Step, stream: [u8], tokens: [Token], n: Int) {
  spec before = expanded(stream, tokens[..n])

  require 0 <= n < tokens.size, hold(stretches, step, before, before.size)

  claim expanded(stream, tokens[..n + 1]) == with_token(before, tokens[n])
  claim hold(stretches, step, expanded(stream, tokens[..n + 1]), before.size)

  unfold expanded(stream, tokens[..n + 1])
  prove tokens[..n + 1][..n] == tokens[..n]
}

// A stretch can be made to start later.
proof fn rest_of_stretch(
  stretch: Stretch,
  turned: u32,
  from: Size,
  step: Step,
  bytes: [u8],
  end: Int,
) {
  require has_bytes(stretch, step, bytes, end), stretch.start <= from
  require is_advanced(turned, stretch.pattern, from - stretch.start, step)
  claim has_bytes(Stretch { start: from, pattern: turned }, step, bytes, end)

  prove every at in from..end { bytes[at] == repeated(turned, at - from, step) } by {
    advanced_repeats(turned, stretch.pattern, from - stretch.start, step, at - from)
  }
}

proof fn same_bytes(pattern: u32, step: Step, bytes: [u8], from: Size, size: Size, count: Int) {
  require has_bytes(Stretch { start: from, pattern }, step, bytes, from + count)
  require huffman.is_copy(bytes, size, size + count, size - from)
  claim has_bytes(Stretch { start: size, pattern }, step, bytes, size + count)

  prove every at in size..size + count { bytes[at] == repeated(pattern, at - size, step) } by {
    prove bytes[at] == bytes[at - size + from]
  }
}

// A copy that runs into its own bytes repeats them.
proof fn carried_on(pattern: u32, step: Step, bytes: [u8], from: Size, size: Size, end: Int) {
  require has_bytes(Stretch { start: from, pattern }, step, bytes, size), size <= end
  require huffman.is_copy(bytes, size, end, size - from),
    is_advanced(pattern, pattern, size - from, step)
  decreases end - size
  claim has_bytes(Stretch { start: size, pattern }, step, bytes, end)

  if size < end {
    (last, distance) = (end - 1, size - from)
    carried_on(pattern, step, bytes, from, size, last)
    advanced_repeats(pattern, pattern, distance, step, last - distance - size)
    prove bytes[last] == bytes[last - distance]
    prove bytes[last] == repeated(pattern, last - size, step)
  }
}

proof fn one_byte_repeated(
  first: u32,
  pattern: u32,
  step: Step,
  bytes: [u8],
  size: Size,
  end: Int,
) {
  require 1 <= size <= end,
    has_bytes(Stretch { start: size - 1, pattern: first }, step, bytes, size)
  require pattern == (((first & 255) * 0x0101_0101) & byte_mask(step)),
    huffman.is_copy(bytes, size, end, 1)
  claim has_bytes(Stretch { start: size, pattern }, step, bytes, end)

  prove every k in 0..step { byte_of(pattern, k) == byte_of(first, 0) } by { cases step }

  unfold repeated(first, 0, step)
  unfold repeated(pattern, 0, step)
  prove bytes[size - 1] == repeated(first, 0, step)
  carried_on(pattern, step, bytes, size - 1, size, end)
}

// A stretch goes on over the next, if that's what it would have had there.
proof fn goes_on(
  stretch: Stretch,
  expected: u32,
  next: Stretch,
  step: Step,
  bytes: [u8],
  end: Int,
) {
  spec count = end - next.start

  require stretch.start <= next.start <= end
  require has_bytes(stretch, step, bytes, next.start), has_bytes(next, step, bytes, end)
  require is_advanced(expected, stretch.pattern, next.start - stretch.start, step)
  require ((expected ^ next.pattern) & byte_mask(min(count, step))) == 0

  claim has_bytes(stretch, step, bytes, end)

  same_low_bytes(expected, next.pattern, min(count, step))
  prove every at in next.start..end {
    bytes[at] == repeated(stretch.pattern, at - stretch.start, step)
  } by {
    n = at - next.start
    advanced_repeats(expected, stretch.pattern, next.start - stretch.start, step, n)
    unfold repeated(expected, n, step)
    unfold repeated(next.pattern, n, step)
    prove 0 <= n.floor_mod(step) < min(count, step) by { cases step }
  }
}

proof fn same_low_bytes(first: u32, second: u32, count: ByteCount) {
  require ((first ^ second) & byte_mask(count)) == 0
  claim every k in 0..count { byte_of(first, k) == byte_of(second, k) } by { cases count }
}

// A stretch that hasn't repeated yet takes the next one's first bytes.
proof fn filled_up(
  short: Stretch,
  filled: Stretch,
  next: Stretch,
  step: Step,
  bytes: [u8],
  end: Int,
) {
  spec length = next.start - short.start

  require 0 <= length < step, filled.start == short.start, next.start <= end <= short.start + step
  require has_bytes(short, step, bytes, next.start), has_bytes(next, step, bytes, end)
  require filled.pattern
    == ((short.pattern & byte_mask(length))
      | ((next.pattern & byte_mask(step - length)) << (8 * length)))

  claim filled.pattern <= byte_mask(step), has_bytes(filled, step, bytes, end)
  claim is_advanced(filled.pattern, filled.pattern, step, step)

  joined_bytes(filled.pattern, short.pattern, next.pattern, length, step)
  prove every at in filled.start..end {
    bytes[at] == repeated(filled.pattern, at - filled.start, step)
  } by {
    unfold repeated(filled.pattern, at - filled.start, step)
    unfold repeated(short.pattern, at - short.start, step)
    unfold repeated(next.pattern, at - next.start, step)
    cases step
  }
}

proof fn joined_bytes(joined: u32, first: u32, second: u32, length: Int, step: Step) {
  require 0 <= length < step
  require joined
    == ((first & byte_mask(length)) | ((second & byte_mask(step - length)) << (8 * length)))
  claim joined <= byte_mask(step) by { cases step, length }
  claim every k in 0..step {
    byte_of(joined, k) == if k < length { byte_of(first, k) } else { byte_of(second, k - length) }
  } by {
    cases step, length
  }
}
