part of stretches

proof fn turned_bytes(turned: u32, pattern: u32, shift: Int, step: Step) {
  require 0 <= shift < step, pattern <= byte_mask(step)
  require turned
    == (u32.wrap((u64(pattern) | (u64(pattern) << (8 * step))) >> (8 * shift)) & byte_mask(step))
  claim every k in 0..step { byte_of(turned, k) == byte_of(pattern, (shift + k) % step) }
}

pub proof fn advanced_repeats(turned: u32, pattern: u32, bytes: Int, step: Step, n: Int) {
  require is_advanced(turned, pattern, bytes, step)
  claim repeated(turned, n, step) == repeated(pattern, bytes + n, step)
}

pub proof fn later_stretches(stretches: [Stretch], first: Int, step: Step, bytes: [u8], size: Int) {
  require hold(stretches, step, bytes, size), 0 <= first < stretches.size
  claim hold(stretches[first..], step, bytes, size)
}

// A stretch can be made to start later.
proof fn rest_of_stretch(
  stretch: Stretch,
  turned: u32,
  from: Size,
  step: Step,
  bytes: [u8],
  end: Int,
) {
  require has_bytes(stretch, step, bytes, end), stretch.start <= from
  require is_advanced(turned, stretch.pattern, from - stretch.start, step)
  claim has_bytes(Stretch { start: from, pattern: turned }, step, bytes, end)
}

proof fn same_bytes(pattern: u32, step: Step, bytes: [u8], from: Size, size: Size, count: Int) {
  require has_bytes(Stretch { start: from, pattern }, step, bytes, from + count)
  require huffman.is_copy(bytes, size, size + count, size - from)
  claim has_bytes(Stretch { start: size, pattern }, step, bytes, size + count)
}

// A copy that runs into its own bytes repeats them.
proof fn carried_on(pattern: u32, step: Step, bytes: [u8], from: Size, size: Size, end: Int) {
  require has_bytes(Stretch { start: from, pattern }, step, bytes, size), size <= end
  require huffman.is_copy(bytes, size, end, size - from),
    is_advanced(pattern, pattern, size - from, step)
  decreases end - size
  claim has_bytes(Stretch { start: size, pattern }, step, bytes, end)

  if size < end {
    (last, distance) = (end - 1, size - from)
    carried_on(pattern, step, bytes, from, size, last)
    advanced_repeats(pattern, pattern, distance, step, last - distance - size)
  }
}

proof fn one_byte_repeated(
  first: u32,
  pattern: u32,
  step: Step,
  bytes: [u8],
  size: Size,
  end: Int,
) {
  require 1 <= size <= end,
    has_bytes(Stretch { start: size - 1, pattern: first }, step, bytes, size)
  require pattern == (((first & 255) * 0x0101_0101) & byte_mask(step)),
    huffman.is_copy(bytes, size, end, 1)
  claim has_bytes(Stretch { start: size, pattern }, step, bytes, end)

  prove every k in 0..step { byte_of(pattern, k) == byte_of(first, 0) }
}

// A stretch goes on over the next, if that's what it would have had there.
proof fn goes_on(
  stretch: Stretch,
  expected: u32,
  next: Stretch,
  step: Step,
  bytes: [u8],
  end: Int,
) {
  spec count = end - next.start

  require stretch.start <= next.start <= end
  require has_bytes(stretch, step, bytes, next.start), has_bytes(next, step, bytes, end)
  require is_advanced(expected, stretch.pattern, next.start - stretch.start, step)
  require ((expected ^ next.pattern) & byte_mask(min(count, step))) == 0

  claim has_bytes(stretch, step, bytes, end)

  same_low_bytes(expected, next.pattern, min(count, step))
  prove every at in next.start..end {
    bytes[at] == repeated(stretch.pattern, at - stretch.start, step)
  }
}

proof fn same_low_bytes(first: u32, second: u32, count: ByteCount) {
  require ((first ^ second) & byte_mask(count)) == 0
  claim every k in 0..count { byte_of(first, k) == byte_of(second, k) }
}

// A stretch that hasn't repeated yet takes the next one's first bytes.
proof fn filled_up(
  short: Stretch,
  filled: Stretch,
  next: Stretch,
  step: Step,
  bytes: [u8],
  end: Int,
) {
  spec length = next.start - short.start

  require 0 <= length < step, filled.start == short.start, next.start <= end <= short.start + step
  require has_bytes(short, step, bytes, next.start), has_bytes(next, step, bytes, end)
  require filled.pattern
    == ((short.pattern & byte_mask(length))
      | ((next.pattern & byte_mask(step - length)) << (8 * length)))

  claim filled.pattern <= byte_mask(step), has_bytes(filled, step, bytes, end)
  claim is_advanced(filled.pattern, filled.pattern, step, step)

  joined_bytes(filled.pattern, short.pattern, next.pattern, length, step)
}

proof fn joined_bytes(joined: u32, first: u32, second: u32, length: Int, step: Step) {
  require 0 <= length < step
  require joined
    == ((first & byte_mask(length)) | ((second & byte_mask(step - length)) << (8 * length)))
  claim joined <= byte_mask(step)
  claim every k in 0..step {
    byte_of(joined, k) == if k < length { byte_of(first, k) } else { byte_of(second, k - length) }
  }
}
