import random { Rng }

fn written_out(lines: Lines, step: Step) -> List<u8> {
  var bytes = List<u8>(), n = 0
  for place in lines.start..lines.end {
    while lines.stretches.get(n + 1) is some(next) and next.start <= place { n += 1 }
    bytes.push(lines.stretches[n].pattern.le_bytes()[(place - lines.stretches[n].start) % step])
  }

  bytes
}

// Returns a token, and adds its bytes in the plain way.
fn any_token(edit rng: Rng, edit bytes: List<u8>, longest: Int) -> Token {
  if bytes.is_empty() or rng.below(2) == 0 {
    bytes.push([u8(0), 0, 1, 255][rng.below(4)])
    return Token { count: bytes[bytes.size - 1], distance: 0 }
  }

  distance = 1 + rng.below(min(bytes.size, 1 << rng.below(16)))
  count = 3 + rng.below(1 + (longest >> rng.below(8)))
  for _ in 0..count { bytes.push(bytes[bytes.size - distance]) }
  Token { count: u16(count), distance: u16(distance) }
}

fn check_tokens(seed: u32, step: Step, batches: Int, longest: Int) {
  var rng = random.new(seed), bytes = List<u8>(), delivered = List<u8>()
  line_size = 1 + rng.below(50)
  var expander = Expander(step, line_size, 1 << 30)
  for _ in 0..batches {
    tokens = List.filled_by(rng.below(20), _ => any_token(edit rng, edit bytes, longest))
    delivered.append(written_out(expander.add(tokens), step))
    expect expander.size == bytes.size and delivered.size == bytes.size / line_size * line_size
  }

  expect bytes.starts_with(delivered)
}

test "the stretches have the bytes that plain copying gives" (seed: u32, step: Step) {
  check_tokens(seed, step, 8, 100)
}

test "a stream that's far longer than a copy can reach is right too" {
  check_tokens(1, each(1, 2, 3, 4), 150, 2000)
}

const color = [1, 2, 3].map(byte => Token { count: u16(byte), distance: 0 })

test "a flat color is one stretch, however far back it's copied from" {
  var expander = Expander(3, 1, 1)
  copies = [3, 6, 258].map(distance => Token { count: 60_000, distance: u16(distance) })
  expect expander.add(color + copies).stretches == [Stretch { start: 0, pattern: 0x030201 }]
}

test "it refuses a copy from before the start, and gives up on a busy stream" {
  var expander = Expander(1, 1, 100)
  (distance, count) = each((4, 3), (3, 200))
  expect expander.add(
    color + List.filled(2, Token { count: u16(count), distance: u16(distance) })
  ) fails Unreadable {}
}
