// Adler-32, the checksum at the end of a zlib stream, in a form that can be added up in pieces.
part proofs/adler

const modulus = 65_521

type Residue = Int where 0 <= it < modulus

// For some bytes: their count, their total, and the total of each times its place from the end,
// where the last one's is 1.
pub data Adler { size: Residue = 0, total: Residue = 0, weighted: Residue = 0 }

// The total of each byte times its place from the end.
pub spec fn weighted_sum(bytes: [u8]) -> Int {
  opaque

  claim result >= 0

  if bytes.is_empty() { 0 } else { weighted_sum(bytes[..bytes.size - 1]) + bytes.sum() }
}

// The checksum as RFC 1950 defines it: one more than the bytes' total, and the total of what that
// was after each byte.
pub spec fn checksum_of(bytes: [u8]) -> Int {
  (bytes.size + weighted_sum(bytes)) % 65_521 * 65_536 + (1 + bytes.sum()) % 65_521
}

pub spec fn Adler.is_of(self, bytes: [u8]) -> Bool {
  @size == bytes.size % modulus
    and @total == bytes.sum() % modulus
    and @weighted == weighted_sum(bytes) % modulus
}

// Whether it's what appending one sum to another gives.
pub spec fn Adler.joins(self, first: Adler, later: Adler) -> Bool {
  @size == (first.size + later.size) % modulus
    and @total == (first.total + later.total) % modulus
    and @weighted == (first.weighted + first.total * later.size + later.weighted) % modulus
}

pub fn Adler.new(size: Size, total: Int, weighted: Int) -> Adler {
  require total >= 0, weighted >= 0

  Adler { size: size % modulus, total: total % modulus, weighted: weighted % modulus }
}

pub fn Adler.append(edit self, later: Adler) {
  claim @joins(old self, later)

  weighted = @weighted + @total * later.size + later.weighted
  self = Adler(@size + later.size, @total + later.total, weighted)
}

pub fn Adler.checksum(self) -> u32 {
  u32(((@weighted + @size) % modulus) * 65_536 + (@total + 1) % modulus)
}

const lanes = 32

// The limit keeps the sums in 32 bits.
pub simd fn Adler.of(bytes: [u8]) -> Adler {
  require bytes.size <= 65_536
  claim result.is_of(bytes)

  // `running` ends up with each byte times the number of blocks from its own to the last.
  var totals = [u32(0); lanes], running = [u32(0); lanes]
  blocks = bytes.size / lanes
  for block in 0..blocks {
    // This shows that the sums fit, so the loop needs no checks for overflow.
    invariant every k in 0..lanes { totals[k] <= 255 * block and running[k] <= 600_000 * block }
    invariant every k in 0..lanes {
      totals[k] == lane_total(bytes, k, block) and running[k] == lane_running(bytes, k, block)
    }

    for k in 0..lanes {
      totals[k] += bytes[block * lanes + k]
      running[k] += totals[k]
    }
  }

  var total = 0, weighted = 0
  for k in 0..lanes {
    invariant total == lanes_total(bytes, k, blocks), weighted == lanes_weighted(bytes, k, blocks)

    total += totals[k]
    weighted += lanes * Int(running[k]) - k * Int(totals[k])
  }

  proof all_lanes(bytes, blocks)
  for at in blocks * lanes..bytes.size {
    invariant total == bytes[..at].sum(), weighted == weighted_sum(bytes[..at])

    total += bytes[at]
    weighted += total
  }

  Adler(bytes.size, total, weighted)
}
