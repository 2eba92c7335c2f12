// Adler-32, the checksum at the end of a zlib stream, in a form that can be added up in pieces.

const modulus = 65_521

type Residue = Int where 0 <= it < modulus

// For some bytes: their count, their total, and the total of each times its place from the end,
// where the last one's is 1.
pub data Adler { size: Residue = 0, total: Residue = 0, weighted: Residue = 0 }

pub fn Adler.new(size: Size, total: Int, weighted: Int) -> Adler {
  require total >= 0, weighted >= 0

  Adler { size: size % modulus, total: total % modulus, weighted: weighted % modulus }
}

pub fn Adler.append(edit self, later: Adler) {
  weighted = @weighted + @total * later.size + later.weighted
  self = Adler(@size + later.size, @total + later.total, weighted)
}

pub fn Adler.checksum(self) -> u32 {
  u32(((@weighted + @size) % modulus) * 65_536 + (@total + 1) % modulus)
}

const lanes = 32

// The limit keeps the sums in 32 bits.
pub simd fn Adler.of(bytes: [u8]) -> Adler {
  require bytes.size <= 65_536

  // `running` ends up with each byte times the number of blocks from its own to the last.
  var totals = [u32(0); lanes], running = [u32(0); lanes]
  blocks = bytes.size / lanes
  for block in 0..blocks {
    // This shows that the sums fit, so the loop needs no checks for overflow.
    invariant every k in 0..lanes { totals[k] <= 255 * block and running[k] <= 600_000 * block }

    for k in 0..lanes {
      totals[k] += bytes[block * lanes + k]
      running[k] += totals[k]
    }
  }

  var total = 0, weighted = 0
  for k in 0..lanes {
    total += totals[k]
    weighted += lanes * Int(running[k]) - k * Int(totals[k])
  }

  for byte in bytes[blocks * lanes..] {
    total += byte
    weighted += total
  }

  Adler(bytes.size, total, weighted)
}
