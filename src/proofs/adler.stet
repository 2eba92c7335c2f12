part of adler

pub proof fn one_more_byte(bytes: [u8], at: Int) {
  require 0 <= at < bytes.size
  claim bytes[..at + 1].sum() == bytes[..at].sum() + bytes[at]
  claim weighted_sum(bytes[..at + 1]) == weighted_sum(bytes[..at]) + bytes[..at + 1].sum()
}

proof fn weighted_in_two(first: [u8], later: [u8]) {
  decreases later.size
  claim weighted_sum(first + later)
    == weighted_sum(first) + first.sum() * later.size + weighted_sum(later)

  if not later.is_empty() { weighted_in_two(first, later[..later.size - 1]) }
}

// Sums can be added up in pieces.
pub proof fn joined(
  whole: Adler,
  first: Adler,
  later: Adler,
  first_bytes: [u8],
  later_bytes: [u8],
) {
  require first.is_of(first_bytes), later.is_of(later_bytes), whole.joins(first, later)
  claim whole.is_of(first_bytes + later_bytes)

  weighted_in_two(first_bytes, later_bytes)
}

pub proof fn checksum_is_right(sum: Adler, bytes: [u8]) {
  require sum.is_of(bytes)
  claim sum.checksum() == checksum_of(bytes)
}

spec fn byte_or_zero(bytes: [u8], at: Int) -> Int {
  if 0 <= at < bytes.size { bytes[at] } else { 0 }
}

// What a lane has after some blocks.
spec fn lane_total(bytes: [u8], k: Int, blocks: Int) -> Int {
  if blocks <= 0 {
    0
  } else {
    lane_total(bytes, k, blocks - 1) + byte_or_zero(bytes, (blocks - 1) * lanes + k)
  }
}

spec fn lane_running(bytes: [u8], k: Int, blocks: Int) -> Int {
  if blocks <= 0 {
    0
  } else {
    lane_running(bytes, k, blocks - 1) + lane_total(bytes, k, blocks)
  }
}

// What the first `count` lanes add up to.
spec fn lanes_total(bytes: [u8], count: Int, blocks: Int) -> Int {
  if count <= 0 {
    0
  } else {
    lanes_total(bytes, count - 1, blocks) + lane_total(bytes, count - 1, blocks)
  }
}

spec fn lanes_weighted(bytes: [u8], count: Int, blocks: Int) -> Int {
  if count <= 0 { return 0 }
  k = count - 1
  lanes_weighted(bytes, k, blocks)
    + lanes * lane_running(bytes, k, blocks)
    - k * lane_total(bytes, k, blocks)
}

proof fn no_blocks(bytes: [u8], count: Int) {
  claim lanes_total(bytes, count, 0) == 0, lanes_weighted(bytes, count, 0) == 0

  if count > 0 { no_blocks(bytes, count - 1) }
}

// What one more block adds to the first `count` lanes.
proof fn one_more_block(bytes: [u8], count: Int, blocks: Int) {
  spec start = blocks * lanes
  spec added = bytes[..start + count].sum() - bytes[..start].sum()

  require 0 <= count <= lanes, 0 <= blocks, start + lanes <= bytes.size
  decreases count

  claim lanes_total(bytes, count, blocks + 1) == lanes_total(bytes, count, blocks) + added
  claim lanes_weighted(bytes, count, blocks + 1)
    == lanes_weighted(bytes, count, blocks)
      + lanes * lanes_total(bytes, count, blocks)
      + weighted_sum(bytes[..start + count])
      - weighted_sum(bytes[..start])
      - count * bytes[..start].sum()
      + (lanes - count) * added

  if count > 0 { one_more_block(bytes, count - 1, blocks) }
}

proof fn all_lanes(bytes: [u8], blocks: Int) {
  require 0 <= blocks * lanes <= bytes.size
  decreases blocks
  claim lanes_total(bytes, lanes, blocks) == bytes[..blocks * lanes].sum()
  claim lanes_weighted(bytes, lanes, blocks) == weighted_sum(bytes[..blocks * lanes])

  if blocks == 0 {
    no_blocks(bytes, lanes)
  } else {
    all_lanes(bytes, blocks - 1)
    one_more_block(bytes, lanes, blocks - 1)
  }
}
