part of shades

// Whether a lane has the nearest of the first `count` swatches, and its distance.
spec fn is_best_so_far(
  least: i32,
  set: u32,
  color: Rgb,
  swatches: [Swatch],
  allowed: FeatureSet,
  limit: Int,
  count: Int,
) -> Bool {
  require 0 <= count <= swatches.size

  best = color_rules.nearest_place(color, swatches, allowed, limit, count)
    else return least == limit + 1 and set == 0
  least == apart(color, swatches[best].color) and set == features.only(swatches[best].feature)
}

// Whether a lane's bits say which channels the first `count` swatches have bounded.
spec fn has_bounds(
  bounds: u16,
  color: Rgb,
  swatches: [Swatch],
  near: FeatureSet,
  count: Int,
) -> Bool {
  require 0 <= count <= swatches.size

  bounds < 64 and every bit in 0..6 {
    has_bit(bounds, bit) == any n in 0..count {
      has_bit(near, swatches[n].feature) and is_bound(swatches[n].color, color, bit)
    }
  }
}

spec fn is_bound(swatch: Rgb, color: Rgb, bit: Int) -> Bool {
  excess = level(swatch, bit / 2) - level(color, bit / 2)
  if bit % 2 == 0 { excess <= 12 } else { excess >= -12 }
}

proof fn one_more_bound(
  bounds: u16,
  found: u16,
  color: Rgb,
  swatches: [Swatch],
  near: FeatureSet,
  n: Int,
) {
  require 0 <= n < swatches.size, has_bounds(bounds, color, swatches, near, n), found < 64
  require every bit in 0..6 {
    has_bit(found, bit)
      == (has_bit(near, swatches[n].feature) and is_bound(swatches[n].color, color, bit))
  }

  claim has_bounds(bounds | found, color, swatches, near, n + 1)
}

proof fn all_bounds(bounds: u16, color: Rgb, swatches: [Swatch], near: FeatureSet) {
  require has_bounds(bounds, color, swatches, near, swatches.size)
  claim (bounds == 0b11_11_11) == color_rules.is_in_range(color, swatches, near)

  prove (bounds == 63)
    == (has_bit(bounds, 0)
      and has_bit(bounds, 1)
      and has_bit(bounds, 2)
      and has_bit(bounds, 3)
      and has_bit(bounds, 4)
      and has_bit(bounds, 5)) by bits
}

spec fn dot_product(color: Rgb, start: Rgb, end: Rgb) -> Int {
  (level(color, 0) - level(start, 0)) * (level(end, 0) - level(start, 0))
    + (level(color, 1) - level(start, 1)) * (level(end, 1) - level(start, 1))
    + (level(color, 2) - level(start, 2)) * (level(end, 2) - level(start, 2))
}

// The nearest point is one of the stretch's ends, or the foot of a perpendicular.
proof fn nearest_point(color: Rgb, start: Rgb, end: Rgb, limit: Int) {
  spec along = dot_product(color, start, end)
  spec length = apart(start, end)
  claim color_rules.is_near_stretch(color, start, end, limit)
    == if along <= 0 {
      apart(color, start) <= limit
    } else if along >= length {
      apart(color, end) <= limit
    } else {
      apart(color, start) * length - along * along <= limit * length
    }

  prove if length == 0 { along == 0 } by {
    prove level(start, 0) == level(end, 0),
      level(start, 1) == level(end, 1),
      level(start, 2) == level(end, 2)
  }

  part = min(max(2 * along, 0), 2 * length)
  off_stretch(color, start, end, part, 2 * length)
  if length > 0 { three_cases(apart(color, start), along, length, part, limit) }
}

proof fn off_stretch(color: Rgb, start: Rgb, end: Rgb, part: Int, whole: Int) {
  claim color_rules.off_mix(color, start, end, part, whole, 0)
      + color_rules.off_mix(color, start, end, part, whole, 1)
      + color_rules.off_mix(color, start, end, part, whole, 2)
    == apart(color, start) * whole * whole
      - 2 * dot_product(color, start, end) * whole * part
      + apart(start, end) * part * part
}

proof fn three_cases(from_start: Int, along: Int, length: Int, part: Int, limit: Int) {
  spec whole = 2 * length
  spec off = from_start * whole * whole - 2 * along * whole * part + length * part * part

  require length > 0, part == min(max(2 * along, 0), whole)

  claim (off <= limit * whole * whole)
    == if along <= 0 {
      from_start <= limit
    } else if along >= length {
      from_start - 2 * along + length <= limit
    } else {
      from_start * length - along * along <= limit * length
    }
}
