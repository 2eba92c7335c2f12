part of touching

// Whether two features are within a distance along a row, before column `end`.
spec fn meet(row: [Run], first: Int, second: Int, distance: Int, end: Int) -> Bool {
  any x in 0..end {
    any other_x in 0..end {
      has_bit(set_at(row, x), first)
        and has_bit(set_at(row, other_x), second)
        and (x - other_x).abs() <= distance
    }
  }
}

spec fn adds_meetings(
  found: Neighbors,
  before: Neighbors,
  row: [Run],
  distance: Int,
  end: Int,
) -> Bool {
  every a in 0..max_features {
    every b in 0..max_features {
      has_bit(found[a], b) == (has_bit(before[a], b) or meet(row, a, b, distance, end))
    }
  }
}

// Whether a feature's last pixel before column `end` is the one before `last_end`.
spec fn is_last_end(last_end: Int, row: [Run], feature: Int, end: Int) -> Bool {
  0 <= last_end <= end
    and (last_end == 0 or has_bit(set_at(row, last_end - 1), feature))
    and every x in last_end..end { not has_bit(set_at(row, x), feature) }
}

proof fn one_more_run(row: [Run], n: Int, a: Int, b: Int, distance: Int, a_end: Int, b_end: Int) {
  spec start = start_of(row, n)
  spec leftmost = max(start - distance, 0)

  require is_row(row, width_of(row)), 0 <= n < row.size, distance >= 0
  require is_last_end(a_end, row, a, row[n].end), is_last_end(b_end, row, b, row[n].end)

  claim meet(row, a, b, distance, row[n].end)
    == (meet(row, a, b, distance, start) or (a_end > leftmost and b_end > leftmost))

  if a_end > leftmost and b_end > leftmost {
    prove has_bit(set_at(row, min(a_end - 1, start)), a),
      has_bit(set_at(row, min(b_end - 1, start)), b)
  }
}

spec fn are_neighbors(
  found: Neighbors,
  picture: Picture,
  distance: Int,
  top: Int,
  bottom: Int,
) -> Bool {
  every a in 0..max_features {
    every b in 0..max_features {
      has_bit(found[a], b) == are_near_between(picture, a, b, distance, top, bottom)
    }
  }
}

proof fn one_more_row(
  before: Neighbors,
  found: Neighbors,
  picture: Picture,
  distance: Int,
  first: Int,
  y: Int,
  columns: [Run],
) {
  require distance >= 0,
    0 <= first <= y < picture.height,
    are_neighbors(before, picture, distance, first, y)
  require picture.has_columns(max(y - distance, first), y + 1, columns)
  require adds_meetings(found, before, columns, min(distance, picture.width), picture.width)
  claim are_neighbors(found, picture, distance, first, y + 1)

  top = max(y - distance, first)
  prove every a in 0..max_features {
    every b in 0..max_features {
      has_bit(found[a], b) == are_near_between(picture, a, b, distance, first, y + 1)
    }
  } by {
    meet_in_columns(picture, a, b, distance, top, y + 1, columns)
  }
}

proof fn meet_in_columns(
  picture: Picture,
  a: Int,
  b: Int,
  distance: Int,
  top: Int,
  bottom: Int,
  columns: [Run],
) {
  require 0 <= a < max_features, 0 <= b < max_features
  require bottom - top <= distance + 1, picture.has_columns(top, bottom, columns)
  claim meet(columns, a, b, min(distance, picture.width), picture.width)
    == are_near_between(picture, a, b, distance, top, bottom)

  unfold are_near_between(picture, a, b, distance, top, bottom)
  prove every x in 0..picture.width {
    has_bit(set_at(columns, x), a) == any y in top..bottom { has_bit(picture.at(x, y), a) }
  } by {
    pictures.features_of_columns(picture, x, top, bottom)
  }

  prove every x in 0..picture.width {
    has_bit(set_at(columns, x), b) == any y in top..bottom { has_bit(picture.at(x, y), b) }
  } by {
    pictures.features_of_columns(picture, x, top, bottom)
  }
}

proof fn near_in_some_band(
  picture: Picture,
  a: Int,
  b: Int,
  distance: Int,
  band_rows: Int,
  by_band: [Neighbors],
) {
  spec bottom = min(by_band.size * band_rows, picture.height)

  require 0 <= a < max_features, 0 <= b < max_features, distance >= 0, band_rows >= 1
  require picture.height >= 1, (by_band.size - 1) * band_rows < picture.height
  require every n, found in by_band {
    are_neighbors(
      found,
      picture,
      distance,
      max(n * band_rows - distance, 0),
      min((n + 1) * band_rows, picture.height),
    )
  }

  decreases by_band.size

  claim are_near_between(picture, a, b, distance, 0, bottom)
    == any found in by_band { has_bit(found[a], b) }

  if by_band.size > 0 {
    last = by_band.size - 1
    near_in_some_band(picture, a, b, distance, band_rows, by_band[..last])
  }
}

// Whether a list has just the pairs that touch, of those before `(first, second)`.
spec fn are_pairs_before(found: [Pair], by_band: [Neighbors], first: Int, second: Int) -> Bool {
  (every pair in found {
    pair.first < pair.second
      and any neighbors in by_band { has_bit(neighbors[pair.first], pair.second) }
  })
    and every a in 0..max_features {
      every b in a + 1..max_features {
        if (a < first or (a == first and b < second))
            and any neighbors in by_band { has_bit(neighbors[a], b) } {
          found.has(Pair { first: a, second: b })
        }
      }
    }
}
