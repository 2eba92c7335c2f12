part of openings

spec fn are_rows(rows: [List<Run>], picture: Picture, top: Int, bottom: Int) -> Bool {
  rows.size == bottom - top and every n, row in rows { picture.has_row(top + n, row) }
}

spec fn is_boxed(pairs: [Facing], x: Int, y: Int) -> Bool {
  any pair in pairs { pair.spans(x, y) }
}

spec fn is_painted(row: [Run], pairs: [Facing], line: Picture, set: FeatureSet, y: Int) -> Bool {
  is_row(row, line.width) and every x in 0..line.width {
    set_at(row, x) == if is_boxed(pairs, x, y) and line.at(x, y) == 0 { set } else { 0 }
  }
}

spec fn has_column(pair: Facing, x: Int) -> Bool {
  min(pair.x, pair.other_x) <= x <= max(pair.x, pair.other_x)
}

// Whether each column has the lowest end of the first few boxes, which have all begun by row `y`.
spec fn are_ends(ends: [u16], last_end: Int, pairs: [Facing], count: Int, y: Int) -> Bool {
  0 <= count <= pairs.size
    and (every n in 0..count { pairs[n].other_y <= y })
    and every x, end in ends {
      end <= last_end
        and (every n in 0..count {
          if has_column(pairs[n], x) { pairs[n].y < end }
        })
        and (end == 0 or any n in 0..count { has_column(pairs[n], x) and pairs[n].y + 1 == end })
    }
}

// A box that covers a row ends within a gap below it.
proof fn row_of_boxes(
  row: [Run],
  pairs: [Facing],
  line: Picture,
  feature: Feature,
  gap: Size,
  top: Int,
  end: Int,
  y: Int,
) {
  require 0 <= top <= y < line.height, end >= min(y + 1 + gap, line.height)
  require every pair: Facing {
    pairs.has(pair) == (unjoined.is_opening(pair, line, gap) and top <= pair.y < end)
  }

  require is_painted(row, pairs, line, features.only(feature), y)

  claim boxes(line, feature, gap).has_row(y, row)

  prove every x in 0..line.width {
    is_boxed(pairs, x, y)
      == any pair: Facing { unjoined.is_opening(pair, line, gap) and pair.spans(x, y) }
  } by {
    prove every pair: Facing {
      if unjoined.is_opening(pair, line, gap) and pair.spans(x, y) { pairs.has(pair) }
    } by {
      prove line.at(pair.x, pair.y) != 0
    }
  }
}
