part of lost

// Whether each of a picture's pixels is empty, or the same as in the whole.
spec fn is_part(part: Picture, whole: Picture) -> Bool {
  part.width == whole.width and part.height == whole.height and every y in 0..part.height {
    every x in 0..part.width { part.at(x, y) == 0 or part.at(x, y) == whole.at(x, y) }
  }
}

// Whether a pixel's region has a pixel in `part`.
spec fn reaches(picture: Picture, part: Picture, x: Int, y: Int) -> Bool {
  any other_y in 0..picture.height {
    any other_x in 0..picture.width {
      part.at(other_x, other_y) != 0 and are_joined(picture, Pixel { x, y }, other_x, other_y)
    }
  }
}

proof fn without_one(set: FeatureSet, others: FeatureSet) {
  require features.is_single(set)
  claim (set & ~others) == if has_bit(others, features.first(set)) { 0 } else { set }
  claim if features.is_single(others) {
    (set & ~others) == if others == set { 0 } else { set }
  }
}

spec fn is_kept(drawn: Picture, left: Picture, kept: Picture) -> Bool {
  every y in 0..drawn.height {
    every x in 0..drawn.width {
      kept.at(x, y) == if left.at(x, y) == drawn.at(x, y) { drawn.at(x, y) } else { 0 }
    }
  }
}

proof fn what_is_kept(drawn: Picture, left: Picture, taken: Picture, kept: Picture) {
  require drawn.is_full(), left.is_full(), left.width == drawn.width, left.height == drawn.height
  require every y in 0..drawn.height {
    every x in 0..drawn.width {
      taken.at(x, y) == (drawn.at(x, y) & ~left.at(x, y))
        and kept.at(x, y) == (drawn.at(x, y) & ~taken.at(x, y))
    }
  }

  claim is_kept(drawn, left, kept)

  prove every y in 0..drawn.height {
    every x in 0..drawn.width {
      kept.at(x, y) == if left.at(x, y) == drawn.at(x, y) { drawn.at(x, y) } else { 0 }
    }
  } by {
    without_one(drawn.at(x, y), taken.at(x, y))
  }
}

proof fn lost_pixel(drawn: Picture, left: Picture, kept: Picture, reach: Int, x: Int, y: Int) {
  spec own = drawn.at(x, y)
  spec far = (own & ~left.at(x, y)) & ~left.near(x, y, 3 * reach)

  require drawn.is_full(), left.is_full(), left.width == drawn.width, left.height == drawn.height
  require is_kept(drawn, left, kept), drawn.has_pixel(x, y)

  claim lost_parts(drawn, left, reach).at(x, y)
    == (far | if reaches(drawn, kept, x, y) { 0 } else { own })

  feature = features.first(own)
  prove own == features.only(feature)
  without_one(own, left.at(x, y))
  without_one(own, left.near(x, y, 3 * reach))
  prove every near_y in y - 3 * reach..y + 3 * reach + 1 {
    every near_x in x - 3 * reach..x + 3 * reach + 1 {
      has_bit(left.at(near_x, near_y), feature) == (left.at(near_x, near_y) == own)
    }
  }

  prove far == if left.at(x, y) != own and is_far(left, own, 3 * reach, x, y) { own } else { 0 }
  prove reaches(drawn, kept, x, y) == not is_swallowed(drawn, left, x, y)
  prove are_joined(drawn, Pixel { x, y }, x, y)
  prove if left.at(x, y) == own { reaches(drawn, kept, x, y) }
}

// ### Labels

// Whether every pixel has a label, which is the same just for those of one region.
spec fn are_labels(labels: Labels, picture: Picture) -> Bool {
  0 <= picture.width <= max_side
    and 0 <= picture.height <= max_side
    and picture.is_full()
    and labels.are_of(
      picture,
      Area { left: 0, top: 0, right: picture.width, bottom: picture.height },
      :side,
    )
}

proof fn same_label(labels: Labels, picture: Picture, one: Pixel, other: Pixel) {
  require are_labels(labels, picture),
    picture.has_pixel(one.x, one.y),
    picture.has_pixel(other.x, other.y)
  claim labels.label(one.x, one.y) >= 0
  claim (labels.label(one.x, one.y) == labels.label(other.x, other.y))
    == are_joined(picture, one, other.x, other.y)

  joins.joined_in_region(picture, one, other)
}

proof fn one_label(labels: Labels, picture: Picture, y: Int, start: Int, end: Int) {
  require are_labels(labels, picture), 0 <= y < picture.height, 0 <= start < end <= picture.width
  require every x in start..end { picture.at(x, y) == picture.at(start, y) }

  claim every x in start..end { labels.label(x, y) == labels.label(end - 1, y) }

  regions.joined_along(picture, Pixel { x: start, y }, end)
  prove every x in start..end { labels.label(x, y) == labels.label(start, y) } by {
    same_label(labels, picture, Pixel { x: start, y }, Pixel { x, y })
  }
}

// Whether `has_part` is true of some of a part's labels, with all before `end_x` and `end_y`.
spec fn are_seen(has_part: [Bool], part: Picture, labels: Labels, end_x: Int, end_y: Int) -> Bool {
  (every y in 0..part.height {
    every x in 0..part.width {
      if part.at(x, y) != 0 and (y < end_y or (y == end_y and x < end_x)) {
        has_part.get(labels.label(x, y)) == true
      }
    }
  })
    and every label in 0..has_part.size {
      if has_part[label] { is_in(label, part, labels) }
    }
}

spec fn is_in(label: Int, part: Picture, labels: Labels) -> Bool {
  any y in 0..part.height {
    any x in 0..part.width { part.at(x, y) != 0 and labels.label(x, y) == label }
  }
}

proof fn one_more_seen(
  before: [Bool],
  after: [Bool],
  part: Picture,
  whole: Picture,
  labels: Labels,
  row: [Run],
  n: Int,
  y: Int,
) {
  require are_labels(labels, whole),
    is_part(part, whole),
    0 <= y < part.height,
    part.has_row(y, row),
    0 <= n < row.size
  require are_seen(before, part, labels, start_of(row, n), y), after.size == before.size
  require row[n].set == 0 or 0 <= labels.label(row[n].end - 1, y) < after.size
  require every label in 0..after.size {
    after[label]
      == (before[label] or (row[n].set != 0 and label == labels.label(row[n].end - 1, y)))
  }

  claim are_seen(after, part, labels, row[n].end, y)

  if row[n].set != 0 { one_label(labels, whole, y, start_of(row, n), row[n].end) }
}

spec fn is_without(
  row: [Run],
  picture: Picture,
  y: Int,
  labels: Labels,
  has_part: [Bool],
  end: Int,
) -> Bool {
  is_row(row, end) and every x in 0..end {
    set_at(row, x) == if has_part.get(labels.label(x, y)) == true { 0 } else { picture.at(x, y) }
  }
}

proof fn reached(
  picture: Picture,
  part: Picture,
  labels: Labels,
  has_part: [Bool],
  x: Int,
  y: Int,
) {
  require are_labels(labels, picture), is_part(part, picture), picture.has_pixel(x, y)
  require are_seen(has_part, part, labels, 0, part.height)

  claim (has_part.get(labels.label(x, y)) == true) == reaches(picture, part, x, y)

  prove every other_y in 0..picture.height {
    every other_x in 0..picture.width {
      (labels.label(x, y) == labels.label(other_x, other_y))
        == are_joined(picture, Pixel { x, y }, other_x, other_y)
    }
  } by {
    same_label(labels, picture, Pixel { x, y }, Pixel { x: other_x, y: other_y })
  }
}
