part of sieve

spec fn is_band_of(rows: Rows<Run>, picture: Picture, number: Int) -> Bool {
  rows.starts.size - 1 == min(picture.height - number * band_rows, band_rows)
    and has_lines(rows, picture, number)
}

spec fn has_lines(rows: Rows<Run>, picture: Picture, number: Int) -> Bool {
  every n in 0..rows.starts.size - 1 { picture.has_row(number * band_rows + n, rows.line(n)) }
}

spec fn are_bands_of(bands: [Rows<Run>], picture: Picture, first: Int, end: Int) -> Bool {
  bands.size == end - first and every n, rows in bands { is_band_of(rows, picture, first + n) }
}

// Whether the rows before `y` are in the finished bands, or the one that's being filled.
spec fn is_done(bands: [Rows<Run>], band: Rows<Run>, picture: Picture, first: Int, y: Int) -> Bool {
  number = first + bands.size
  are_bands_of(bands, picture, first, number)
    and band.is_closed()
    and has_lines(band, picture, number)
    and band.starts.size - 1 < band_rows
    and if y == picture.height {
      number == y.ceil_div(band_rows)
    } else {
      y == number * band_rows + band.starts.size - 1
    }
}

// Each pixel has the features that have a square within reach along its row, or can't be caught.
spec fn widened_picture(picture: Picture, sieve: Sieve) -> Picture {
  Picture(picture.width, picture.height, (x, y) => {
    features.set_of(
      feature => not has_bit(sieve.set, feature)
        or sieve.finds_square(picture, features.only(feature), x, y)
    )
  })
}

// Each pixel has the features that are within a radius along its row.
spec fn spread_across(picture: Picture, radius: Int) -> Picture {
  Picture(picture.width, picture.height, (x, y) => {
    features.set_of(feature => any near_x in x - radius..x + radius + 1 {
      has_bit(picture.at(near_x, y), feature)
    })
  })
}

spec fn is_spread_row(row: [Run], picture: Picture, radius: Int, y: Int) -> Bool {
  is_row(row, picture.width)
    and every x in 0..picture.width { set_at(row, x) == picture.near(x, y, radius) }
}

proof fn row_spread_across(
  picture: Picture,
  radius: Size,
  y: Int,
  row: [Run],
  spans: [Span],
  widened: [Run],
) {
  spec wide = spread_across(picture, radius)

  require picture.has_no_mixes(), 0 <= y < picture.height, picture.has_row(y, row)
  require are_widened(spans, row, 0, Margins { before: radius, after: radius }, picture.width)
  require is_overlaid(widened, spans, 0), width_of(widened) == picture.width

  claim wide.has_row(y, widened)

  prove every x in 0..picture.width {
    every feature in 0..max_features {
      has_bit(picture.at(x, y), feature) == (set_at(row, x) == features.only(feature))
    }
  }

  prove every x in 0..picture.width { set_at(widened, x) == wide.at(x, y) } by {
    prove every feature in 0..max_features {
      is_covered(spans, feature, x)
        == any near_x in x - radius..x + radius + 1 { has_bit(picture.at(near_x, y), feature) }
    }

    features.same_features(set_at(widened, x), wide.at(x, y))
  }
}

proof fn row_spread(picture: Picture, radius: Size, y: Int, near: [Run]) {
  spec top = max(y - min(radius, picture.height), 0)
  spec bottom = y + min(radius, picture.height) + 1
  spec wide = spread_across(picture, radius)

  require 0 <= y < picture.height, wide.has_columns(top, bottom, near)

  claim is_spread_row(near, picture, radius, y)

  prove every x in 0..picture.width { set_at(near, x) == picture.near(x, y, radius) } by {
    pictures.features_of_columns(wide, x, top, bottom)
    prove every feature in 0..max_features {
      every near_y in y - radius..y + radius + 1 {
        has_bit(wide.at(x, near_y), feature) == any near_x in x - radius..x + radius + 1 {
          has_bit(picture.at(near_x, near_y), feature)
        }
      }
    }

    features.same_features(set_at(near, x), picture.near(x, y, radius))
  }
}

// The spans are in order of their starts, and of their ends too.
spec fn are_in_order(spans: [Span], width: Int) -> Bool {
  every j in 0..spans.size {
    spans[j].start < spans[j].end <= width and every i in 0..j {
      spans[i].start <= spans[j].start and spans[i].end <= spans[j].end
    }
  }
}

spec fn is_covered(spans: [Span], feature: Int, x: Int) -> Bool {
  any span in spans { span.feature == feature and span.start <= x < span.end }
}

spec fn is_near_survivor(
  trimmed: [Run],
  inset: Int,
  reach: Margins,
  end: Int,
  feature: Feature,
  x: Int,
) -> Bool {
  any near_x in max(x - reach.before, inset)..min(x + reach.after + 1, end) {
    set_at(trimmed, near_x) == features.only(feature)
  }
}

// Whether the spans cover just what's within reach of the survivors before column `end`.
spec fn are_widened(spans: [Span], trimmed: [Run], inset: Int, reach: Margins, end: Int) -> Bool {
  every x in 0..width_of(trimmed) {
    every feature in 0..max_features {
      is_covered(spans, feature, x) == is_near_survivor(trimmed, inset, reach, end, feature, x)
    }
  }
}

proof fn one_more_span(
  spans: [Span],
  more: [Span],
  trimmed: [Run],
  inset: Int,
  reach: Margins,
  n: Int,
) {
  spec start = start_of(trimmed, n)
  spec first = max(start, inset)

  require is_row(trimmed, width_of(trimmed)), 0 <= n < trimmed.size, inset >= 0
  require are_widened(spans, trimmed, inset, reach, start), spans.is_prefix_of(more)
  require more.size
    == spans.size + Int(trimmed[n].end > inset and features.is_single(trimmed[n].set))
  require if more.get(spans.size) is some(span) {
    trimmed[n].set == features.only(span.feature)
      and span.start == max(first - reach.after, 0)
      and span.end == min(trimmed[n].end + reach.before, width_of(trimmed))
  }

  claim are_widened(more, trimmed, inset, reach, trimmed[n].end)

  prove every x in 0..width_of(trimmed) {
    every feature in 0..max_features {
      is_covered(more, feature, x)
        == is_near_survivor(trimmed, inset, reach, trimmed[n].end, feature, x)
    }
  } by {
    is_new = trimmed[n].set == features.only(feature)
      and first < trimmed[n].end
      and first - reach.after <= x < trimmed[n].end + reach.before
    prove is_covered(more, feature, x) == (is_covered(spans, feature, x) or is_new)
    prove if is_new {
      set_at(trimmed, max(first, x - reach.before)) == features.only(feature)
    }
  }
}

spec fn is_overlaid(row: [Run], spans: [Span], everywhere: FeatureSet) -> Bool {
  is_row(row, width_of(row)) and every x in 0..width_of(row) {
    every feature in 0..max_features {
      has_bit(set_at(row, x), feature)
        == (has_bit(everywhere, feature) or is_covered(spans, feature, x))
    }
  }
}

// The sweep has reached column `x`. It has passed the ends of the first `ended` spans, and the
// starts of the first `started`.
spec fn is_sweep(
  spans: [Span],
  ended: Int,
  started: Int,
  x: Int,
  covering: FeatureSet,
  last_ends: [u16; max_features],
) -> Bool {
  0 <= ended <= started <= spans.size
    and (every n in 0..started {
      spans[n].start <= x and spans[n].end <= last_ends[spans[n].feature]
    })
    and (every n in started..spans.size { x <= spans[n].start })
    and (every n in ended..spans.size { x <= spans[n].end })
    and every feature in 0..max_features {
      if has_bit(covering, feature) {
        any n in ended..started {
          spans[n].feature == feature and spans[n].end == last_ends[feature]
        }
      } else {
        last_ends[feature] <= x
      }
    }
}

proof fn widened_row(
  picture: Picture,
  sieve: Sieve,
  y: Int,
  trimmed: [Run],
  spans: [Span],
  widened: [Run],
) {
  spec wide = widened_picture(picture, sieve)

  require 0 <= y < picture.height, gutters.is_trimmed(picture, sieve.square, y, trimmed)
  require if y < sieve.inset {
    spans.size == 0
  } else {
    are_widened(spans, trimmed, sieve.inset, sieve.reach, picture.width)
  }

  require is_overlaid(widened, spans, ~sieve.set), width_of(widened) == picture.width

  claim wide.has_row(y, widened)

  prove every x in 0..picture.width { set_at(widened, x) == wide.at(x, y) } by {
    prove every feature in 0..max_features {
      is_covered(spans, feature, x) == sieve.finds_square(picture, features.only(feature), x, y)
    }

    features.same_features(set_at(widened, x), wide.at(x, y))
  }
}

proof fn caught_row(
  picture: Picture,
  sieve: Sieve,
  first: Int,
  y: Int,
  row: [Run],
  near: [Run],
  caught: [Run],
) {
  spec top = max(y - min(sieve.reach.before, picture.height), first)
  spec bottom = y + min(sieve.reach.after, picture.height) + 1
  spec wide = widened_picture(picture, sieve)

  require picture.is_full(), 0 <= y < picture.height, first <= max(y - sieve.reach.before, 0)
  require picture.has_row(y, row), wide.has_columns(top, bottom, near)
  require is_row(caught, picture.width)
  require every x in 0..picture.width { set_at(caught, x) == (set_at(row, x) & ~set_at(near, x)) }

  claim sieve.caught(picture).has_row(y, caught)

  prove every x in 0..picture.width { set_at(caught, x) == sieve.caught(picture).at(x, y) } by {
    (own, found) = (picture.at(x, y), set_at(near, x))
    feature = features.first(own)
    prove own == features.only(feature)
    prove (own & ~found) == if has_bit(found, feature) { 0 } else { own } by bits
    pictures.features_of_columns(wide, x, top, bottom)
    prove every near_y in y - sieve.reach.before..y + sieve.reach.after + 1 {
      if has_bit(sieve.set, feature) {
        has_bit(wide.at(x, near_y), feature) == sieve.finds_square(picture, own, x, near_y)
      }
    }

    prove ((own & sieve.set) != 0) == has_bit(sieve.set, feature)
    prove has_bit(sieve.set, feature) or has_bit(wide.at(x, y), feature)
    prove has_bit(found, feature) == not sieve.catches(picture, x, y)
  }
}

// Each pixel has the features that it has in any of the plans.
spec fn united_picture(plans: [Plan], width: Int, height: Int) -> Picture {
  Picture(width, height, (x, y) => {
    features.set_of(feature => any plan in plans { has_bit(plan.picture().at(x, y), feature) })
  })
}

// Whether a row is the union of row `y` in the first `count` plans.
spec fn is_united(row: [Run], plans: [Plan], count: Int, width: Int, y: Int) -> Bool {
  count <= plans.size and is_row(row, width) and every x in 0..width {
    every feature in 0..max_features {
      has_bit(set_at(row, x), feature)
        == any n in 0..count { has_bit(plans[n].picture().at(x, y), feature) }
    }
  }
}

proof fn united_row(row: [Run], plans: [Plan], width: Int, height: Int, y: Int) {
  spec whole = united_picture(plans, width, height)

  require 0 <= y < height, is_united(row, plans, plans.size, width, y)

  claim whole.has_row(y, row)

  prove every x in 0..width { set_at(row, x) == whole.at(x, y) } by {
    features.same_features(set_at(row, x), whole.at(x, y))
  }
}

proof fn caught_by_any(picture: Picture, sieves: [Sieve], catches: [Plan]) {
  spec whole = united_picture(catches, picture.width, picture.height)

  require catches.size == sieves.size
  require every n, one in catches { one.picture() == sieves[n].caught(picture) }

  claim every y in 0..picture.height {
    every x in 0..picture.width {
      whole.at(x, y)
        == if any sieve in sieves { sieve.catches(picture, x, y) } { picture.at(x, y) } else { 0 }
    }
  } by {
    is_caught = any sieve in sieves { sieve.catches(picture, x, y) }
    prove every n, one in catches {
      one.picture().at(x, y) == if sieves[n].catches(picture, x, y) { picture.at(x, y) } else { 0 }
    }

    features.same_features(whole.at(x, y), if is_caught { picture.at(x, y) } else { 0 })
  }
}
