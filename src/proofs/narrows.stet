part of narrows

spec fn is_band_of(rows: Rows<Run>, picture: Picture, number: Int) -> Bool {
  rows.starts.size - 1 == min(picture.height - number * band_rows, band_rows)
    and has_lines(rows, picture, number)
}

spec fn has_lines(rows: Rows<Run>, picture: Picture, number: Int) -> Bool {
  every n in 0..rows.starts.size - 1 { picture.has_row(number * band_rows + n, rows.line(n)) }
}

spec fn are_bands_of(bands: [Rows<Run>], picture: Picture, first: Int, end: Int) -> Bool {
  bands.size == end - first and every n, rows in bands { is_band_of(rows, picture, first + n) }
}

// Whether the rows before `y` are in the finished bands, or the one that's being filled.
spec fn is_done(bands: [Rows<Run>], band: Rows<Run>, picture: Picture, first: Int, y: Int) -> Bool {
  number = first + bands.size
  are_bands_of(bands, picture, first, number)
    and band.is_closed()
    and has_lines(band, picture, number)
    and band.starts.size - 1 < band_rows
    and if y == picture.height {
      number == y.ceil_div(band_rows)
    } else {
      y == number * band_rows + band.starts.size - 1
    }
}

// Each pixel has the features that are left within reach of it, along its row.
spec fn widened_picture(picture: Picture, margins: Margins) -> Picture {
  Picture(picture.width, picture.height, (x, y) => {
    features.set_of(feature => is_left_near(picture, margins, features.only(feature), x, y))
  })
}

// The spans are in order of their starts, and of their ends too.
spec fn are_in_order(spans: [Span], width: Int) -> Bool {
  every j in 0..spans.size {
    spans[j].start < spans[j].end <= width and every i in 0..j {
      spans[i].start <= spans[j].start and spans[i].end <= spans[j].end
    }
  }
}

spec fn is_covered(spans: [Span], feature: Int, x: Int) -> Bool {
  any span in spans { span.feature == feature and span.start <= x < span.end }
}

spec fn is_near_survivor(cleared: [Run], reach: Int, end: Int, feature: Feature, x: Int) -> Bool {
  any near_x in max(x - reach, 0)..min(x + reach + 1, end) {
    set_at(cleared, near_x) == features.only(feature)
  }
}

// Whether the spans cover just what's within reach of the survivors before column `end`.
spec fn are_widened(spans: [Span], cleared: [Run], reach: Int, end: Int) -> Bool {
  every x in 0..width_of(cleared) {
    every feature in 0..max_features {
      is_covered(spans, feature, x) == is_near_survivor(cleared, reach, end, feature, x)
    }
  }
}

proof fn one_more_span(spans: [Span], more: [Span], cleared: [Run], reach: Int, n: Int) {
  spec start = start_of(cleared, n)

  require is_row(cleared, width_of(cleared)), 0 <= n < cleared.size, reach >= 0
  require are_widened(spans, cleared, reach, start), spans.is_prefix_of(more)
  require more.size == spans.size + Int(features.is_single(cleared[n].set))
  require if more.get(spans.size) is some(span) {
    cleared[n].set == features.only(span.feature)
      and span.start == max(start - reach, 0)
      and span.end == min(cleared[n].end + reach, width_of(cleared))
  }

  claim are_widened(more, cleared, reach, cleared[n].end)

  prove every x in 0..width_of(cleared) {
    every feature in 0..max_features {
      is_covered(more, feature, x) == is_near_survivor(cleared, reach, cleared[n].end, feature, x)
    }
  } by {
    is_new =
      cleared[n].set == features.only(feature) and start - reach <= x < cleared[n].end + reach
    prove is_covered(more, feature, x) == (is_covered(spans, feature, x) or is_new)
    prove if is_new {
      set_at(cleared, max(start, x - reach)) == features.only(feature)
    }
  }
}

spec fn is_overlaid(row: [Run], spans: [Span]) -> Bool {
  is_row(row, width_of(row)) and every x in 0..width_of(row) {
    every feature in 0..max_features {
      has_bit(set_at(row, x), feature) == is_covered(spans, feature, x)
    }
  }
}

// The sweep has reached column `x`. It has passed the ends of the first `ended` spans, and the
// starts of the first `started`.
spec fn is_sweep(
  spans: [Span],
  ended: Int,
  started: Int,
  x: Int,
  covering: FeatureSet,
  last_ends: [u16; max_features],
) -> Bool {
  0 <= ended <= started <= spans.size
    and (every n in 0..started {
      spans[n].start <= x and spans[n].end <= last_ends[spans[n].feature]
    })
    and (every n in started..spans.size { x <= spans[n].start })
    and (every n in ended..spans.size { x <= spans[n].end })
    and every feature in 0..max_features {
      if has_bit(covering, feature) {
        any n in ended..started {
          spans[n].feature == feature and spans[n].end == last_ends[feature]
        }
      } else {
        last_ends[feature] <= x
      }
    }
}

proof fn widened_row(
  picture: Picture,
  margins: Margins,
  y: Int,
  cleared: [Run],
  spans: [Span],
  widened: [Run],
) {
  spec wide = widened_picture(picture, margins)

  require 0 <= y < picture.height, gutters.is_cleared(picture, margins, y, cleared)
  require are_widened(spans, cleared, reach_of(margins), picture.width)
  require is_overlaid(widened, spans), width_of(widened) == picture.width

  claim wide.has_row(y, widened)

  prove every x in 0..picture.width { set_at(widened, x) == wide.at(x, y) } by {
    prove every feature in 0..max_features {
      is_near_survivor(cleared, reach_of(margins), picture.width, feature, x)
        == is_left_near(picture, margins, features.only(feature), x, y)
    }

    features.same_features(set_at(widened, x), wide.at(x, y))
  }
}

proof fn narrow_row(
  picture: Picture,
  margins: Margins,
  first: Int,
  y: Int,
  row: [Run],
  near: [Run],
  narrow: [Run],
) {
  spec reach = min(reach_of(margins), picture.height)
  spec wide = widened_picture(picture, margins)

  require picture.is_full(), 0 <= y < picture.height, first <= max(y - reach_of(margins), 0)
  require picture.has_row(y, row), wide.has_columns(max(y - reach, first), y + reach + 1, near)
  require is_row(narrow, picture.width)
  require every x in 0..picture.width { set_at(narrow, x) == (set_at(row, x) & ~set_at(near, x)) }

  claim narrow_parts(picture, margins).has_row(y, narrow)

  prove every x in 0..picture.width {
    set_at(narrow, x) == narrow_parts(picture, margins).at(x, y)
  } by {
    (own, found) = (picture.at(x, y), set_at(near, x))
    feature = features.first(own)
    prove own == features.only(feature)
    prove (own & ~found) == if has_bit(found, feature) { 0 } else { own } by bits
    pictures.features_of_columns(wide, x, max(y - reach, first), y + reach + 1)
    prove every near_y in y - reach_of(margins)..y + reach_of(margins) + 1 {
      has_bit(wide.at(x, near_y), feature) == is_left_near(picture, margins, own, x, near_y)
    }

    prove has_bit(found, feature)
      == any near_y in y - reach_of(margins)..y + reach_of(margins) + 1 {
        is_left_near(picture, margins, own, x, near_y)
      }
  }
}
