// Pictures with every pixel spelled out. They're never built: claims use them to say what the
// plain version would find, and what a row of runs stands for.
import ./features { FeatureSet, max_features }
import ./runs { Rows, Run, is_row, set_at }

pub spec data Picture { width: Int, height: Int, rows: List<List<FeatureSet>> }

pub spec fn Picture.new(width: Int, height: Int, set: fn(Int, Int) -> FeatureSet) -> Picture {
  opaque

  claim result.width == width and result.height == height and result.is_whole()
  claim every y in 0..height {
    every x in 0..width { result.at(x, y) == set(x, y) }
  }

  rows = range_list(0, height).map(y => range_list(0, width).map(x => set(x, y)))
  Picture { width, height, rows }
}

// Whether it has exactly the pixels that its width and height call for.
pub spec fn Picture.is_whole(self) -> Bool {
  opaque

  @rows.size == max(@height, 0) and every row in @rows { row.size == max(@width, 0) }
}

// There are no features beyond the edges.
pub spec fn Picture.at(self, x: Int, y: Int) -> FeatureSet {
  opaque

  claim @has_pixel(x, y) or result == 0

  if @has_pixel(x, y) and y < @rows.size and x < @rows[y].size { @rows[y][x] } else { 0 }
}

pub spec fn Picture.has_pixel(self, x: Int, y: Int) -> Bool { 0 <= x < @width and 0 <= y < @height }

// Whether each pixel has exactly one feature.
pub spec fn Picture.is_full(self) -> Bool {
  every y in 0..@height {
    every x in 0..@width { features.is_single(@at(x, y)) }
  }
}

// Whether no pixel has more than one feature.
pub spec fn Picture.has_no_mixes(self) -> Bool {
  every y in 0..@height {
    every x in 0..@width { @at(x, y) == 0 or features.is_single(@at(x, y)) }
  }
}

// Whether some runs are row `y`.
pub spec fn Picture.has_row(self, y: Int, row: [Run]) -> Bool {
  is_row(row, @width) and every x in 0..@width { set_at(row, x) == @at(x, y) }
}

// Whether some rows are the first `count`, and no more.
pub spec fn Picture.has_rows(self, rows: Rows<Run>, count: Int) -> Bool {
  rows.starts.size == count + 1 and every y in 0..count { @has_row(y, rows.line(y)) }
}

// The features within a radius of a pixel, across and down.
pub spec fn Picture.near(self, x: Int, y: Int, radius: Int) -> FeatureSet {
  features.set_of(feature => any near_y in y - radius..y + radius + 1 {
    any near_x in x - radius..x + radius + 1 { has_bit(@at(near_x, near_y), feature) }
  })
}

// The features in column `x`, from row `top` up to `bottom`.
pub spec fn Picture.column(self, x: Int, top: Int, bottom: Int) -> FeatureSet {
  opaque

  decreases bottom - top

  if bottom <= top { 0 } else { @column(x, top, bottom - 1) | @at(x, bottom - 1) }
}

// Whether some runs have each column's features, from row `top` up to `bottom`.
pub spec fn Picture.has_columns(self, top: Int, bottom: Int, row: [Run]) -> Bool {
  is_row(row, @width) and every x in 0..@width { set_at(row, x) == @column(x, top, bottom) }
}

pub proof fn same_pixels(one: Picture, other: Picture) {
  require one.is_whole(), other.is_whole(), one.width == other.width, one.height == other.height
  require every y in 0..one.height {
    every x in 0..one.width { one.at(x, y) == other.at(x, y) }
  }

  claim one == other
}

pub proof fn features_of_columns(picture: Picture, x: Int, top: Int, bottom: Int) {
  decreases bottom - top
  claim every feature in 0..max_features {
    has_bit(picture.column(x, top, bottom), feature)
      == any y in top..bottom { has_bit(picture.at(x, y), feature) }
  }

  if top < bottom { features_of_columns(picture, x, top, bottom - 1) }
}

// A run's pixels have its set, and those on each side of it don't.
pub proof fn run_in_picture(picture: Picture, y: Int, row: [Run], n: Int) {
  require picture.has_row(y, row), 0 <= n < row.size
  claim every x in runs.start_of(row, n)..row[n].end { picture.at(x, y) == row[n].set }
  claim if row[n].set != 0 {
    picture.at(runs.start_of(row, n) - 1, y) != row[n].set
      and picture.at(row[n].end, y) != row[n].set
  }
}

pub proof fn column_in_two(picture: Picture, x: Int, top: Int, middle: Int, bottom: Int) {
  require top <= middle <= bottom
  decreases bottom - middle
  claim picture.column(x, top, bottom)
    == (picture.column(x, top, middle) | picture.column(x, middle, bottom))

  if middle < bottom {
    column_in_two(picture, x, top, middle, bottom - 1)
    (a, b, c) = (
      picture.column(x, top, middle),
      picture.column(x, middle, bottom - 1),
      picture.at(x, bottom - 1),
    )
    prove ((a | b) | c) == (a | (b | c)) by bits
  }
}

pub proof fn short_columns(picture: Picture, y: Int) {
  claim every x in 0..picture.width { picture.column(x, y, y + 1) == picture.at(x, y) }
  claim every x in 0..picture.width { picture.column(x, y, y) == 0 }
}

pub proof fn column_has(picture: Picture, x: Int, top: Int, y: Int, bottom: Int) {
  require top <= y < bottom
  claim (picture.column(x, top, bottom) & picture.at(x, y)) == picture.at(x, y)
}

pub proof fn column_of_one(picture: Picture, x: Int, top: Int, bottom: Int, set: FeatureSet) {
  require every y in top..bottom { picture.at(x, y) == set or picture.at(x, y) == 0 }
  decreases bottom - top
  claim picture.column(x, top, bottom) == set or picture.column(x, top, bottom) == 0

  unfold picture.column(x, top, bottom)
  if top < bottom { column_of_one(picture, x, top, bottom - 1, set) }
}
