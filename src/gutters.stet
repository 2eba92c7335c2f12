// Finds what's left of each feature, once a margin is trimmed on both sides of every boundary.
import ./features { Feature, FeatureSet }
import ./pictures { Picture }
import ./raster { Side }
import ./runs { Run, is_row, set_at, start_of, width_of }
import ./window { RecentRows }

// The plain version: a pixel is left if all those within the margin, across and down, are like it.
pub spec fn is_left(picture: Picture, margin: Int, x: Int, y: Int) -> Bool {
  every near_y in max(y - margin, 0)..min(y + margin + 1, picture.height) {
    every near_x in max(x - margin, 0)..min(x + margin + 1, picture.width) {
      picture.at(near_x, near_y) == picture.at(x, y)
    }
  }
}

// A square around a pixel. It reaches `before` pixels left and up, and `after` right and down, so
// its side can be even.
pub data Margins { before: Size, after: Size }

// As `is_left`, for margins that may differ.
pub spec fn is_inside(picture: Picture, margins: Margins, x: Int, y: Int) -> Bool {
  every near_y in max(y - margins.before, 0)..min(y + margins.after + 1, picture.height) {
    every near_x in max(x - margins.before, 0)..min(x + margins.after + 1, picture.width) {
      picture.at(near_x, near_y) == picture.at(x, y)
    }
  }
}

// Slides down a picture in which each pixel has one feature.
pub type Trimmer {
  pub readonly lag: Size,  // how far above the newest row is the one that's been trimmed
  recent: RecentRows,
  width: Side,
  margins: Margins,
  narrowed: List<Run> = [],
  picture: ProofOnly<Picture>,
}

pub spec fn Trimmer.is_at(self, picture: Picture, margins: Margins, first: Int, end: Int) -> Bool {
  count = min(margins.before, picture.height) + 1 + @lag
  @picture == picture
    and @margins == margins
    and @width == picture.width
    and @lag == min(margins.after, picture.height)
    and @seen() == window.Seen { picture: narrowed_picture(picture, margins), count, first, end }
}

pub spec fn Trimmer.seen(self) -> window.Seen { @recent.seen }

// It'll be given the rows of `picture`, from `first` on.
pub fn Trimmer.new(
  width: Side,
  height: Side,
  margins: Margins,
  picture: ProofOnly<Picture>,
  first: Size,
) -> Trimmer {
  proved require picture.width == width, picture.height == height
  claim result.is_at(picture, margins, first, first)

  // A margin that reaches past both edges finds nothing more.
  (above, lag) = (min(margins.before, height), min(margins.after, height))
  recent = RecentRows(width, above + 1 + lag, proof_only(narrowed_picture(picture, margins)), first)
  Trimmer { lag, recent, width, margins, picture }
}

pub inline fn Trimmer.add(edit self, row: [Run]) {
  spec first = old @seen().first
  spec y = old @seen().end
  proved require @is_at(@picture, @margins, first, y)
  proved require 0 <= y < @picture.height, @picture.has_row(y, row)
  claim @is_at(old @picture, old @margins, first, y + 1)

  narrow(row, @margins, edit @narrowed)
  proof narrowed_row(@picture, @margins, y, row, @narrowed)
  @recent.push(@narrowed)
}

// Slides a row further past the picture's bottom edge.
pub fn Trimmer.add_empty(edit self) {
  spec first = old @seen().first
  spec y = old @seen().end
  proved require @is_at(@picture, @margins, first, y), y >= @picture.height
  claim @is_at(old @picture, old @margins, first, y + 1)

  @recent.push([Run { end: u16(@width), set: 0 }])
}

// The row that's been trimmed. Pass each of its sets to `survivor`.
pub fn Trimmer.row(self) -> [Run] {
  spec first = @seen().first
  spec y = @seen().end - 1 - @lag
  proved require @is_at(@picture, @margins, first, @seen().end), @picture.is_full()
  proved require 0 <= y < @picture.height, first <= max(y - @margins.before, 0)
  claim is_trimmed(@picture, @margins, y, result)

  near = @recent.union[..]
  proof union_is_trimmed(@picture, @margins, first, y, near)
  near
}

// A pixel is left if it has just one feature near it.
pub fn survivor(near: FeatureSet) -> Feature? {
  claim (result is not none) == features.is_single(near)
  claim if result is some(feature) { near == features.only(feature) }

  if near.is_power_of_two() { features.first(near) } else { none }
}

// Whether a row has the feature of each pixel that's left, and no single one elsewhere.
pub spec fn is_trimmed(picture: Picture, margins: Margins, y: Int, near: [Run]) -> Bool {
  is_row(near, picture.width) and every x in 0..picture.width {
    if is_inside(picture, margins, x, y) {
      set_at(near, x) == picture.at(x, y)
    } else {
      not features.is_single(set_at(near, x))
    }
  }
}

proof fn union_is_trimmed(picture: Picture, margins: Margins, first: Int, y: Int, near: [Run]) {
  spec (above, below) = (min(margins.before, picture.height), min(margins.after, picture.height))
  spec narrowed = narrowed_picture(picture, margins)

  require picture.is_full(), 0 <= y < picture.height, first <= max(y - margins.before, 0)
  require narrowed.has_columns(max(y - above, first), y + below + 1, near)

  claim is_trimmed(picture, margins, y, near)

  top = max(y - above, first)
  prove every x in 0..picture.width {
    if is_inside(picture, margins, x, y) { set_at(near, x) == picture.at(x, y) }
  } by {
    pictures.column_of_one(narrowed, x, top, y + below + 1, picture.at(x, y))
    pictures.column_has(narrowed, x, top, y, y + below + 1)
  }

  prove every x in 0..picture.width {
    if features.is_single(set_at(near, x)) { is_inside(picture, margins, x, y) }
  } by {
    prove every near_y in max(y - margins.before, 0)..min(y + margins.after + 1, picture.height) {
      narrowed.at(x, near_y) == set_at(near, x)
    } by {
      pictures.column_has(narrowed, x, top, near_y, y + below + 1)
      part_of_single(set_at(near, x), narrowed.at(x, near_y))
    }
  }
}

pub proof fn part_of_single(whole: FeatureSet, part: FeatureSet) {
  require features.is_single(whole), (whole & part) == part
  claim part == 0 or part == whole by bits
}

// What `narrow` makes of each row.
spec fn narrowed_picture(picture: Picture, margins: Margins) -> Picture {
  Picture(picture.width, picture.height, (x, y) => {
    (left, right) = (max(x - margins.before, 0), min(x + margins.after + 1, picture.width))
    is_even = every near_x in left..right { picture.at(near_x, y) == picture.at(x, y) }
    if is_even { picture.at(x, y) } else { features.all }
  })
}

proof fn narrowed_row(picture: Picture, margins: Margins, y: Int, row: [Run], narrowed: [Run]) {
  require 0 <= y < picture.height, picture.has_row(y, row), is_row(narrowed, picture.width)
  require every x in 0..picture.width { set_at(narrowed, x) == narrowed_set(row, margins, x) }
  claim narrowed_picture(picture, margins).has_row(y, narrowed)

  prove every x in 0..picture.width {
    narrowed_set(row, margins, x) == narrowed_picture(picture, margins).at(x, y)
  } by {
    n = runs.run_at(row, x)
    runs.pixels_of_run(row, n)
    if n > 0 {
      prove picture.at(start_of(row, n) - 1, y) != picture.at(x, y)
    }

    if n + 1 < row.size { prove picture.at(row[n].end, y) != picture.at(x, y) }
  }
}

spec fn narrowed_set(row: [Run], margins: Margins, x: Int) -> FeatureSet {
  n = runs.run_at(row, x)
  is_clear = (n == 0 or start_of(row, n) + margins.before <= x)
    and (n + 1 == row.size or x + margins.after < start_of(row, n + 1))
  if is_clear { set_at(row, x) } else { features.all }
}

// Gives all the features to each pixel that's within the margins of another run. That leaves
// nothing of a thin wall or a speck for the window to work on.
fn narrow(row: [Run], margins: Margins, edit narrowed: List<Run>) {
  proved require is_row(row, width_of(row))
  claim is_row(narrowed, width_of(row))
  claim every x in 0..width_of(row) { set_at(narrowed, x) == narrowed_set(row, margins, x) }

  narrowed.clear()
  width = row[row.size - 1].end
  var start = 0
  for n, run in row {
    spec done = width_of(narrowed)

    invariant start == if n == 0 { 0 } else { start_of(row, n) + margins.before }
    invariant every x in 0..done { set_at(narrowed, x) == narrowed_set(row, margins, x) }
    invariant every x in done..start_of(row, n) { narrowed_set(row, margins, x) == features.all }

    end = if run.end == width { Int(width) } else { run.end - margins.after }

    if start < end {
      runs.add(edit narrowed, u16(start), features.all)
      runs.add(edit narrowed, u16(end), run.set)
    }

    start = run.end + margins.before
  }

  runs.add(edit narrowed, width, features.all)
}
