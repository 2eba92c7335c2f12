// Finds what's left of each feature, once a margin is cleared on both sides of every boundary.
import ./features { Feature, FeatureSet }
import ./pictures { Picture }
import ./raster { Side }
import ./runs { Run, is_row, set_at, start_of, width_of }
import ./window { Window }

// The plain version: a pixel is left if all those within the margin, across and down, are like it.
pub spec fn is_left(picture: Picture, margin: Int, x: Int, y: Int) -> Bool {
  every near_y in max(y - margin, 0)..min(y + margin + 1, picture.height) {
    every near_x in max(x - margin, 0)..min(x + margin + 1, picture.width) {
      picture.at(near_x, near_y) == picture.at(x, y)
    }
  }
}

// Slides down a picture in which each pixel has one feature.
pub type Clearing {
  window: Window,
  margin: Size,
  narrowed: List<Run> = [],
  picture: ProofOnly<Picture>,
}

pub spec fn Clearing.is_at(self, picture: Picture, margin: Int, first: Int, end: Int) -> Bool {
  @picture == picture
    and @margin == margin
    and @window.is_at(narrowed_picture(picture, margin), margin, first, end)
}

pub spec fn Clearing.seen(self) -> window.Seen { @window.seen() }

// How far above the newest row is the one that's been cleared.
pub fn Clearing.lag(self) -> Size { @window.radius }

// It'll be given the rows of `picture`, from `first` on.
pub fn Clearing.new(
  width: Side,
  height: Side,
  margin: Size,
  picture: ProofOnly<Picture>,
  first: Size,
) -> Clearing {
  proved require picture.width == width, picture.height == height
  claim result.is_at(picture, margin, first, first)

  window = Window(width, height, margin, proof_only(narrowed_picture(picture, margin)), first)
  Clearing { window, margin, picture }
}

pub inline fn Clearing.add(edit self, row: [Run]) {
  spec first = old @seen().first
  spec y = old @seen().end
  proved require @is_at(@picture, @margin, first, y)
  proved require 0 <= y < @picture.height, @picture.has_row(y, row)
  claim @is_at(old @picture, old @margin, first, y + 1)

  narrow(row, @margin, edit @narrowed)
  proof narrowed_row(@picture, @margin, y, row, @narrowed)
  @window.add(@narrowed)
}

// Slides a row further past the picture's bottom edge.
pub fn Clearing.add_empty(edit self) {
  spec first = old @seen().first
  spec y = old @seen().end
  proved require @is_at(@picture, @margin, first, y), y >= @picture.height
  claim @is_at(old @picture, old @margin, first, y + 1)

  @window.add_empty()
}

// The row that's been cleared. Pass each of its sets to `survivor`.
pub fn Clearing.row(self) -> [Run] {
  spec first = @seen().first
  spec y = @seen().end - 1 - @window.radius
  proved require @is_at(@picture, @margin, first, @seen().end), @picture.is_full()
  proved require 0 <= y < @picture.height, first <= max(y - @margin, 0)
  claim is_cleared(@picture, @margin, y, result)

  near = @window.union()
  proof union_is_cleared(@picture, @margin, first, y, near)
  near
}

// A pixel is left if it has just one feature near it.
pub fn survivor(near: FeatureSet) -> Feature? {
  claim (result is not none) == features.is_single(near)
  claim if result is some(feature) { near == features.only(feature) }

  if near.is_power_of_two() { features.first(near) } else { none }
}

// Whether a row has the feature of each pixel that's left, and no single one elsewhere.
pub spec fn is_cleared(picture: Picture, margin: Int, y: Int, near: [Run]) -> Bool {
  is_row(near, picture.width) and every x in 0..picture.width {
    if is_left(picture, margin, x, y) {
      set_at(near, x) == picture.at(x, y)
    } else {
      not features.is_single(set_at(near, x))
    }
  }
}

proof fn union_is_cleared(picture: Picture, margin: Int, first: Int, y: Int, near: [Run]) {
  spec reach = min(margin, picture.height)
  spec narrowed = narrowed_picture(picture, margin)

  require picture.is_full(), margin >= 0, 0 <= y < picture.height, first <= max(y - margin, 0)
  require narrowed.has_columns(max(y - reach, first), y + reach + 1, near)

  claim is_cleared(picture, margin, y, near)

  top = max(y - reach, first)
  prove every x in 0..picture.width {
    if is_left(picture, margin, x, y) { set_at(near, x) == picture.at(x, y) }
  } by {
    pictures.column_of_one(narrowed, x, top, y + reach + 1, picture.at(x, y))
    pictures.column_has(narrowed, x, top, y, y + reach + 1)
  }

  prove every x in 0..picture.width {
    if features.is_single(set_at(near, x)) { is_left(picture, margin, x, y) }
  } by {
    prove every near_y in max(y - margin, 0)..min(y + margin + 1, picture.height) {
      narrowed.at(x, near_y) == set_at(near, x)
    } by {
      pictures.column_has(narrowed, x, top, near_y, y + reach + 1)
      part_of_single(set_at(near, x), narrowed.at(x, near_y))
    }
  }
}

proof fn part_of_single(whole: FeatureSet, part: FeatureSet) {
  require features.is_single(whole), (whole & part) == part
  claim part == 0 or part == whole by bits
}

// What `narrow` makes of each row.
spec fn narrowed_picture(picture: Picture, margin: Int) -> Picture {
  Picture(picture.width, picture.height, (x, y) => {
    is_even = every near_x in max(x - margin, 0)..min(x + margin + 1, picture.width) {
      picture.at(near_x, y) == picture.at(x, y)
    }

    if is_even { picture.at(x, y) } else { features.all }
  })
}

proof fn narrowed_row(picture: Picture, margin: Int, y: Int, row: [Run], narrowed: [Run]) {
  require margin >= 0,
    0 <= y < picture.height,
    picture.has_row(y, row),
    is_row(narrowed, picture.width)
  require every x in 0..picture.width { set_at(narrowed, x) == narrowed_set(row, margin, x) }
  claim narrowed_picture(picture, margin).has_row(y, narrowed)

  prove every x in 0..picture.width {
    narrowed_set(row, margin, x) == narrowed_picture(picture, margin).at(x, y)
  } by {
    n = runs.run_at(row, x)
    runs.pixels_of_run(row, n)
    if n > 0 {
      prove picture.at(start_of(row, n) - 1, y) != picture.at(x, y)
    }

    if n + 1 < row.size { prove picture.at(row[n].end, y) != picture.at(x, y) }
  }
}

spec fn narrowed_set(row: [Run], margin: Int, x: Int) -> FeatureSet {
  n = runs.run_at(row, x)
  is_inside = (n == 0 or start_of(row, n) + margin <= x)
    and (n + 1 == row.size or x + margin < start_of(row, n + 1))
  if is_inside { set_at(row, x) } else { features.all }
}

// Gives all the features to each pixel that's within the margin of another run. That leaves nothing
// of a thin wall or a speck for the window to work on.
fn narrow(row: [Run], margin: Size, edit narrowed: List<Run>) {
  proved require is_row(row, width_of(row))
  claim is_row(narrowed, width_of(row))
  claim every x in 0..width_of(row) { set_at(narrowed, x) == narrowed_set(row, margin, x) }

  narrowed.clear()
  width = row[row.size - 1].end
  var start = 0
  for n, run in row {
    spec done = width_of(narrowed)

    invariant start == if n == 0 { 0 } else { start_of(row, n) + margin }
    invariant every x in 0..done { set_at(narrowed, x) == narrowed_set(row, margin, x) }
    invariant every x in done..start_of(row, n) { narrowed_set(row, margin, x) == features.all }

    end = if run.end == width { Int(width) } else { run.end - margin }

    if start < end {
      runs.add(edit narrowed, u16(start), features.all)
      runs.add(edit narrowed, u16(end), run.set)
    }

    start = run.end + margin
  }

  runs.add(edit narrowed, width, features.all)
}
