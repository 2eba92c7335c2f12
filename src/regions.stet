// Splits the plan into regions, and measures them. A region is a feature's pixels that are joined
// side to side. A finger can't follow one through a corner.
import graph { UnionFind }
import masks
import ./features { Feature, FeatureSet }
import ./raster { Side }
import ./runs { Plan, Run }

// In the plan's pixels. `right` and `bottom` are just outside the region, and `square` is the side
// of the largest upright square that fits inside it.
pub data Region { feature: Feature, left: u16, top: u16, right: u16, bottom: u16, square: u16 }

fn Region.absorb(edit self, other: Region) {
  (@left, @top) = (min(@left, other.left), min(@top, other.top))
  (@right, @bottom) = (max(@right, other.right), max(@bottom, other.bottom))
  @square = max(@square, other.square)
}

// The regions, in the order that their first pixels are read. An empty pixel is in none. Squares
// are only measured up to a side of `enough`, which saves most of the work.
pub fn find(plan: Plan, enough: Size) -> List<Region> {
  var finder = Finder(plan.width, enough)
  for y in 0..plan.height { finder.add(plan.row(y)) }
  finder.into_regions()
}

// How many columns are tested at once. `tops` has this many to spare.
const lanes = 32

// Finds regions a row at a time.
type Finder {
  enough: Size,
  y: u16 = 0,
  tops: List<u16>,  // for each column, the row since which it has had the same feature
  above: List<Strip> = [],
  strips: List<Strip> = [],
  // A region such as a U starts as several pieces, which are linked when a later row joins them.
  pieces: List<Region> = [],
  links: UnionFind = UnionFind.new(),
}

// A run, and the piece that it belongs to. `square` is the largest that's been found in the runs
// that lead down to this one. The strips above it have had its sides since the row `top`.
type Strip { left: u16, right: u16, top: u16, set: FeatureSet, square: u16, piece: u32 }

fn Finder.new(width: Side, enough: Size) -> Finder {
  Finder { enough, tops: List.filled(width + lanes, u16(0)) }
}

simd fn Finder.add(edit self, row: [Run]) {
  var left: u16 = 0, passed = 0
  for run in row {
    if run.set != 0 {
      while passed < @above.size and @above[passed].right <= left { passed += 1 }
      if @above.get(passed) is some(other)
          and (other.left, other.right, other.set) == (left, run.end, run.set) {
        @continue_strip(other)
      } else {
        @add_strip(left, run.end, run.set, passed)
      }
    }

    left = run.end
  }

  swap(edit @strips, edit @above)
  @strips.clear()
  @y += 1
}

// Most strips are just like the one above them.
inline fn Finder.continue_strip(edit self, take above: Strip) {
  var strip = above
  strip.square = @grown_square(strip)
  edit piece = @pieces[strip.piece]
  (piece.bottom, piece.square) = (@y + 1, max(piece.square, strip.square))
  @strips.push(strip)
}

// A square that ends in this row holds one that's a pixel smaller, and ends in the row above.
inline fn Finder.grown_square(self, strip: Strip) -> u16 {
  Strip { left, right, square, .. } = strip
  if square >= @enough or square >= right - left { return square }
  top = @y - square
  square + u16(strip.top <= top or @has_square(strip, top, square + 1))
}

// `first` is the first strip above that ends after this one starts.
inline fn Finder.add_strip(edit self, left: u16, right: u16, set: FeatureSet, first: Int) {
  var joined: Size? = none, square: u16 = 0, covered = left
  for n in first..@above.size {
    other = @above[n]
    if other.left >= right { break }
    if other.set != set { continue }
    if joined is some(piece) { _ = @links.union(piece, other.piece) } else { joined = other.piece }
    square = max(square, other.square)
    if covered < other.left { @tops[covered..other.left].fill(@y) }
    covered = other.right
  }

  if covered < right { @tops[covered..right].fill(@y) }

  var strip = Strip { left, right, top: @y, set, square, piece: u32(joined else @pieces.size) }
  strip.square = @grown_square(strip)
  feature = features.first(set)
  extent = Region { feature, left, top: @y, right, bottom: @y + 1, square: strip.square }
  if joined is some(piece) { @pieces[piece].absorb(extent) } else { @pieces.push(extent) }
  @strips.push(strip)
}

// Whether `side` neighboring columns of a strip all reach up to `top`. A column that's too short
// rules out every square that would cover it, so each try starts from its right side.
inline fn Finder.has_square(self, strip: Strip, top: u16, side: Size) -> Bool {
  var checked = Int(strip.left), right = checked + side
  while right <= strip.right {
    short = last_below(@tops, checked, right, top) else return true
    (checked, right) = (right, short + 1 + side)
  }

  false
}

// The last column from `start` up to `end` that doesn't reach up to `top`.
inline fn last_below(tops: [u16], start: Size, end: Size, top: u16) -> Int? {
  // Along a thin wall, it's nearly always the very last.
  if tops[end - 1] > top { return end - 1 }

  var right = end
  while right > start {
    left = max(right - lanes, start)
    block = tops[left..left + lanes]
    found = masks.bitmask_x32(k => block[k] > top) & (u32.max_value() >> (lanes - (right - left)))
    if found != 0 { return left + found.bit_width() - 1 }
    right = left
  }

  none
}

fn Finder.into_regions(take self) -> List<Region> {
  var regions = List<Region>(), positions = List<Size>()
  for piece, extent in @pieces {
    // A set's root is its earliest piece.
    root = @links.find(piece)
    if root == piece {
      positions.push(regions.size)
      regions.push(extent)
    } else {
      positions.push(positions[root])
      regions[positions[root]].absorb(extent)
    }
  }

  regions
}
