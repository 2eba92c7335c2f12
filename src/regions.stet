// Splits the plan into regions, and measures them. A region is a feature's pixels that are joined
// side to side. A finger can't follow one through a corner.
import graph { UnionFind }
import ./features { Feature, FeatureSet }
import ./raster { Raster }

// In the plan's pixels. `right` and `bottom` are just outside the region, and `square` is the side
// of the largest upright square that fits inside it.
pub data Region { feature: Feature, left: u16, top: u16, right: u16, bottom: u16, square: u16 }

fn Region.absorb(edit self, other: Region) {
  (@left, @top) = (min(@left, other.left), min(@top, other.top))
  (@right, @bottom) = (max(@right, other.right), max(@bottom, other.bottom))
  @square = max(@square, other.square)
}

// The regions, in the order that their first pixels are read. An empty pixel is in none.
pub fn find(plan: Raster<FeatureSet>) -> List<Region> {
  var pieces = Pieces {}, runs_above = List<Run>(), runs = List<Run>()
  var squares_above = List.filled(plan.width, u16(0)), squares = List.filled(plan.width, u16(0))
  for y in 0..plan.height {
    // The first row stands in for the one above it, whose squares are all 0.
    (row_above, row) = (plan.row(max(y - 1, 0)), plan.row(y))
    var left = 0, passed = 0
    while left < row.size {
      right = left + run_length(row[left..])
      if row[left] == 0 {
        left = right
        continue
      }

      square = grow_squares(
        row[left],
        row_above[left..right],
        squares_above[left..right],
        edit squares[left..right],
      )
      strip = Region {
        feature: features.first(row[left]),
        left: u16(left),
        top: u16(y),
        right: u16(right),
        bottom: u16(y + 1),
        square,
      }

      while passed < runs_above.size and runs_above[passed].strip.right <= left { passed += 1 }
      runs.push(Run { strip, piece: pieces.add(strip, runs_above[passed..]) })
      left = right
    }

    swap(edit squares, edit squares_above)
    swap(edit runs, edit runs_above)
    runs.clear()
  }

  pieces.into_regions()
}

// A stretch of one feature in one row, and the piece that it belongs to.
type Run { strip: Region, piece: Size }

// A region such as a U starts as several pieces, which are linked when a later row joins them.
type Pieces { found: List<Region> = [], links: UnionFind = UnionFind.new() }

// Returns the strip's piece. `above` has the previous row's runs that end after the strip starts.
fn Pieces.add(edit self, strip: Region, above: [Run]) -> Size {
  var joined: Size? = none
  for run in above {
    if run.strip.left >= strip.right { break }
    if run.strip.feature != strip.feature { continue }
    if joined is some(piece) { _ = @links.union(piece, run.piece) } else { joined = run.piece }
  }

  if joined is some(piece) {
    @found[piece].absorb(strip)
    return piece
  }

  @found.push(strip)
  @found.size - 1
}

fn Pieces.into_regions(take self) -> List<Region> {
  var regions = List<Region>(), positions = List<Size>()
  for piece, extent in @found {
    // A set's root is its earliest piece.
    root = @links.find(piece)
    if root == piece {
      positions.push(regions.size)
      regions.push(extent)
    } else {
      positions.push(positions[root])
      regions[positions[root]].absorb(extent)
    }
  }

  regions
}

simd fn run_length(sets: [FeatureSet]) -> Size {
  first = sets[0]
  for x, set in sets {
    if set != first { return x }
  }

  sets.size
}

// For each pixel of a run, finds the largest square whose bottom right corner it is, and returns
// the largest of them. A square needs two smaller ones in the row above, and enough of the run.
simd fn grow_squares(
  own: FeatureSet,
  row_above: [FeatureSet],
  squares_above: [u16],
  edit squares: [u16],
) -> u16 {
  require 1 <= squares.size <= raster.max_side
  require row_above.size == squares.size, squares_above.size == squares.size

  var largest: u16 = 1
  squares[0] = 1
  for x in 1..squares.size {
    smaller = min(min(squares_above[x - 1], squares_above[x]), u16(x))
    side = if (row_above[x - 1] & row_above[x]) == own { smaller + 1 } else { 1 }
    squares[x] = side
    largest = max(largest, side)
  }

  largest
}
