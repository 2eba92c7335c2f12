// Splits the plan into regions, and measures them. A region is a feature's pixels that are joined
// side to side. A finger can't follow one through a corner.
part proofs/regions

import graph { UnionFind }
import masks
import ./features { Feature, FeatureSet }
import ./pictures { Picture }
import ./raster { Side }
import ./region_rules {
  Tags, Pixel, are_joined, are_regions_of, covers, has_square, is_largest, is_reached, is_region_of,
  is_square,
}
import ./runs { Plan, Run, start_of }

// In the plan's pixels. `right` and `bottom` are just outside the region, and `square` is the side
// of the largest upright square that fits inside it.
pub data Region { feature: Feature, left: u16, top: u16, right: u16, bottom: u16, square: u16 }

fn Region.absorb(edit self, other: Region) {
  claim self == both(old self, other)

  (@left, @top) = (min(@left, other.left), min(@top, other.top))
  (@right, @bottom) = (max(@right, other.right), max(@bottom, other.bottom))
  @square = max(@square, other.square)
}

// The regions, in the order that their first pixels are read. An empty pixel is in none. Squares
// are only measured up to a side of `enough`, which saves most of the work.
pub fn find(plan: Plan, enough: Size) -> List<Region> {
  proved require plan.picture().has_no_mixes()
  claim are_regions_of(result, plan.picture(), enough)

  var finder = Finder(plan.width, enough, proof_only(plan.picture()))
  for y in 0..plan.height {
    // The pieces so far describe just the rows above this one.
    invariant finder.is_at(0), finder.y == y

    finder.add(plan.row(y))
  }

  finder.into_regions()
}

// How many columns are tested at once. `tops` has this many to spare.
const lanes = 32

// Finds regions a row at a time.
type Finder {
  enough: Size,
  y: u16 = 0,
  tops: List<u16>,  // for each column, the row since which it has had the same feature
  above: List<Segment> = [],
  segments: List<Segment> = [],
  // A region such as a U starts as several pieces, which are linked when a later row joins them.
  pieces: List<Region> = [],
  links: UnionFind = UnionFind.new(),
  known: ProofOnly<Known>,
}

// A run, and the piece that it belongs to. `square` is the largest that's been found in the runs
// that lead down to this one. The segments above it have had its sides since the row `top`.
type Segment { left: u16, right: u16, top: u16, set: FeatureSet, square: u16, piece: u32 }

fn Finder.new(width: Side, enough: Size, picture: ProofOnly<Picture>) -> Finder {
  proved require picture.width == width
  claim result.is_at(0), result.y == 0, result.enough == enough, result.known.picture == picture

  spec known = Known { picture, seeds: [], owners: Tags { rows: [] } }
  Finder { enough, tops: List.filled(width + lanes, u16(0)), known: proof_only(known) }
}

simd fn Finder.add(edit self, row: [Run]) {
  spec picture = old @known.picture
  proved require @is_at(0), picture.has_row(@y, row), picture.has_no_mixes(), @y < 65_535
  claim @is_at(0), @y == old @y + 1, @enough == old @enough, @known.picture == picture

  var left: u16 = 0, passed = 0
  for n, run in row {
    invariant left == start_of(row, n), @is_at(left), @is_like(old self)

    if run.set != 0 {
      while passed < @above.size and @above[passed].right <= left {
        invariant 0 <= passed <= @above.size, every k in 0..passed { @above[k].right <= left }

        passed += 1
      }

      prove is_run(picture, @y, left, run.end, run.set) by { prove picture.at(left, @y) == run.set }
      if @above.get(passed) is some(other)
          and (other.left, other.right, other.set) == (left, run.end, run.set) {
        @continue_segment(other)
      } else {
        @add_segment(left, run.end, run.set, passed)
      }
    }

    left = run.end
  }

  swap(edit @segments, edit @above)
  @segments.clear()
  @y += 1
}

// Most segments are just like the one above them.
inline fn Finder.continue_segment(edit self, take above: Segment) {
  spec picture = old @known.picture
  proved require @is_at(above.left), @above.has(above), @y < 65_535
  proved require is_run(picture, @y, above.left, above.right, above.set)
  claim @is_at(above.right), @is_like(old self)

  proof segment_above(self, above.left, above.right, above.set, above)

  var segment = above
  segment.square = @grown_square(segment)
  proof grown(picture, @y, segment, above.square, @enough)
  proof within_piece(self, above)

  edit piece = @pieces[segment.piece]
  (piece.bottom, piece.square) = (@y + 1, max(piece.square, segment.square))
  @segments.push(segment)
  @known = proof_only(@known.with_segment(segment, @y))
  proof one_more_segment(self, old self, segment)
}

// A square that ends in this row holds one that's a pixel smaller, and ends in the row above.
inline fn Finder.grown_square(self, segment: Segment) -> u16 {
  spec picture = @known.picture
  proved require is_run(picture, @y, segment.left, segment.right, segment.set),
    is_solid(segment, picture, @y)
  proved require segment.right <= @tops.size
  proved require every x in segment.left..segment.right { is_top(@tops[x], picture, x, @y) }
  claim result
    == segment.square + Int(
      segment.square < @enough and any x in segment.left + segment.square..segment.right {
        is_square(picture, x, @y, segment.square + 1)
      }
    )

  Segment { left, right, square, .. } = segment
  if square >= @enough or square >= right - left { return square }
  top = @y - square
  prove if segment.top <= top { is_square(picture, left + square, @y, square + 1) }
  prove every x in left + square..right {
    reach_up(@tops, x + 1, square + 1, top) == is_square(picture, x, @y, square + 1)
  }

  square + u16(segment.top <= top or has_columns(@tops, segment, top, square + 1))
}

// `first` is the first segment above that ends after this one starts.
inline fn Finder.add_segment(edit self, left: u16, right: u16, set: FeatureSet, first: Int) {
  spec picture = old @known.picture
  proved require @is_at(left), is_run(picture, @y, left, right, set), @y < 65_535
  proved require 0 <= first <= @above.size,
    every n, other in @above { (other.right <= left) == (n < first) }
  claim @is_at(right), @is_like(old self)

  (joined, square) = @link_above(left, right, set, first)
  var segment = Segment { left, right, top: @y, set, square, piece: u32(joined else @pieces.size) }
  segment.square = @grown_square(segment)
  proof grown(picture, @y, segment, square, @enough)

  feature = features.first(set)
  extent = Region { feature, left, top: @y, right, bottom: @y + 1, square: segment.square }
  if joined is some(piece) { @pieces[piece].absorb(extent) } else { @pieces.push(extent) }
  @segments.push(segment)
  @known = proof_only(@known.with_segment(segment, @y))
  proof one_more_segment(self, old self, segment)
}

// Links the pieces of a run's feature that are above it, and starts the columns that have none.
// Returns one of those pieces, and their segments' largest square.
inline fn Finder.link_above(
  edit self,
  left: u16,
  right: u16,
  set: FeatureSet,
  first: Int,
) -> (Size?, u16) {
  spec picture = old @known.picture
  proved require @is_at(left), is_run(picture, @y, left, right, set)
  proved require 0 <= first <= @above.size,
    every n, other in @above { (other.right <= left) == (n < first) }
  claim identical(self, Finder { ..old self, links: @links, tops: @tops })
  claim is_linked(old self, @links, left, right, set, result.0, result.1),
    are_tops(@tops, picture, right, @y)

  var joined: Size? = none, square: u16 = 0, covered = left
  proof joined_to_itself(picture, Pixel { x: left, y: @y })

  spec var end = first
  for n in first..@above.size {
    invariant end == n, left <= covered, n == first or covered <= max(@above[n - 1].right, left)
    invariant is_linked(old self, @links, left, min(covered, right), set, joined, square)
    invariant are_tops(@tops, picture, min(covered, right), @y)

    other = @above[n]
    if other.left >= right { break }
    spec end += 1
    if other.set != set { continue }

    spec (links, tops, had, square_before) = (@links, @tops, joined, square)
    if joined is some(piece) { _ = @links.union(piece, other.piece) } else { joined = other.piece }
    square = max(square, other.square)
    if covered < other.left { @tops[covered..other.left].fill(@y) }
    proof {
      nothing_above(old self, left, set, n, covered, other.left)
      one_more_above(old self, links, @links, left, right, set, had, square_before, covered, other)
      more_tops(
        tops,
        @tops,
        picture,
        @y,
        set,
        covered,
        max(covered, other.left),
        min(other.right, right),
      )
    }

    covered = other.right
  }

  if covered < right {
    spec tops = @tops
    @tops[covered..right].fill(@y)
    proof {
      nothing_above(old self, left, set, end, covered, right)
      more_tops(tops, @tops, picture, @y, set, covered, right, right)
    }
  }

  (joined, square)
}

// Whether `side` neighboring columns of a segment all reach up to `top`. A column that's too short
// rules out every square that would cover it, so each try starts from its right side.
inline fn has_columns(tops: [u16], segment: Segment, top: u16, side: Size) -> Bool {
  proved require side >= 1, segment.left <= segment.right <= tops.size
  claim result
    == any x in segment.left + side - 1..segment.right { reach_up(tops, x + 1, side, top) }

  var checked = Int(segment.left), right = checked + side
  while right <= segment.right {
    invariant segment.left <= right - side <= checked < right, checked <= segment.right
    invariant every x in right - side..checked { tops[x] <= top }

    // No square has been jumped over.
    invariant every x in segment.left + side - 1..right - 1 { not reach_up(tops, x + 1, side, top) }

    short = last_below(tops, checked, right, top) else {
      prove reach_up(tops, right - 1 + 1, side, top)
      return true
    }

    (checked, right) = (right, short + 1 + side)
  }

  false
}

// The last column from `start` up to `end` that doesn't reach up to `top`.
inline fn last_below(tops: [u16], start: Size, end: Size, top: u16) -> Int? {
  proved require start < end <= tops.size
  claim if result is some(short) { start <= short < end and tops[short] > top }
  claim every x in (result else start - 1) + 1..end { tops[x] <= top }

  // Along a thin wall, it's nearly always the very last.
  if tops[end - 1] > top { return end - 1 }

  var right = end
  while right > start {
    left = max(right - lanes, start)
    block = tops[left..left + lanes]
    all = masks.bitmask_x32(k => block[k] > top)
    found = all & (u32.max_value() >> (lanes - (right - left)))
    proof last_bit(all, found, right - left)

    if found != 0 { return left + found.bit_width() - 1 }
    right = left
  }

  none
}

fn Finder.into_regions(take self) -> List<Region> {
  proved require @is_finished()
  claim are_regions_of(result, @known.picture, @enough)

  spec finder = self
  spec seeds = @known.seeds
  spec var roots: [Int] = []
  var regions = List<Region>(), positions = List<Size>(), links = take @links
  for piece, extent in @pieces {
    invariant are_joined_up(regions, positions, roots, finder, piece)
    invariant every n in 0..seeds.size {
      links.smallest_in_set(n) == finder.links.smallest_in_set(n)
    }

    // A set's root is its earliest piece.
    root = links.find(piece)
    prove is_link(finder.links, finder.known.picture, seeds, piece)

    if root == piece {
      positions.push(regions.size)
      regions.push(extent)
      spec roots = roots + [piece]
    } else {
      proof {
        same_reach(extent, finder.known.picture, seeds[root], seeds[piece])
        both_reached(regions[positions[root]], extent, finder.known.picture, seeds[root])
      }

      positions.push(positions[root])
      regions[positions[root]].absorb(extent)
    }
  }

  proof all_regions(regions, positions, roots, finder)
  regions
}
