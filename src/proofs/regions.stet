part of regions

// ### Being joined

proof fn joined_to_itself(picture: Picture, pixel: Pixel) {
  require picture.at(pixel.x, pixel.y) != 0
  claim are_joined(picture, pixel, pixel.x, pixel.y), has_square(picture, pixel, 0)
}

spec fn is_with(picture: Picture, first: Pixel, second: Pixel) -> Bool {
  are_joined(picture, first, second.x, second.y)
}

// Two pixels that are joined have one region.
proof fn same_region(picture: Picture, first: Pixel, second: Pixel) {
  require is_with(picture, first, second)
  claim is_with(picture, second, first),
    picture.at(first.x, first.y) == picture.at(second.x, second.y)
  claim picture.at(first.x, first.y) != 0
  claim every y in 0..picture.height {
    every x in 0..picture.width {
      are_joined(picture, first, x, y) == are_joined(picture, second, x, y)
    }
  }
}

proof fn joined_through(picture: Picture, first: Pixel, middle: Pixel, last: Pixel) {
  require is_with(picture, first, middle), is_with(picture, middle, last)
  claim is_with(picture, first, last), is_with(picture, last, first)
}

pub proof fn joined_along(picture: Picture, start: Pixel, end: Int) {
  require picture.at(start.x, start.y) != 0, start.x < end
  require every x in start.x..end { picture.at(x, start.y) == picture.at(start.x, start.y) }
  decreases end - start.x
  claim every x in start.x..end { are_joined(picture, start, x, start.y) }

  if end > start.x + 1 { joined_along(picture, start, end - 1) }
}

proof fn same_square(picture: Picture, first: Pixel, second: Pixel, side: Int) {
  require is_with(picture, first, second), has_square(picture, second, side)
  claim has_square(picture, first, side)
}

proof fn same_reach(region: Region, picture: Picture, first: Pixel, second: Pixel) {
  require is_with(picture, first, second), is_reached(region, picture, second)
  claim is_reached(region, picture, first)

  same_square(picture, first, second, region.square)
  prove every y in 0..picture.height {
    every x in 0..65_537 {
      if are_joined(picture, second, x - 1, y) { are_joined(picture, first, x - 1, y) }
    }
  }

  prove every x in 0..picture.width {
    every y in 0..65_537 {
      if are_joined(picture, second, x, y - 1) { are_joined(picture, first, x, y - 1) }
    }
  }
}

// ### Measures

spec fn is_within(part: Region, whole: Region) -> Bool {
  whole.left <= part.left
    and whole.top <= part.top
    and part.right <= whole.right
    and part.bottom <= whole.bottom
    and part.square <= whole.square
}

spec fn both(first: Region, second: Region) -> Region {
  Region {
    feature: first.feature,
    left: min(first.left, second.left),
    top: min(first.top, second.top),
    right: max(first.right, second.right),
    bottom: max(first.bottom, second.bottom),
    square: max(first.square, second.square),
  }
}

proof fn both_reached(first: Region, second: Region, picture: Picture, pixel: Pixel) {
  require is_reached(first, picture, pixel), is_reached(second, picture, pixel)
  claim is_reached(both(first, second), picture, pixel)
}

proof fn still_largest(picture: Picture, x: Int, y: Int, square: Int, larger: Int, enough: Int) {
  require is_largest(picture, x, y, square, enough), square <= larger
  claim is_largest(picture, x, y, larger, enough)
}

proof fn still_covered(part: Region, whole: Region, picture: Picture, x: Int, y: Int, enough: Int) {
  require covers(part, picture, x, y, enough), is_within(part, whole)
  claim covers(whole, picture, x, y, enough)
}

// ### What a Finder knows

// Each piece has a pixel that it began with, and each pixel that's been read has a piece.
spec data Known { picture: Picture, seeds: List<Pixel>, owners: Tags }

spec fn Known.root_at(self, links: UnionFind, x: Int, y: Int) -> Int {
  links.smallest_in_set(@owners.at(x, y))
}

// Pieces are only linked if they're in one region.
spec fn are_links(links: UnionFind, picture: Picture, seeds: [Pixel]) -> Bool {
  opaque

  (every n in 0..seeds.size { is_link(links, picture, seeds, n) })
    and every n in seeds.size..1 << 32 { links.smallest_in_set(n) == n }
}

spec fn is_link(links: UnionFind, picture: Picture, seeds: [Pixel], n: Int) -> Bool {
  root = links.smallest_in_set(n)
  0 <= root <= n < seeds.size
    and links.smallest_in_set(root) == root
    and is_with(picture, seeds[n], seeds[root])
}

// Whether the pieces that were linked still are.
spec fn keeps_links(links: UnionFind, before: UnionFind, count: Int) -> Bool {
  every n in 0..count {
    links.smallest_in_set(n) == links.smallest_in_set(before.smallest_in_set(n))
  }
}

spec fn is_read(x: Int, y: Int, end_x: Int, end_y: Int) -> Bool {
  y < end_y or (y == end_y and x < end_x)
}

spec fn are_pieces(pieces: [Region], known: Known, enough: Int, end_x: Int, end_y: Int) -> Bool {
  known.seeds.size == pieces.size and pieces.size <= 1 << 32 and every n, seed in known.seeds {
    is_reached(pieces[n], known.picture, seed)
      and pieces[n].square <= enough
      and pieces[n].bottom <= end_y + 1
      and known.picture.at(seed.x, seed.y) != 0
      and is_read(seed.x, seed.y, end_x, end_y)
      and known.owners.at(seed.x, seed.y) == n
  }
}

// Whether a pixel is in its piece, which is linked with those of its neighbors above and to the
// left.
spec fn is_owned(
  pieces: [Region],
  links: UnionFind,
  known: Known,
  enough: Int,
  x: Int,
  y: Int,
) -> Bool {
  opaque

  (picture, owner) = (known.picture, known.owners.at(x, y))
  own = picture.at(x, y)
  0 <= owner < min(pieces.size, known.seeds.size)
    and are_joined(picture, known.seeds[owner], x, y)
    and covers(pieces[owner], picture, x, y, enough)
    and (picture.at(x - 1, y) != own
      or known.root_at(links, x - 1, y) == known.root_at(links, x, y))
    and (picture.at(x, y - 1) != own
      or known.root_at(links, x, y - 1) == known.root_at(links, x, y))
}

spec fn are_owned(
  pieces: [Region],
  links: UnionFind,
  known: Known,
  enough: Int,
  end_x: Int,
  end_y: Int,
) -> Bool {
  every y in 0..known.picture.height {
    every x in 0..known.picture.width {
      if is_read(x, y, end_x, end_y) and known.picture.at(x, y) != 0 {
        is_owned(pieces, links, known, enough, x, y)
      }
    }
  }
}

// Whether a segment's columns have its set, from its `top` down to row `y`.
spec fn is_solid(segment: Segment, picture: Picture, y: Int) -> Bool {
  segment.left < segment.right
    and segment.set != 0
    and segment.top <= y
    and every row in segment.top..y + 1 {
      every x in segment.left..segment.right { picture.at(x, row) == segment.set }
    }
}

spec fn Segment.start(self, y: Int) -> Pixel { Pixel { x: @left, y } }

spec fn is_measured(segment: Segment, picture: Picture, enough: Int, y: Int) -> Bool {
  segment.square <= enough
    and has_square(picture, segment.start(y), segment.square)
    and every x in segment.left..segment.right { is_largest(picture, x, y, segment.square, enough) }
}

spec fn is_segment(segment: Segment, known: Known, enough: Int, y: Int) -> Bool {
  is_solid(segment, known.picture, y)
    and is_measured(segment, known.picture, enough, y)
    and every x in segment.left..segment.right { known.owners.at(x, y) == segment.piece }
}

// Whether some segments have the pixels of row `y` that aren't empty, before column `end`.
spec fn are_segments(segments: [Segment], known: Known, enough: Int, y: Int, end: Int) -> Bool {
  (every j in 0..segments.size {
    segments[j].right <= end and every i in 0..j { segments[i].right <= segments[j].left }
  })
    and (every segment in segments { is_segment(segment, known, enough, y) })
    and every x in 0..end {
      known.picture.at(x, y) == 0 or any segment in segments { segment.left <= x < segment.right }
    }
}

// Whether column `x` has had its feature since row `top` and no longer, down to row `y`.
spec fn is_top(top: Int, picture: Picture, x: Int, y: Int) -> Bool {
  opaque

  picture.at(x, y) == 0
    or (top <= y
      and picture.at(x, top - 1) != picture.at(x, y)
      and every row in top..y + 1 { picture.at(x, row) == picture.at(x, y) })
}

// Whether the columns before `end` are measured down to row `y`, and the rest to the row above.
spec fn are_tops(tops: [u16], picture: Picture, end: Int, y: Int) -> Bool {
  picture.width <= tops.size and every x in 0..picture.width {
    is_top(tops[x], picture, x, if x < end { y } else { y - 1 })
  }
}

// Whether it has read the rows above, and its own row up to column `end`.
spec fn Finder.is_at(self, end: Int) -> Bool {
  are_links(@links, @known.picture, @known.seeds)
    and are_pieces(@pieces, @known, @enough, end, @y)
    and are_owned(@pieces, @links, @known, @enough, end, @y)
    and are_segments(@above, @known, @enough, @y - 1, @known.picture.width)
    and are_segments(@segments, @known, @enough, @y, end)
    and are_tops(@tops, @known.picture, end, @y)
}

spec fn Finder.is_like(self, before: Finder) -> Bool {
  @known.picture == before.known.picture
    and @enough == before.enough
    and @y == before.y
    and @above == before.above
}

// Whether a whole run of one feature lies between two columns.
spec fn is_run(picture: Picture, y: Int, left: Int, right: Int, set: FeatureSet) -> Bool {
  0 <= left < right <= picture.width
    and features.is_single(set)
    and picture.at(left - 1, y) != set
    and every x in left..right { picture.at(x, y) == set }
}

// ### Squares

// Whether `side` columns before `right` all reach up to `top`.
spec fn reach_up(tops: [u16], right: Int, side: Int, top: Int) -> Bool {
  0 <= right - side and right <= tops.size and every x in right - side..right { tops[x] <= top }
}

// Whether a run has no square above it that's larger than `square`.
spec fn inherits(
  picture: Picture,
  y: Int,
  left: Int,
  right: Int,
  set: FeatureSet,
  square: Int,
  enough: Int,
) -> Bool {
  every x in left..right {
    picture.at(x, y - 1) != set or is_largest(picture, x, y - 1, square, enough)
  }
}

// A square that ends in this row holds one that's a pixel smaller, and ends in the row above.
proof fn grown(picture: Picture, y: Int, segment: Segment, square: Int, enough: Int) {
  spec is_larger = square < enough
    and any x in segment.left + square..segment.right { is_square(picture, x, y, square + 1) }

  require is_run(picture, y, segment.left, segment.right, segment.set), 0 <= square <= enough
  require inherits(picture, y, segment.left, segment.right, segment.set, square, enough)
  require has_square(picture, segment.start(y), square), segment.square == square + Int(is_larger)

  claim is_measured(segment, picture, enough, y)

  joined_along(picture, segment.start(y), segment.right)
}

// ### Adding a segment

spec fn extent_of(segment: Segment, y: u16) -> Region {
  require features.is_single(segment.set), y < 65_535

  Region {
    feature: features.first(segment.set),
    left: segment.left,
    top: y,
    right: segment.right,
    bottom: y + 1,
    square: segment.square,
  }
}

proof fn extent_is_reached(segment: Segment, picture: Picture, y: u16) {
  require is_run(picture, y, segment.left, segment.right, segment.set), y < 65_535
  require has_square(picture, segment.start(y), segment.square)
  claim is_reached(extent_of(segment, y), picture, segment.start(y))

  joined_along(picture, segment.start(y), segment.right)
}

// What's known once a segment has been added to row `y`.
spec fn Known.with_segment(self, segment: Segment, y: Int) -> Known {
  Known {
    picture: @picture,
    seeds: if segment.piece == @seeds.size { @seeds + [segment.start(y)] } else { @seeds },
    owners: Tags(@picture, (x, row) => if row == y and segment.left <= x < segment.right {
      Int(segment.piece)
    } else {
      @owners.at(x, row)
    }),
  }
}

// Whether a run's piece is linked with those of all the pixels that it shares a side with above it.
spec fn links_above(
  links: UnionFind,
  known: Known,
  y: Int,
  left: Int,
  right: Int,
  set: FeatureSet,
  piece: Int,
) -> Bool {
  every x in left..right {
    known.picture.at(x, y - 1) != set
      or known.root_at(links, x, y - 1) == links.smallest_in_set(piece)
  }
}

// A segment above a run, that shares a side with it, is in its region.
proof fn segment_above(finder: Finder, left: Int, right: Int, set: FeatureSet, other: Segment) {
  spec picture = finder.known.picture
  spec start = Pixel { x: left, y: finder.y }

  require finder.is_at(left), is_run(picture, finder.y, left, right, set), finder.above.has(other)
  require other.set == set, other.left < right, left < other.right

  claim other.piece < finder.known.seeds.size,
    is_with(picture, start, finder.known.seeds[other.piece])
  claim has_square(picture, start, other.square)

  (x, y) = (max(left, other.left), Int(finder.y))
  (lower, upper) = (Pixel { x, y }, Pixel { x, y: y - 1 })
  prove is_segment(other, finder.known, finder.enough, y - 1), picture.at(x, y - 1) == set
  joined_along(picture, start, right)
  joined_along(picture, other.start(y - 1), other.right)
  joined_through(picture, start, lower, upper)
  same_region(picture, other.start(y - 1), upper)
  same_square(picture, start, other.start(y - 1), other.square)
}

proof fn linked(
  links: UnionFind,
  before: UnionFind,
  picture: Picture,
  seeds: [Pixel],
  pixel: Pixel,
  a: Int,
  b: Int,
) {
  spec low = min(before.smallest_in_set(a), before.smallest_in_set(b))
  spec high = max(before.smallest_in_set(a), before.smallest_in_set(b))

  require are_links(before, picture, seeds),
    0 <= a < seeds.size,
    0 <= b < seeds.size,
    seeds.size <= 1 << 32
  require is_with(picture, pixel, seeds[a]), is_with(picture, pixel, seeds[b])
  require every n in 0..1 << 32 {
    links.smallest_in_set(n)
      == if before.smallest_in_set(n) == high { low } else { before.smallest_in_set(n) }
  }

  claim are_links(links, picture, seeds)
}

// Whether a run has been linked with what's above it, before column `end`.
spec fn is_linked(
  finder: Finder,
  links: UnionFind,
  left: Int,
  end: Int,
  set: FeatureSet,
  joined: Size?,
  square: Int,
) -> Bool {
  (known, y) = (finder.known, Int(finder.y))
  start = Pixel { x: left, y }
  are_links(links, known.picture, known.seeds)
    and keeps_links(links, finder.links, known.seeds.size)
    and square <= finder.enough
    and has_square(known.picture, start, square)
    and inherits(known.picture, y, left, end, set, square, finder.enough)
    and if joined is some(piece) {
      piece < known.seeds.size
        and is_with(known.picture, start, known.seeds[piece])
        and links_above(links, known, y, left, end, set, piece)
    } else {
      every x in left..end { known.picture.at(x, y - 1) != set }
    }
}

// No segment of a set lies above the columns between those before segment `n` and the rest.
proof fn nothing_above(finder: Finder, left: Int, set: FeatureSet, n: Int, start: Int, end: Int) {
  require finder.is_at(left), set != 0, 0 <= n <= finder.above.size, 0 <= start
  require every k in 0..n { finder.above[k].set != set or finder.above[k].right <= start }
  require n == finder.above.size or end <= finder.above[n].left
  claim every x in start..end { finder.known.picture.at(x, finder.y - 1) != set }
}

proof fn one_more_above(
  finder: Finder,
  before: UnionFind,
  links: UnionFind,
  left: Int,
  right: Int,
  set: FeatureSet,
  joined: Size?,
  square: Int,
  covered: Int,
  other: Segment,
) {
  spec known = finder.known
  spec piece = joined else Size(other.piece)
  spec low = min(before.smallest_in_set(piece), before.smallest_in_set(other.piece))
  spec high = max(before.smallest_in_set(piece), before.smallest_in_set(other.piece))

  require finder.is_at(left),
    is_run(known.picture, finder.y, left, right, set),
    finder.above.has(other)
  require other.set == set,
    other.left < right,
    left <= covered <= max(other.left, left),
    left < other.right
  require is_linked(finder, before, left, covered, set, joined, square), known.seeds.size <= 1 << 32
  require every x in covered..other.left { known.picture.at(x, finder.y - 1) != set }
  require every n in 0..1 << 32 {
    links.smallest_in_set(n)
      == if before.smallest_in_set(n) == high { low } else { before.smallest_in_set(n) }
  }

  claim is_linked(
    finder,
    links,
    left,
    min(other.right, right),
    set,
    piece,
    max(square, other.square),
  )

  (picture, y, end) = (known.picture, Int(finder.y), min(other.right, right))
  segment_above(finder, left, right, set, other)
  linked(links, before, picture, known.seeds, Pixel { x: left, y }, piece, other.piece)
  prove is_segment(other, known, finder.enough, y - 1)
  prove every x in left..end {
    picture.at(x, y - 1) != set
      or is_largest(picture, x, y - 1, max(square, other.square), finder.enough)
  }

  prove every x in left..end {
    picture.at(x, y - 1) != set or known.root_at(links, x, y - 1) == links.smallest_in_set(piece)
  }
}

// The columns up to `middle` are new, and those from there to `end` go on from above.
proof fn more_tops(
  before: [u16],
  tops: [u16],
  picture: Picture,
  y: Int,
  set: FeatureSet,
  start: Int,
  middle: Int,
  end: Int,
) {
  require 0 <= start <= middle <= end <= picture.width,
    are_tops(before, picture, start, y),
    tops.size == before.size
  require set != 0,
    every x in start..end {
      picture.at(x, y) == set and (picture.at(x, y - 1) == set) == (x >= middle)
    }

  require every x in 0..tops.size {
    tops[x] == if start <= x < middle { y } else { Int(before[x]) }
  }

  claim are_tops(tops, picture, end, y)
}

proof fn within_piece(finder: Finder, above: Segment) {
  require finder.is_at(above.left), finder.above.has(above)
  claim finder.pieces.get(above.piece) is some(piece)
    and piece.left <= above.left
    and above.right <= piece.right
    and piece.top <= finder.y

  (known, y) = (finder.known, finder.y - 1)
  prove known.picture.at(above.left, y) != 0, known.picture.at(above.right - 1, y) != 0
  prove is_owned(finder.pieces, finder.links, known, finder.enough, above.left, y)
}

proof fn last_bit(all: u32, found: u32, count: Int) {
  require 1 <= count <= 32, found == (all & (u32.max_value() >> (32 - count)))
  claim found.bit_width() <= count, (found == 0) == (found.bit_width() == 0) by bits
  claim found == 0 or has_bit(all, found.bit_width() - 1) by bits
  claim every k in 0..32 {
    if found.bit_width() <= k < count { not has_bit(all, k) }
  } by bits
}

// Whether `after` has a segment that `before` didn't, in a new piece or one of its region.
spec fn adds_segment(after: Finder, before: Finder, segment: Segment) -> Bool {
  (known, y) = (before.known, before.y)
  after.is_like(before)
    and y < 65_535
    and is_run(known.picture, y, segment.left, segment.right, segment.set)
    and is_solid(segment, known.picture, y)
    and is_measured(segment, known.picture, before.enough, y)
    and after.known == known.with_segment(segment, y)
    and after.segments == before.segments + [segment]
    and are_tops(after.tops, known.picture, segment.right, y)
    and are_links(after.links, known.picture, known.seeds)
    and keeps_links(after.links, before.links, known.seeds.size)
    and links_above(after.links, known, y, segment.left, segment.right, segment.set, segment.piece)
    and known.seeds.size == before.pieces.size
    and if segment.piece < before.pieces.size {
      is_with(known.picture, segment.start(y), known.seeds[segment.piece])
        and after.pieces == before.pieces.with_item_at(
          segment.piece,
          both(before.pieces[segment.piece], extent_of(segment, y)),
        )
    } else {
      segment.piece == before.pieces.size
        and after.pieces == before.pieces + [extent_of(segment, y)]
    }
}

proof fn one_more_segment(after: Finder, before: Finder, segment: Segment) {
  require before.is_at(segment.left), adds_segment(after, before, segment)
  claim after.is_at(segment.right)

  pieces_after(after, before, segment)
  segments_after(after, before, segment)
  prove are_owned(after.pieces, after.links, after.known, after.enough, segment.right, after.y) by {
    prove every y in 0..after.known.picture.height {
      every x in 0..after.known.picture.width {
        if is_read(x, y, segment.right, after.y) and after.known.picture.at(x, y) != 0 {
          is_owned(after.pieces, after.links, after.known, after.enough, x, y)
        }
      }
    } by {
      if is_read(x, y, segment.left, after.y) {
        still_owned(after, before, segment, x, y)
      } else {
        newly_owned(after, before, segment, x)
      }
    }
  }
}

proof fn pieces_after(after: Finder, before: Finder, segment: Segment) {
  require before.is_at(segment.left), adds_segment(after, before, segment)
  claim are_pieces(after.pieces, after.known, after.enough, segment.right, after.y)
  claim are_links(after.links, after.known.picture, after.known.seeds)

  (picture, seeds, y) = (before.known.picture, before.known.seeds, before.y)
  extent_is_reached(segment, picture, y)
  if segment.piece < seeds.size {
    same_reach(extent_of(segment, y), picture, seeds[segment.piece], segment.start(y))
    both_reached(before.pieces[segment.piece], extent_of(segment, y), picture, seeds[segment.piece])
  }
}

proof fn segments_after(after: Finder, before: Finder, segment: Segment) {
  require before.is_at(segment.left), adds_segment(after, before, segment)
  claim are_segments(after.above, after.known, after.enough, after.y - 1, after.known.picture.width)
  claim are_segments(after.segments, after.known, after.enough, after.y, segment.right)

  prove every other in before.above { is_segment(other, after.known, after.enough, after.y - 1) }

  prove every other in before.segments { is_segment(other, after.known, after.enough, after.y) }

  prove is_segment(segment, after.known, after.enough, after.y),
    after.segments[before.segments.size] == segment
}

proof fn still_owned(after: Finder, before: Finder, segment: Segment, x: Int, y: Int) {
  require before.is_at(segment.left), adds_segment(after, before, segment)
  require is_read(x, y, segment.left, before.y), before.known.picture.at(x, y) != 0
  claim is_owned(after.pieces, after.links, after.known, after.enough, x, y)

  (known, enough) = (before.known, before.enough)
  prove is_owned(before.pieces, before.links, known, enough, x, y)
  owner = known.owners.at(x, y)
  still_covered(before.pieces[owner], after.pieces[owner], known.picture, x, y, enough)
  if known.picture.at(x - 1, y) != 0 {
    prove is_owned(before.pieces, before.links, known, enough, x - 1, y)
  }

  if known.picture.at(x, y - 1) != 0 {
    prove is_owned(before.pieces, before.links, known, enough, x, y - 1)
  }
}

proof fn newly_owned(after: Finder, before: Finder, segment: Segment, x: Int) {
  require adds_segment(after, before, segment), segment.left <= x < segment.right
  claim is_owned(after.pieces, after.links, after.known, after.enough, x, after.y)

  (picture, y) = (before.known.picture, Int(before.y))
  joined_along(picture, segment.start(y), segment.right)

  still_largest(picture, x, y, segment.square, after.pieces[segment.piece].square, after.enough)
}

// ### Joining the pieces

// Whether the first `count` pieces are in their regions. `roots` has each region's first piece.
spec fn are_joined_up(
  regions: [Region],
  positions: [Size],
  roots: [Int],
  finder: Finder,
  count: Int,
) -> Bool {
  positions.size == count
    and count <= min(finder.pieces.size, finder.known.seeds.size)
    and roots.size == regions.size
    and (every n in 0..count {
      positions[n] < regions.size
        and roots[positions[n]] == finder.links.smallest_in_set(n)
        and is_within(finder.pieces[n], regions[positions[n]])
    })
    and every n, root in roots {
      0 <= root < count
        and positions[root] == n
        and regions[n].square <= finder.enough
        and is_reached(regions[n], finder.known.picture, finder.known.seeds[root])
    }
}

spec fn Finder.is_finished(self) -> Bool { @is_at(0) and @y == @known.picture.height }

proof fn owned_pixel(finder: Finder, x: Int, y: Int) {
  spec owner = finder.known.owners.at(x, y)
  spec picture = finder.known.picture

  require finder.is_finished(), picture.at(x, y) != 0

  claim 0 <= owner < finder.pieces.size, is_link(finder.links, picture, finder.known.seeds, owner)
  claim covers(finder.pieces[owner], picture, x, y, finder.enough)
  claim are_joined(picture, finder.known.seeds[owner], x, y)
}

// The roots are tags that follow the picture, so a region has just one.
proof fn one_root(finder: Finder, pixel: Pixel, x: Int, y: Int) {
  spec known = finder.known

  require finder.is_finished(), are_joined(known.picture, pixel, x, y)

  claim known.root_at(finder.links, x, y) == known.root_at(finder.links, pixel.x, pixel.y)

  roots = Tags(known.picture, (column, row) => known.root_at(finder.links, column, row))
  prove every row in 0..known.picture.height {
    every column in 0..known.picture.width { roots.follow_at(known.picture, column, row) }
  }
}

proof fn region_of_pixel(
  regions: [Region],
  positions: [Size],
  roots: [Int],
  finder: Finder,
  pixel: Pixel,
) {
  spec picture = finder.known.picture
  spec owner = finder.known.owners.at(pixel.x, pixel.y)

  require finder.is_finished(), are_joined_up(regions, positions, roots, finder, finder.pieces.size)
  require picture.at(pixel.x, pixel.y) != 0

  claim 0 <= owner < positions.size
    and positions[owner] < regions.size
    and is_region_of(regions[positions[owner]], picture, pixel, finder.enough)

  owned_pixel(finder, pixel.x, pixel.y)
  (seeds, root) = (finder.known.seeds, finder.links.smallest_in_set(owner))
  region = regions[positions[owner]]
  same_reach(region, picture, pixel, seeds[root])
  prove every y in 0..picture.height {
    every x in 0..picture.width {
      if are_joined(picture, pixel, x, y) { covers(region, picture, x, y, finder.enough) }
    }
  } by {
    owned_pixel(finder, x, y)
    one_root(finder, pixel, x, y)
  }
}

proof fn all_regions(regions: [Region], positions: [Size], roots: [Int], finder: Finder) {
  spec picture = finder.known.picture

  require finder.is_finished(), are_joined_up(regions, positions, roots, finder, finder.pieces.size)

  claim are_regions_of(regions, picture, finder.enough)

  prove every y in 0..picture.height {
    every x in 0..picture.width {
      picture.at(x, y) == 0
        or any region in regions { is_region_of(region, picture, Pixel { x, y }, finder.enough) }
    }
  } by {
    region_of_pixel(regions, positions, roots, finder, Pixel { x, y })
  }
}
