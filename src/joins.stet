// Says which pixels are joined to which, inside any part of a plan.
part proofs/joins

import graph { UnionFind }
import ./features { FeatureSet }
import ./pictures { Picture }
import ./raster { max_side }
import ./region_rules { Tags, Pixel }
import ./runs { Plan, start_of }

// `right` and `bottom` are just outside it. It may hang over the plan's edges.
pub data Area { left: Int, top: Int, right: Int, bottom: Int }

pub fn Area.of(plan: Plan) -> Area {
  Area { left: 0, top: 0, right: plan.width, bottom: plan.height }
}

pub spec fn Area.has(self, x: Int, y: Int) -> Bool { @left <= x < @right and @top <= y < @bottom }

pub spec fn Area.is_within(self, other: Area) -> Bool {
  other.left <= @left and other.top <= @top and @right <= other.right and @bottom <= other.bottom
}

pub fn Area.grown(self, distance: Int) -> Area {
  Area {
    left: @left - distance,
    top: @top - distance,
    right: @right + distance,
    bottom: @bottom + distance,
  }
}

pub fn Area.overlap(self, other: Area) -> Area {
  (left, top) = (max(@left, other.left), max(@top, other.top))
  Area { left, top, right: min(@right, other.right), bottom: min(@bottom, other.bottom) }
}

pub fn Area.is_empty(self) -> Bool { @right <= @left or @bottom <= @top }

// The smallest area that holds both.
pub fn Area.hull(self, other: Area) -> Area {
  (left, top) = (min(@left, other.left), min(@top, other.top))
  Area { left, top, right: max(@right, other.right), bottom: max(@bottom, other.bottom) }
}

// What two pixels of one feature have to share. `slack` is how far one can be beside the other, if
// it's in the next row.
pub table Contact | slack: Size {
  side            | 0
  corner          | 1
}

// The plain version. As in `region_rules.are_joined`, no tags that are the same wherever two
// pixels are in contact can tell these two apart. That's so just when a path of their feature leads
// from one to the other, inside the area.
pub spec fn are_joined(
  picture: Picture,
  area: Area,
  contact: Contact,
  one: Pixel,
  other: Pixel,
) -> Bool {
  opaque

  every tags: Tags {
    if follow(tags, picture, area, contact) { tags.at(one.x, one.y) == tags.at(other.x, other.y) }
  }
}

pub spec fn follow(tags: Tags, picture: Picture, area: Area, contact: Contact) -> Bool {
  every y in 0..picture.height {
    every x in 0..picture.width {
      every near_y in y - 1..y + 1 {
        every near_x in x - 1..x + 2 {
          if are_in_contact(picture, area, contact, x, y, near_x, near_y) {
            tags.at(near_x, near_y) == tags.at(x, y)
          }
        }
      }
    }
  }
}

// The two pixels are at most one apart, across and down.
pub spec fn are_in_contact(
  picture: Picture,
  area: Area,
  contact: Contact,
  x: Int,
  y: Int,
  near_x: Int,
  near_y: Int,
) -> Bool {
  picture.at(x, y) != 0
    and picture.at(near_x, near_y) == picture.at(x, y)
    and area.has(x, y)
    and area.has(near_x, near_y)
    and (near_x == x or near_y == y or contact is :corner)
}

// As much of a run as is inside the area.
pub data Piece { y: u16, left: u16, right: u16, set: FeatureSet }

pub fn Piece.area(self) -> Area {
  Area { left: @left, top: @y, right: @right, bottom: Int(@y) + 1 }
}

inline fn Piece.ends_before(self, x: Int, y: Int) -> Bool { @y < y or (@y == y and @right <= x) }

// Labels rise in the order that their first pixels are read.
pub type Labels { pieces: List<Piece>, roots: List<Size> }
  claim are_in_order(@pieces) and @roots.size == @pieces.size

// It's -1 for a pixel that has none.
pub spec fn Labels.label(self, x: Int, y: Int) -> Int {
  opaque

  @roots.get(piece_at(@pieces, x, y)) else -1
}

// Each pixel in the area has a label unless it's empty, and two have the same just if they're
// joined.
pub spec fn Labels.are_of(self, picture: Picture, area: Area, contact: Contact) -> Bool {
  (every pixel: Pixel {
    (@label(pixel.x, pixel.y) >= 0)
      == (picture.at(pixel.x, pixel.y) != 0 and area.has(pixel.x, pixel.y))
  })
    and every one: Pixel {
      every other: Pixel {
        if @label(one.x, one.y) >= 0 and @label(other.x, other.y) >= 0 {
          (@label(one.x, one.y) == @label(other.x, other.y))
            == are_joined(picture, area, contact, one, other)
        }
      }
    }
}

pub fn Labels.new(plan: Plan, area: Area, contact: Contact) -> Labels {
  claim result.are_of(plan.picture(), area, contact)

  pieces = pieces_in(plan, area)
  links = linked(pieces, contact)
  labels = Labels { roots: links.labels(pieces.size), pieces }
  proof all_labels(labels, links, plan.picture(), area, contact)
  labels
}

// Every label is less than this.
pub fn Labels.limit(self) -> Size { @pieces.size }

// Returns none if the pixel is empty, or outside the area.
pub fn Labels.at(self, x: Int, y: Int) -> Size? {
  claim (result else -1) == @label(x, y)

  n = @pieces.partition_point(piece => piece.ends_before(x, y))
  found = try @pieces.get(n)
  if found.y == y and found.left <= x { @roots[n] } else { none }
}

// The pieces of each label that has a pixel in an area, in the order that they're read.
pub fn Labels.groups_meeting(self, area: Area) -> List<List<Piece>> {
  var is_met = List.filled(@limit(), false), groups = Map<Size, List<Piece>>()
  for n, piece in @pieces {
    if not piece.area().overlap(area).is_empty() { is_met[@roots[n]] = true }
  }

  for n, piece in @pieces {
    if is_met[@roots[n]] { groups.get_or_insert(@roots[n], []).push(piece) }
  }

  groups.values()
}

fn pieces_in(plan: Plan, area: Area) -> List<Piece> {
  spec picture = plan.picture()
  claim are_pieces(result, picture, area, 0, picture.height)

  var pieces = List<Piece>()
  (start, end) = (max(area.left, 0), min(area.right, plan.width))
  if start >= end { return pieces }
  for y in max(area.top, 0)..min(area.bottom, plan.height) {
    row = plan.row(y)
    var n = runs.seek(row, 0, start), left = start
    while left < end {
      invariant start <= left <= end, are_pieces(pieces, picture, area, left, y)
      invariant left == end
        or (n < row.size and left == max(start_of(row, n), start) and left < row[n].end)

      (right, set) = (min(Int(row[n].end), end), row[n].set)
      if set != 0 {
        pieces.push(Piece { y: u16(y), left: u16(left), right: u16(right), set })
      }

      (left, n) = (right, n + 1)
    }
  }

  pieces
}

// Links each piece with those of its feature that it meets in the row above.
fn linked(pieces: [Piece], contact: Contact) -> UnionFind {
  proved require are_in_order(pieces)
  claim links_all(result, pieces, contact, pieces.size), links_only(result, pieces, contact)

  var links = UnionFind.new(), first: Size = 0
  for n, piece in pieces {
    invariant links_all(links, pieces, contact, n), links_only(links, pieces, contact), first <= n
    invariant n == pieces.size or every j in 0..first {
      pieces[j].ends_before(pieces[n].left - contact.slack, pieces[n].y - 1)
    }

    while pieces[first].ends_before(piece.left - contact.slack, piece.y - 1) {
      invariant first <= n,
        every j in 0..first {
          pieces[j].ends_before(piece.left - contact.slack, piece.y - 1)
        }

      first += 1
    }

    var k = first
    while pieces[k].y < piece.y and pieces[k].left < piece.right + contact.slack {
      invariant first <= k <= n,
        links_all(links, pieces, contact, n),
        links_only(links, pieces, contact)
      invariant every j in 0..k {
        if pieces[j].meets(piece, contact) { links.smallest_in_set(j) == links.smallest_in_set(n) }
      }

      if pieces[k].set == piece.set {
        spec before = links
        _ = links.union(k, n)
        proof one_more_link(links, before, pieces, contact, k, n)
      }

      k += 1
    }
  }

  links
}
