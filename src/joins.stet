// Says which pixels are joined to which, inside any part of a plan.
import graph { UnionFind }
import ./features { FeatureSet }
import ./pictures { Picture }
import ./region_rules { Marks, Pixel }
import ./runs { Plan }

// `right` and `bottom` are just outside it. It may hang over the plan's edges.
pub data Area { left: Int, top: Int, right: Int, bottom: Int }

pub fn Area.of(plan: Plan) -> Area {
  Area { left: 0, top: 0, right: plan.width, bottom: plan.height }
}

pub spec fn Area.has(self, x: Int, y: Int) -> Bool { @left <= x < @right and @top <= y < @bottom }

pub fn Area.grown(self, distance: Int) -> Area {
  Area {
    left: @left - distance,
    top: @top - distance,
    right: @right + distance,
    bottom: @bottom + distance,
  }
}

pub fn Area.overlap(self, other: Area) -> Area {
  (left, top) = (max(@left, other.left), max(@top, other.top))
  Area { left, top, right: min(@right, other.right), bottom: min(@bottom, other.bottom) }
}

// The smallest area that holds both.
pub fn Area.hull(self, other: Area) -> Area {
  (left, top) = (min(@left, other.left), min(@top, other.top))
  Area { left, top, right: max(@right, other.right), bottom: max(@bottom, other.bottom) }
}

// What two pixels of one feature have to share. `slack` is how far one can be beside the other, if
// it's in the next row.
pub table Contact | slack: Size {
  side            | 0
  corner          | 1
}

// The plain version. As in `region_rules.are_joined`, no marks that are the same wherever two
// pixels are in contact can tell these two apart. That's so just when a path of their feature leads
// from one to the other, inside the area.
pub spec fn are_joined(
  picture: Picture,
  area: Area,
  contact: Contact,
  one: Pixel,
  other: Pixel,
) -> Bool {
  opaque

  every marks: Marks {
    if follow(marks, picture, area, contact) {
      marks.at(one.x, one.y) == marks.at(other.x, other.y)
    }
  }
}

pub spec fn follow(marks: Marks, picture: Picture, area: Area, contact: Contact) -> Bool {
  every y in 0..picture.height {
    every x in 0..picture.width {
      every near_y in y - 1..y + 1 {
        every near_x in x - 1..x + 2 {
          if picture.at(x, y) != 0
              and picture.at(near_x, near_y) == picture.at(x, y)
              and area.has(x, y)
              and area.has(near_x, near_y)
              and (near_x == x or near_y == y or contact is :corner) {
            marks.at(near_x, near_y) == marks.at(x, y)
          }
        }
      }
    }
  }
}

// As much of a run as is inside the area.
type Piece { y: u16, left: u16, right: u16, set: FeatureSet }

inline fn Piece.ends_before(self, x: Int, y: Int) -> Bool { @y < y or (@y == y and @right <= x) }

// Pixels have the same label just if they're joined. Labels rise in the order that their first
// pixels are read.
pub type Labels { pieces: List<Piece>, roots: List<Size> }

pub fn Labels.new(plan: Plan, area: Area, contact: Contact) -> Labels {
  pieces = pieces_in(plan, area)
  Labels { roots: linked(pieces, contact).labels(pieces.size), pieces }
}

// Every label is less than this.
pub fn Labels.limit(self) -> Size { @pieces.size }

// Returns none if the pixel is empty, or outside the area.
pub fn Labels.at(self, x: Int, y: Int) -> Size? {
  n = @pieces.partition_point(piece => piece.ends_before(x, y))
  found = try @pieces.get(n)
  if found.y == y and found.left <= x { @roots[n] } else { none }
}

fn pieces_in(plan: Plan, area: Area) -> List<Piece> {
  var pieces = List<Piece>()
  (start, end) = (max(area.left, 0), min(area.right, plan.width))
  if start >= end { return pieces }
  for y in max(area.top, 0)..min(area.bottom, plan.height) {
    row = plan.row(y)
    var n = runs.seek(row, 0, start), left = start
    while left < end {
      (right, set) = (min(Int(row[n].end), end), row[n].set)
      if set != 0 {
        pieces.push(Piece { y: u16(y), left: u16(left), right: u16(right), set })
      }

      (left, n) = (right, n + 1)
    }
  }

  pieces
}

// Links each piece with those of its feature that it meets in the row above.
fn linked(pieces: [Piece], contact: Contact) -> UnionFind {
  var links = UnionFind.new(), first: Size = 0
  for n, piece in pieces {
    while pieces[first].ends_before(piece.left - contact.slack, piece.y - 1) { first += 1 }

    var k = first
    while pieces[k].y < piece.y and pieces[k].left < piece.right + contact.slack {
      if pieces[k].set == piece.set { _ = links.union(k, n) }
      k += 1
    }
  }

  links
}
