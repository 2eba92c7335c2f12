part of joins

// ### Being joined

pub proof fn joined_in_larger(
  picture: Picture,
  small: Area,
  large: Area,
  contact: Contact,
  one: Pixel,
  other: Pixel,
) {
  require small.is_within(large)
  claim if are_joined(picture, small, contact, one, other) {
    are_joined(picture, large, contact, one, other)
  }
}

// In the whole of a plan, pixels are joined by their sides just when they're in one region.
pub proof fn joined_in_region(picture: Picture, one: Pixel, other: Pixel) {
  spec whole = Area { left: 0, top: 0, right: picture.width, bottom: picture.height }

  require 0 <= picture.width <= max_side, 0 <= picture.height <= max_side
  require picture.at(one.x, one.y) != 0, picture.has_pixel(other.x, other.y)

  claim are_joined(picture, whole, :side, one, other)
    == region_rules.are_joined(picture, one, other.x, other.y)

  prove every tags: Tags { follow(tags, picture, whole, :side) == tags.follow(picture) } by {
    prove if follow(tags, picture, whole, :side) { tags.follow(picture) }
    prove if tags.follow(picture) { follow(tags, picture, whole, :side) } by {
      prove every y in 0..picture.height {
        every x in 0..picture.width {
          if picture.at(x, y) != 0 and picture.at(x + 1, y) == picture.at(x, y) {
            tags.at(x + 1, y) == tags.at(x, y)
          }
        }
      } by {
        prove tags.follow_at(picture, x + 1, y)
      }
    }
  }

  sets = Tags(picture, (x, y) => picture.at(x, y))
  prove sets.follow(picture)
}

// ### Pieces

spec fn Piece.has(self, x: Int, y: Int) -> Bool { @y == y and @left <= x < @right }

// Which piece has a pixel, or -1.
spec fn piece_at(pieces: [Piece], x: Int, y: Int) -> Int {
  opaque

  claim -1 <= result < pieces.size
  claim if result >= 0 {
    pieces[result].has(x, y)
  } else {
    every piece in pieces { not piece.has(x, y) }
  }

  pieces.find_where(piece => piece.has(x, y)) else -1
}

spec fn are_in_order(pieces: [Piece]) -> Bool {
  every j in 0..pieces.size {
    pieces[j].left < pieces[j].right
      and every i in 0..j { pieces[i].ends_before(pieces[j].left, pieces[j].y) }
  }
}

spec fn is_piece(piece: Piece, picture: Picture, area: Area) -> Bool {
  piece.set != 0
    and area.has(piece.left, piece.y)
    and piece.right <= area.right
    and (piece.left == area.left or picture.at(piece.left - 1, piece.y) != piece.set)
    and every x in piece.left..piece.right { picture.at(x, piece.y) == piece.set }
}

// Whether these are the pieces that are read before the pixel at `end_x` and `end_y`.
spec fn are_pieces(pieces: [Piece], picture: Picture, area: Area, end_x: Int, end_y: Int) -> Bool {
  are_in_order(pieces)
    and (every piece in pieces {
      is_piece(piece, picture, area)
        and (piece.y < end_y or (piece.y == end_y and piece.right <= end_x))
    })
    and every y in 0..picture.height {
      every x in 0..picture.width {
        if (y < end_y or (y == end_y and x < end_x)) and picture.at(x, y) != 0 and area.has(x, y) {
          any piece in pieces { piece.has(x, y) }
        }
      }
    }
}

// ### Links

spec fn Piece.meets(self, below: Piece, contact: Contact) -> Bool {
  @y + 1 == below.y
    and @set == below.set
    and @left < below.right + contact.slack
    and below.left < @right + contact.slack
}

// Whether each of the first few pieces is linked with those that it meets above.
spec fn links_all(links: UnionFind, pieces: [Piece], contact: Contact, count: Int) -> Bool {
  every n in 0..min(count, pieces.size) {
    every k in 0..n {
      if pieces[k].meets(pieces[n], contact) {
        links.smallest_in_set(k) == links.smallest_in_set(n)
      }
    }
  }
}

spec fn tag_of(tags: Tags, pieces: [Piece], n: Int) -> Int {
  if pieces.get(n) is some(piece) { tags.at(piece.left, piece.y) } else { 0 }
}

spec fn agree_where_met(tags: Tags, pieces: [Piece], contact: Contact) -> Bool {
  opaque

  every n in 0..pieces.size {
    every k in 0..n {
      if pieces[k].meets(pieces[n], contact) { tag_of(tags, pieces, k) == tag_of(tags, pieces, n) }
    }
  }
}

// Whether pieces are only linked through others that meet.
spec fn links_only(links: UnionFind, pieces: [Piece], contact: Contact) -> Bool {
  every tags: Tags {
    if agree_where_met(tags, pieces, contact) {
      every n in 0..pieces.size {
        tag_of(tags, pieces, links.smallest_in_set(n)) == tag_of(tags, pieces, n)
      }
    }
  }
}

proof fn one_more_link(
  links: UnionFind,
  before: UnionFind,
  pieces: [Piece],
  contact: Contact,
  k: Int,
  n: Int,
) {
  spec low = min(before.smallest_in_set(k), before.smallest_in_set(n))
  spec high = max(before.smallest_in_set(k), before.smallest_in_set(n))

  require 0 <= k < n < pieces.size, pieces[k].meets(pieces[n], contact)
  require links_all(before, pieces, contact, n), links_only(before, pieces, contact)
  require every j in 0..pieces.size {
    links.smallest_in_set(j)
      == if before.smallest_in_set(j) == high { low } else { before.smallest_in_set(j) }
  }

  claim links_all(links, pieces, contact, n), links_only(links, pieces, contact)
}

// ### Labels

proof fn same_along(
  tags: Tags,
  picture: Picture,
  area: Area,
  contact: Contact,
  piece: Piece,
  x: Int,
) {
  require follow(tags, picture, area, contact),
    is_piece(piece, picture, area),
    piece.left <= x < piece.right
  decreases x - piece.left
  claim tags.at(x, piece.y) == tags.at(piece.left, piece.y)

  if x > piece.left { same_along(tags, picture, area, contact, piece, x - 1) }
}

proof fn same_where_met(
  tags: Tags,
  picture: Picture,
  area: Area,
  contact: Contact,
  above: Piece,
  below: Piece,
) {
  require follow(tags, picture, area, contact), above.meets(below, contact)
  require is_piece(above, picture, area),
    is_piece(below, picture, area),
    above.left < above.right,
    below.left < below.right

  claim tags.at(above.left, above.y) == tags.at(below.left, below.y)

  x = min(max(above.left, below.left), below.right - 1)
  near_x = min(max(above.left, below.left), above.right - 1)
  same_along(tags, picture, area, contact, below, x)
  same_along(tags, picture, area, contact, above, near_x)
}

spec fn Labels.come_from(
  self,
  links: UnionFind,
  picture: Picture,
  area: Area,
  contact: Contact,
) -> Bool {
  are_pieces(@pieces, picture, area, 0, picture.height)
    and links_all(links, @pieces, contact, @pieces.size)
    and links_only(links, @pieces, contact)
    and every n, root in @roots { root == links.smallest_in_set(n) }
}

// Pixels that are in contact have one label.
proof fn in_contact(
  labels: Labels,
  links: UnionFind,
  picture: Picture,
  area: Area,
  contact: Contact,
  x: Int,
  y: Int,
  near_x: Int,
  near_y: Int,
) {
  require labels.come_from(links, picture, area, contact)
  require y - 1 <= near_y <= y,
    x - 1 <= near_x <= x + 1,
    near_x == x or near_y == y or contact is :corner
  require picture.at(x, y) != 0,
    picture.at(near_x, near_y) == picture.at(x, y),
    area.has(x, y),
    area.has(near_x, near_y)

  claim labels.label(near_x, near_y) == labels.label(x, y)
}

// Tags can't tell a pixel from the piece that it's labeled with.
proof fn tag_of_label(
  labels: Labels,
  links: UnionFind,
  picture: Picture,
  area: Area,
  contact: Contact,
  tags: Tags,
  pixel: Pixel,
) {
  require labels.come_from(links, picture, area, contact), follow(tags, picture, area, contact)
  require labels.label(pixel.x, pixel.y) >= 0

  claim tags.at(pixel.x, pixel.y) == tag_of(tags, labels.pieces, labels.label(pixel.x, pixel.y))

  pieces = labels.pieces
  prove every n in 0..pieces.size {
    every k in 0..n {
      if pieces[k].meets(pieces[n], contact) { tag_of(tags, pieces, k) == tag_of(tags, pieces, n) }
    }
  } by {
    same_where_met(tags, picture, area, contact, pieces[k], pieces[n])
  }

  own = piece_at(pieces, pixel.x, pixel.y)
  same_along(tags, picture, area, contact, pieces[own], pixel.x)
}

proof fn all_labels(
  labels: Labels,
  links: UnionFind,
  picture: Picture,
  area: Area,
  contact: Contact,
) {
  require labels.come_from(links, picture, area, contact)
  claim labels.are_of(picture, area, contact)

  prove every pixel: Pixel {
    (labels.label(pixel.x, pixel.y) >= 0)
      == (picture.at(pixel.x, pixel.y) != 0 and area.has(pixel.x, pixel.y))
  }

  as_tags = Tags(picture, (x, y) => labels.label(x, y))
  prove every y in 0..picture.height {
    every x in 0..picture.width {
      every near_y in y - 1..y + 1 {
        every near_x in x - 1..x + 2 {
          if are_in_contact(picture, area, contact, x, y, near_x, near_y) {
            as_tags.at(near_x, near_y) == as_tags.at(x, y)
          }
        }
      }
    }
  } by {
    in_contact(labels, links, picture, area, contact, x, y, near_x, near_y)
  }

  prove every one: Pixel {
    every other: Pixel {
      if labels.label(one.x, one.y) >= 0 and labels.label(other.x, other.y) >= 0 {
        (labels.label(one.x, one.y) == labels.label(other.x, other.y))
          == are_joined(picture, area, contact, one, other)
      }
    }
  } by {
    if labels.label(one.x, one.y) == labels.label(other.x, other.y) {
      prove every tags: Tags {
        if follow(tags, picture, area, contact) {
          tags.at(one.x, one.y) == tags.at(other.x, other.y)
        }
      } by {
        tag_of_label(labels, links, picture, area, contact, tags, one)
        tag_of_label(labels, links, picture, area, contact, tags, other)
      }
    }
  }
}
