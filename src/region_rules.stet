// What a region and its measures are, a pixel at a time. The claims compare the fast code with
// this, so it must never call that code.
import ./features
import ./pictures { Picture }
import ./regions { Region }

pub spec data Pixel { x: Int, y: Int }

// A number for each pixel.
pub spec data Tags { rows: List<List<Int>> }

pub spec fn Tags.new(picture: Picture, tag: fn(Int, Int) -> Int) -> Tags {
  opaque

  claim every y in 0..picture.height {
    every x in 0..picture.width { result.at(x, y) == tag(x, y) }
  }

  Tags {
    rows: range_list(0, picture.height).map(y => range_list(0, picture.width).map(x => tag(x, y))),
  }
}

pub spec fn Tags.at(self, x: Int, y: Int) -> Int {
  opaque

  if 0 <= y < @rows.size and 0 <= x < @rows[y].size { @rows[y][x] } else { 0 }
}

// Whether pixels of one feature that share a side always have the same tag.
pub spec fn Tags.follow(self, picture: Picture) -> Bool {
  every y in 0..picture.height {
    every x in 0..picture.width { @follow_at(picture, x, y) }
  }
}

pub spec fn Tags.follow_at(self, picture: Picture, x: Int, y: Int) -> Bool {
  own = picture.at(x, y)
  own == 0
    or ((picture.at(x - 1, y) != own or @at(x - 1, y) == @at(x, y))
      and (picture.at(x, y - 1) != own or @at(x, y - 1) == @at(x, y)))
}

// Two pixels are in one region if no such tags can tell them apart. That's so just when a path of
// their feature leads from one to the other, side to side.
pub spec fn are_joined(picture: Picture, first: Pixel, x: Int, y: Int) -> Bool {
  opaque

  picture.at(first.x, first.y) != 0
    and picture.at(x, y) == picture.at(first.x, first.y)
    and every tags: Tags {
      if tags.follow(picture) { tags.at(first.x, first.y) == tags.at(x, y) }
    }
}

// Whether a pixel is the bottom right corner of a square of its feature.
pub spec fn is_square(picture: Picture, x: Int, y: Int, side: Int) -> Bool {
  every inside_y in y + 1 - side..y + 1 {
    every inside_x in x + 1 - side..x + 1 { picture.at(inside_x, inside_y) == picture.at(x, y) }
  }
}

// Whether a pixel's region is the one described, with its square measured up to a side of `enough`.
pub spec fn is_region_of(region: Region, picture: Picture, pixel: Pixel, enough: Int) -> Bool {
  is_reached(region, picture, pixel) and region.square <= enough and every y in 0..picture.height {
    every x in 0..picture.width {
      if are_joined(picture, pixel, x, y) { covers(region, picture, x, y, enough) }
    }
  }
}

// Nothing is overstated: the pixel's region does reach all four sides, and has such a square.
pub spec fn is_reached(region: Region, picture: Picture, pixel: Pixel) -> Bool {
  opaque

  picture.at(pixel.x, pixel.y) == features.only(region.feature)
    and (any y in 0..picture.height { are_joined(picture, pixel, region.left, y) })
    and (any y in 0..picture.height { are_joined(picture, pixel, region.right - 1, y) })
    and (any x in 0..picture.width { are_joined(picture, pixel, x, region.top) })
    and (any x in 0..picture.width { are_joined(picture, pixel, x, region.bottom - 1) })
    and has_square(picture, pixel, region.square)
}

pub spec fn has_square(picture: Picture, pixel: Pixel, side: Int) -> Bool {
  opaque

  any y in 0..picture.height {
    any x in 0..picture.width {
      are_joined(picture, pixel, x, y) and is_square(picture, x, y, side)
    }
  }
}

// Nothing is understated: this pixel is within the sides, and is the corner of no larger square.
pub spec fn covers(region: Region, picture: Picture, x: Int, y: Int, enough: Int) -> Bool {
  region.left <= x < region.right
    and region.top <= y < region.bottom
    and is_largest(picture, x, y, region.square, enough)
}

pub spec fn is_largest(picture: Picture, x: Int, y: Int, square: Int, enough: Int) -> Bool {
  opaque

  square >= enough or not is_square(picture, x, y, square + 1)
}

// Whether a list has every region of a picture, and nothing else.
pub spec fn are_regions_of(found: [Region], picture: Picture, enough: Int) -> Bool {
  (every y in 0..picture.height {
    every x in 0..picture.width {
      picture.at(x, y) == 0
        or any region in found { is_region_of(region, picture, Pixel { x, y }, enough) }
    }
  }) and every region in found { is_some_region(region, picture, enough) }
}

pub spec fn is_some_region(region: Region, picture: Picture, enough: Int) -> Bool {
  any y in 0..picture.height {
    any x in 0..picture.width { is_region_of(region, picture, Pixel { x, y }, enough) }
  }
}
