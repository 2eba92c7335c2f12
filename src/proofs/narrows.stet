part of narrows

// Whether a sieve catches just the erased pixels, in any picture.
spec fn sifts_erased(one: Sieve, margins: Margins) -> Bool {
  every picture: Picture {
    every y in 0..picture.height {
      every x in 0..picture.width {
        if picture.at(x, y) != 0 {
          one.catches(picture, x, y) == is_erased(picture, margins, x, y)
        }
      }
    }
  }
}

// Whether a sieve catches just the thin pixels of the features that have this side.
spec fn sifts_thin(one: Sieve, side: FeltSide, sides: [FeltSide]) -> Bool {
  every picture: Picture {
    every y in 0..picture.height {
      every x in 0..picture.width {
        every feature in 0..max_features {
          if picture.at(x, y) == features.only(feature) {
            one.catches(picture, x, y)
              == (feature < sides.size and sides[feature] == side and is_thin(picture, side, x, y))
          }
        }
      }
    }
  }
}

// A square is inside the plan, where margins may hang over its edges.
proof fn squares_by_margins(margins: Margins) {
  require margins.after == 0

  claim every picture: Picture {
    every y in 0..picture.height {
      every x in 0..picture.width {
        if picture.at(x, y) != 0 {
          is_square(picture, x, y, margins.before + 1)
            == (min(x, y) >= margins.before and gutters.is_inside(picture, margins, x, y))
        }
      }
    }
  }
}

proof fn caught_if_narrow(picture: Picture, margins: Margins, sides: [FeltSide], sieves: [Sieve]) {
  require picture.is_full()
  require any one in sieves { sifts_erased(one, margins) }
  require every side in sides {
    any one in sieves { sifts_thin(one, side, sides) }
  }

  require every one in sieves {
    sifts_erased(one, margins) or any side in sides { sifts_thin(one, side, sides) }
  }

  claim every y in 0..picture.height {
    every x in 0..picture.width {
      narrow_parts(picture, margins, sides).at(x, y)
        == if any one in sieves { one.catches(picture, x, y) } { picture.at(x, y) } else { 0 }
    }
  } by {
    prove picture.at(x, y) == features.only(features.first(picture.at(x, y)))
  }
}

// A narrow part has no felt square, since none of that would be thin, and some of it would be left.
pub proof fn has_no_square(
  picture: Picture,
  margins: Margins,
  sides: [FeltSide],
  feature: Feature,
  x: Int,
  y: Int,
  side: Int,
) {
  spec parts = narrow_parts(picture, margins, sides)

  require parts.at(x, y) == features.only(feature), feature < sides.size
  require side >= sides[feature], sides[feature] > margins.before + margins.after

  claim not is_square(parts, x, y, side)

  // This pixel of the square would be in no narrow part.
  if is_square(parts, x, y, side) {
    (middle_x, middle_y) = (x - margins.after, y - margins.after)
    prove parts.at(middle_x, middle_y) == parts.at(x, y)
    prove every near_y in y + 1 - side..y + 1 {
      every near_x in x + 1 - side..x + 1 {
        parts.at(near_x, near_y) == parts.at(x, y) and picture.at(near_x, near_y) == parts.at(x, y)
      }
    }

    prove is_square(picture, x, y, sides[feature])
    prove not is_thin(picture, sides[feature], middle_x, middle_y)
    prove gutters.is_inside(picture, margins, middle_x, middle_y)
    prove not is_erased(picture, margins, middle_x, middle_y)
  }
}
