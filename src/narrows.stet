// Finds the parts of regions that the gutter erases, or that are too thin to feel. A thin wall
// that's joined to a thick one belongs to a large region, yet in print it would feel like a
// doorway.
part proofs/narrows

import masks
import ./features { Feature, max_features }
import ./gutters { Margins }
import ./pictures { Picture }
import ./region_rules { is_square }
import ./runs { Plan }
import ./sieve { Sieve }

// The side of the smallest square of the plan's pixels that can be felt in some texture.
pub type FeltSide = Size where it >= 1

// The plain version keeps the pixels that are erased or thin. `sides` has one for each feature.
pub spec fn narrow_parts(picture: Picture, margins: Margins, sides: [FeltSide]) -> Picture {
  Picture(picture.width, picture.height, (x, y) => {
    is_narrow = is_erased(picture, margins, x, y)
      or any feature in 0..min(sides.size, max_features) {
        picture.at(x, y) == features.only(feature) and is_thin(picture, sides[feature], x, y)
      }

    if is_narrow { picture.at(x, y) } else { 0 }
  })
}

// Three margins, since even a square corner loses two if it's turned on its point.
pub spec fn reach_of(margins: Margins) -> Int { 2 * margins.before + margins.after }

// Whether a pixel is more than three margins from all that the gutter leaves of its feature.
pub spec fn is_erased(picture: Picture, margins: Margins, x: Int, y: Int) -> Bool {
  not any near_y in y - reach_of(margins)..y + reach_of(margins) + 1 {
    any near_x in x - reach_of(margins)..x + reach_of(margins) + 1 {
      picture.at(near_x, near_y) == picture.at(x, y)
        and gutters.is_inside(picture, margins, near_x, near_y)
    }
  }
}

// Whether no square of a pixel's feature, inside the plan, comes within half its side of the pixel.
pub spec fn is_thin(picture: Picture, side: Int, x: Int, y: Int) -> Bool {
  half = side.ceil_div(2)
  not any bottom in y - half..y + half + side {
    any right in x - half..x + half + side {
      picture.at(right, bottom) == picture.at(x, y) and is_square(picture, right, bottom, side)
    }
  }
}

// Keeps just the pixels that are erased or thin. The others become empty.
pub fn find(plan: Plan, margins: Margins, sides: [FeltSide]) -> Plan {
  spec parts = narrow_parts(plan.picture(), margins, sides)
  proved require plan.picture().is_full()
  claim result.picture() == parts, parts.has_no_mixes()

  // Features share a sieve if they have the same side, and there are only a few sides.
  var sieves = Set.of(sides).map(side => thin_sieve(side, sides))
  sieves.push(erased_sieve(margins))
  narrow = sieve.sift(plan, sieves)
  proof caught_if_narrow(plan.picture(), margins, sides, sieves)
  proof pictures.same_pixels(narrow.picture(), parts)
  narrow
}

fn erased_sieve(margins: Margins) -> Sieve {
  claim sifts_erased(result, margins)

  reach = 2 * margins.before + margins.after
  Sieve {
    set: features.all,
    square: margins,
    inset: 0,
    reach: Margins { before: reach, after: reach },
  }
}

// A square is known by its bottom right pixel, and the inset keeps it inside the plan.
fn thin_sieve(side: FeltSide, sides: [FeltSide]) -> Sieve {
  claim sifts_thin(result, side, sides)

  half = side.ceil_div(2)
  thin = Sieve {
    set: masks.bitmask_x16(feature => sides.get(feature) == side),
    square: Margins { before: side - 1, after: 0 },
    inset: side - 1,
    reach: Margins { before: half, after: half + side - 1 },
  }

  proof squares_by_margins(thin.square)
  thin
}
