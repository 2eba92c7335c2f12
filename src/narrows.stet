// Finds the parts of regions that the gutter erases. A thin wall that's joined to a thick one
// belongs to a large region, yet in print it would feel like a doorway.
import ./features { FeatureSet }
import ./gutters { Margins }
import ./pictures { Picture }
import ./region_rules
import ./runs { Plan }
import ./sieve { Sieve }

// Three margins, since even a square corner loses two if it's turned on its point.
pub spec fn reach_of(margins: Margins) -> Int { 2 * margins.before + margins.after }

// The plain version: a pixel is kept if it's more than three margins from all that the gutter
// leaves of its feature.
pub spec fn narrow_parts(picture: Picture, margins: Margins) -> Picture {
  Picture(picture.width, picture.height, (x, y) => {
    is_near_enough = any near_y in y - reach_of(margins)..y + reach_of(margins) + 1 {
      is_left_near(picture, margins, picture.at(x, y), x, near_y)
    }

    if is_near_enough { 0 } else { picture.at(x, y) }
  })
}

// Whether the gutter leaves a pixel of this set within reach of column `x`, in row `y`.
spec fn is_left_near(picture: Picture, margins: Margins, set: FeatureSet, x: Int, y: Int) -> Bool {
  any near_x in x - reach_of(margins)..x + reach_of(margins) + 1 {
    picture.at(near_x, y) == set and gutters.is_inside(picture, margins, near_x, y)
  }
}

// A narrow part has no square as large as the margins make, or some of it would be left.
pub proof fn has_no_square(picture: Picture, margins: Margins, x: Int, y: Int, side: Int) {
  spec parts = narrow_parts(picture, margins)

  require parts.at(x, y) != 0, side > margins.before + margins.after

  claim not region_rules.is_square(parts, x, y, side)

  // This pixel of the square would be left, and so would be in no narrow part.
  if region_rules.is_square(parts, x, y, side) {
    (middle_x, middle_y) = (x - margins.after, y - margins.after)
    prove parts.at(middle_x, middle_y) == parts.at(x, y)
    prove every near_y in middle_y - margins.before..y + 1 {
      every near_x in middle_x - margins.before..x + 1 {
        parts.at(near_x, near_y) == parts.at(x, y) and picture.at(near_x, near_y) == parts.at(x, y)
      }
    }
  }
}

// Keeps just the pixels that are far from all that's left of their feature, once the margins are
// cleared along each boundary. The others become empty.
pub fn find(plan: Plan, margins: Margins) -> Plan {
  spec parts = narrow_parts(plan.picture(), margins)
  proved require plan.picture().is_full()
  claim result.picture() == parts, parts.has_no_mixes()

  narrow = erased_sieve(margins).sift(plan)
  proof pictures.same_pixels(narrow.picture(), parts)
  narrow
}

fn erased_sieve(margins: Margins) -> Sieve {
  reach = 2 * margins.before + margins.after
  Sieve {
    set: features.all,
    square: margins,
    inset: 0,
    reach: Margins { before: reach, after: reach },
  }
}
