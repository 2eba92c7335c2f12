// Decides which regions are too small to feel.
part proofs/too_small

import parallel
import ./features { max_features }
import ./gutters { Margins }
import ./narrows { FeltSide }
import ./paper { Dpi, Mm, Scale }
import ./pictures { Picture }
import ./raster { Side, max_side }
import ./region_rules { Pixel, has_square, is_region_of, is_some_region }
import ./regions { Region }
import ./runs { Plan }
import ./textures { Texture }

pub type MinPatch = Mm where 1 <= it <= 100

// A solid patch can be felt if it's as wide as a braille dot.
const min_solid_patch: Mm = 1.5

// Why a place is listed, in the order that too-small.csv has them.
pub type Kind =
  | small    // a region or a narrow part that can't be felt
  | lost     // what the line's strip takes
  | opening  // a narrow opening in the line
  | covered  // a region that the mark's clearing takes too much of

// A row of too-small.csv. Its patch is the side of the largest square of texture that's left in it.
pub data SmallRegion { kind: Kind, region: Region, patch: Mm, needed: Mm }

pub spec fn are_all(list: [SmallRegion], kind: Kind) -> Bool {
  every small in list { small.kind == kind }
}

// How the map is printed, and the smallest patch that the reader can feel.
pub data Gauge { scale: Scale, dpi: Dpi, margin: Side, min_patch: MinPatch }

fn Gauge.patch(self, region: Region) -> Mm {
  paper.millimeters(max(@scale.dots_within(region.square) - 2 * @margin, 0), @dpi)
}

// A finger can't recognize a pattern until it repeats.
pub fn Gauge.needed(self, texture: Texture) -> Mm {
  if texture is :solid { min_solid_patch } else { max(@min_patch, texture.spacing * 2) }
}

// Whether a square of the plan's pixels leaves `length` of texture on paper, inside its gutter.
// Only whole dots count, and an inch is 2,540 of a length's units.
spec fn Gauge.leaves(self, square: Int, length: Mm) -> Bool {
  (square * @scale.width / @scale.plan_width - 2 * @margin) * 2540 >= length.units * @dpi
}

// The rule on size, for a region whose largest square has this side.
pub spec fn Gauge.can_feel(self, square: Int, texture: Texture) -> Bool {
  if texture is :solid { return @leaves(square, 1.5) }
  @leaves(square, @min_patch) and @leaves(square, texture.spacing * 2)
}

pub spec fn is_in_strip(picture: Picture, pixel: Pixel, assigned: [Texture]) -> Bool {
  any feature in 0..min(assigned.size, max_features) {
    picture.at(pixel.x, pixel.y) == features.only(feature) and assigned[feature] is :line
  }
}

// The plain version: whether a pixel's region has any square that can be felt in its texture. A
// line's strip can always be felt.
pub spec fn Gauge.is_felt(self, picture: Picture, pixel: Pixel, assigned: [Texture]) -> Bool {
  is_in_strip(picture, pixel, assigned) or any feature in 0..min(assigned.size, max_features) {
    picture.at(pixel.x, pixel.y) == features.only(feature) and any side in 0..=max_side {
      has_square(picture, pixel, side) and @can_feel(side, assigned[feature])
    }
  }
}

// Whether a list has each region and each narrow part that can't be felt, and nothing else.
pub spec fn Gauge.is_the_list(
  self,
  list: [SmallRegion],
  picture: Picture,
  assigned: [Texture],
) -> Bool {
  narrow = @narrow_parts(picture, assigned)
  @has_all(list, picture, assigned) and @has_all(list, narrow, assigned) and every small in list {
    @is_too_small(small.region, picture, assigned) or @is_too_small(small.region, narrow, assigned)
  }
}

pub spec fn have_same_regions(list: [SmallRegion], other: [SmallRegion]) -> Bool {
  list.size == other.size and every n, small in list {
    (small.kind, small.region) == (other[n].kind, other[n].region)
  }
}

spec fn Gauge.narrow_parts(self, picture: Picture, assigned: [Texture]) -> Picture {
  narrows.narrow_parts(picture, @plan_margins(), assigned.map(texture => @felt_side(texture)))
}

spec fn Gauge.has_all(self, list: [SmallRegion], picture: Picture, assigned: [Texture]) -> Bool {
  every y in 0..picture.height {
    every x in 0..picture.width {
      picture.at(x, y) == 0 or @is_felt(picture, Pixel { x, y }, assigned) or any small in list {
        is_region_of(small.region, picture, Pixel { x, y }, max_side)
      }
    }
  }
}

spec fn Gauge.is_too_small(self, region: Region, picture: Picture, assigned: [Texture]) -> Bool {
  any y in 0..picture.height {
    any x in 0..picture.width {
      is_region_of(region, picture, Pixel { x, y }, max_side)
        and not @is_felt(picture, Pixel { x, y }, assigned)
    }
  }
}

// Returns none if the region can be felt.
pub fn Gauge.check(self, region: Region, texture: Texture) -> SmallRegion? {
  // A region is never passed if its largest square is no wider on paper than the gutter.
  claim if Int(region.square) * @scale.width <= 2 * @margin * @scale.plan_width {
    result is not none
  }

  claim (result is none) == @can_feel(region.square, texture)
  claim if result is some(small) { small.region == region and small.patch < small.needed }

  (patch, needed) = (@patch(region), @needed(texture))
  if patch < needed { SmallRegion { kind: :small, region, patch, needed } } else { none }
}

// The side of a texture's felt square, which is the smallest that passes the rule on size.
pub fn Gauge.felt_side(self, texture: Texture) -> FeltSide {
  claim never panics
  claim every side: Int { @can_feel(side, texture) == (side >= result) }

  @side_leaving(@needed(texture))
}

// The side of the smallest square of the plan's pixels that has this patch inside its gutter.
pub fn Gauge.side_leaving(self, patch: Mm) -> Int {
  @scale.pixels_spanning(paper.dots_covering(patch, @dpi) + 2 * @margin)
}

// A region with a square this large can be felt, whatever its texture.
fn Gauge.ample_square(self) -> Size {
  claim @is_ample(result)

  Texture.all.map(texture => @felt_side(texture)).max() else panic("there are textures")
}

// Whether the gutter is sure to leave a dot of the square that these margins make, even where the
// sheet's edge cuts one of them off.
pub spec fn Gauge.leaves_a_dot(self, margins: Margins) -> Bool {
  (pixels, dots) = (@scale.plan_width, @scale.width)
  (margins.before + 1 + margins.after) * dots >= (2 * @margin + 1) * pixels
    and (margins.before + 1) * dots >= (@margin + 1) * pixels
    and (margins.after + 1) * dots > @margin * pixels
}

// The gutter's margins in the plan's pixels, rounded up. Their square has to be large enough that
// it's sure to leave a dot in print. But whatever is narrower has to be too small to feel, or it
// would pass, and take with it the erased parts that are joined to it.
pub fn Gauge.plan_margins(self) -> Margins {
  claim never panics
  claim @leaves_a_dot(result), result.after <= result.before <= @scale.pixels_spanning(@margin + 1)
  claim every texture: Texture {
    every side in 0..=result.before + result.after { not @can_feel(side, texture) }
  }

  thinnest = paper.dots_covering(min(min_solid_patch, @min_patch), @dpi)
  least = @scale.pixels_spanning(2 * @margin + 1)
  most = @scale.pixels_spanning(2 * @margin + thinnest)
  side = (2 * @scale.pixels_spanning(@margin) + 1).clamp(least, most)

  // Along the sheet's edge, one margin has to leave a dot by itself.
  before = max(side / 2, @scale.pixels_spanning(@margin + 1) - 1)
  prove (most - 1) * @scale.width < (2 * @margin + thinnest) * @scale.plan_width
  prove every narrower in 0..side {
    narrower * @scale.width / @scale.plan_width < 2 * @margin + thinnest
  }

  Margins { before, after: side - 1 - before }
}

// A plan's measures. A square that's ample isn't measured any further.
pub data Survey {
  small: List<SmallRegion>,  // the regions that are too small, and then the narrow parts
  regions: List<Region>,     // all those that have any patch, whether or not it's enough
  parts: List<Region>,       // the narrow parts that have any patch
  narrow: Plan,              // empty but for the narrow parts
}

// `assigned` has a texture for each feature.
pub fn Gauge.survey(self, plan: Plan, assigned: [Texture]) -> Survey {
  proved require plan.picture().is_full()
  claim @is_the_list(result.small, plan.picture(), assigned), are_all(result.small, :small)

  (ample, sides) = (@ample_square(), assigned.map(texture => @felt_side(texture)))
  ((all_parts, narrow), all_regions) = parallel.both_complete(
    () => {
      found = narrows.find(plan, @plan_margins(), sides)
      (regions.find(found, ample), found)
    },
    () => regions.find(plan, ample),
  )

  // A region that's narrow all over is found both ways, and listed once.
  var places = Set.of(all_regions)
  places.extend(all_parts)

  // A grainy plan has millions of specks, so the lists of them aren't kept.
  (whole, parts) = (@with_patches(all_regions), @with_patches(all_parts))
  small = places.filter_map(region => {
    texture = assigned[region.feature]
    if texture is :line { none } else { @check(region, texture) }
  })

  proof the_list(self, places, small, plan.picture(), assigned, ample)
  Survey { small, regions: whole, parts, narrow }
}

fn Gauge.with_patches(self, found: [Region]) -> List<Region> {
  least = @side_leaving(0.01)
  found.filter(region => region.square >= least)
}
