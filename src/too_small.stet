// Decides which regions are too small to feel.
import parallel
import ./narrows
import ./paper { Dpi, Mm, Scale }
import ./raster
import ./regions { Region }
import ./runs { Plan }
import ./textures { Texture }

pub type MinPatch = Mm where 1 <= it <= 100

// A solid mark can be felt if it's as wide as a braille dot.
const min_solid_patch: Mm = 1.5

// A region's patch is the side of the largest square of texture that the gutter leaves in it.
pub data SmallRegion { region: Region, patch: Mm, needed: Mm }

// How the map is printed, and the smallest patch that the reader can feel.
pub data Gauge { scale: Scale, dpi: Dpi, margin: Size, min_patch: MinPatch }

fn Gauge.patch(self, region: Region) -> Mm {
  paper.millimeters(max(@scale.dots_within(region.square) - 2 * @margin, 0), @dpi)
}

// A finger can't recognize a pattern until it repeats.
fn Gauge.needed(self, texture: Texture) -> Mm {
  if texture is :solid { min_solid_patch } else { max(@min_patch, texture.spacing * 2) }
}

// Whether a square of the plan's pixels leaves `length` of texture on paper, inside its gutter.
// Only whole dots count, and an inch is 2,540 of a length's units.
spec fn Gauge.leaves(self, square: Int, length: Mm) -> Bool {
  (square * @scale.width / @scale.plan_width - 2 * @margin) * 2540 >= length.units * @dpi
}

// The rule on size, for a region whose largest square has this side.
pub spec fn Gauge.can_feel(self, square: Int, texture: Texture) -> Bool {
  if texture is :solid { return @leaves(square, 1.5) }
  @leaves(square, @min_patch) and @leaves(square, texture.spacing * 2)
}

// Returns none if the region can be felt.
pub fn Gauge.check(self, region: Region, texture: Texture) -> SmallRegion? {
  // A region is never passed if its largest square is no wider on paper than the gutter.
  claim if Int(region.square) * @scale.width <= 2 * @margin * @scale.plan_width {
    result is not none
  }

  claim (result is none) == @can_feel(region.square, texture)
  claim if result is some(small) { small.region == region and small.patch < small.needed }

  (patch, needed) = (@patch(region), @needed(texture))
  if patch < needed { SmallRegion { region, patch, needed } } else { none }
}

// A region with a square this large can be felt, whatever its texture.
fn Gauge.ample_square(self) -> Size {
  claim every texture: Texture {
    every square in result..=raster.max_side { @can_feel(square, texture) }
  }

  most_needed = Texture.all.map(texture => @needed(texture)).max() else panic("there are textures")
  @scale.pixels_spanning(paper.dots_covering(most_needed, @dpi) + 2 * @margin)
}

// The regions, and then their narrow parts. A square that's ample isn't measured any further.
pub fn Gauge.places(self, plan: Plan) -> Set<Region> {
  proved require plan.picture().is_full()

  ample = @ample_square()
  (narrow, whole) = parallel.both_complete(
    () => regions.find(narrows.find(plan, @scale.pixels_spanning(@margin)), ample),
    () => regions.find(plan, ample),
  )

  // A region that's narrow all over is found both ways, and listed once.
  var places = Set.of(whole)
  places.extend(narrow)
  places
}

// The places that are too small. `assigned` has a texture for each feature.
pub fn Gauge.list(self, places: Set<Region>, assigned: [Texture]) -> List<SmallRegion> {
  claim every region in places {
    @can_feel(region.square, assigned[region.feature])
      or any small in result { small.region == region }
  }

  claim every small in result {
    places.has(small.region) and not @can_feel(small.region.square, assigned[small.region.feature])
  }

  places.filter_map(region => @check(region, assigned[region.feature]))
}
