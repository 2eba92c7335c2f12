part of too_small

spec fn Gauge.is_ample(self, side: Int) -> Bool {
  every texture: Texture {
    every square in side..=max_side { @can_feel(square, texture) }
  }
}

// Whether these are the regions and the narrow parts, measured until they're ample.
spec fn Gauge.are_places(
  self,
  places: Set<Region>,
  picture: Picture,
  assigned: [Texture],
  enough: Int,
) -> Bool {
  narrow = @narrow_parts(picture, assigned)
  @is_ample(enough)
    and has_regions(places, picture, enough)
    and has_regions(places, narrow, enough)
    and every region in places {
      is_some_region(region, picture, enough) or is_some_region(region, narrow, enough)
    }
}

spec fn has_regions(places: Set<Region>, picture: Picture, enough: Int) -> Bool {
  every y in 0..picture.height {
    every x in 0..picture.width {
      picture.at(x, y) == 0
        or any region in places { is_region_of(region, picture, Pixel { x, y }, enough) }
    }
  }
}

spec fn Gauge.passes(self, region: Region, assigned: [Texture]) -> Bool {
  region.feature < assigned.size
    and (assigned[region.feature] is :line or @can_feel(region.square, assigned[region.feature]))
}

// It makes no difference to the verdict that an ample square is measured no further.
proof fn verdict(
  gauge: Gauge,
  region: Region,
  picture: Picture,
  pixel: Pixel,
  assigned: [Texture],
  enough: Int,
) {
  require is_region_of(region, picture, pixel, enough), gauge.is_ample(enough)
  require region.feature < assigned.size
  claim gauge.is_felt(picture, pixel, assigned) == gauge.passes(region, assigned)
  claim gauge.passes(region, assigned) or is_region_of(region, picture, pixel, max_side)

  if not gauge.passes(region, assigned) {
    prove region.square < enough
    prove every y in 0..picture.height {
      every x in 0..picture.width {
        if region_rules.are_joined(picture, pixel, x, y) {
          not region_rules.is_square(picture, x, y, region.square + 1)
            and region_rules.is_largest(picture, x, y, region.square, max_side)
        }
      }
    }
  }
}

spec fn Gauge.are_checked(
  self,
  places: Set<Region>,
  list: [SmallRegion],
  assigned: [Texture],
) -> Bool {
  (every region in places {
    region.feature < assigned.size
      and (@passes(region, assigned) or any small in list { small.region == region })
  })
    and every small in list {
      places.has(small.region) and not @passes(small.region, assigned)
    }
}

proof fn the_list(
  gauge: Gauge,
  places: Set<Region>,
  list: [SmallRegion],
  picture: Picture,
  assigned: [Texture],
  enough: Int,
) {
  require gauge.are_places(places, picture, assigned, enough),
    gauge.are_checked(places, list, assigned)
  claim gauge.is_the_list(list, picture, assigned)

  verdicts(gauge, places, list, picture, assigned, enough)
  verdicts(gauge, places, list, gauge.narrow_parts(picture, assigned), assigned, enough)
}

proof fn verdicts(
  gauge: Gauge,
  places: Set<Region>,
  list: [SmallRegion],
  picture: Picture,
  assigned: [Texture],
  enough: Int,
) {
  require gauge.is_ample(enough), has_regions(places, picture, enough)
  require gauge.are_checked(places, list, assigned)
  claim gauge.has_all(list, picture, assigned)
  claim every small in list {
    if is_some_region(small.region, picture, enough) {
      gauge.is_too_small(small.region, picture, assigned)
    }
  }

  prove every region in places {
    every y in 0..picture.height {
      every x in 0..picture.width {
        if is_region_of(region, picture, Pixel { x, y }, enough) {
          gauge.is_felt(picture, Pixel { x, y }, assigned) == gauge.passes(region, assigned)
            and (gauge.passes(region, assigned)
              or is_region_of(region, picture, Pixel { x, y }, max_side))
        }
      }
    }
  } by {
    verdict(gauge, region, picture, Pixel { x, y }, assigned, enough)
  }
}

// No narrow part can be felt, so each of its pixels is in a place that's listed.
pub proof fn narrow_part_is_listed(
  gauge: Gauge,
  list: [SmallRegion],
  picture: Picture,
  assigned: [Texture],
  pixel: Pixel,
) {
  spec margins = gauge.plan_margins()
  spec sides = assigned.map(texture => gauge.felt_side(texture))
  spec narrow = narrows.narrow_parts(picture, margins, sides)

  require gauge.is_the_list(list, picture, assigned), narrow.at(pixel.x, pixel.y) != 0
  require not is_in_strip(picture, pixel, assigned)

  claim any small in list {
    features.only(small.region.feature) == picture.at(pixel.x, pixel.y)
      and small.region.left <= pixel.x < small.region.right
      and small.region.top <= pixel.y < small.region.bottom
  }

  prove every feature in 0..min(assigned.size, max_features) {
    if narrow.at(pixel.x, pixel.y) == features.only(feature) {
      every side in sides[feature]..=max_side { not has_square(narrow, pixel, side) }
    }
  } by {
    prove sides[feature] == gauge.felt_side(assigned[feature]),
      gauge.can_feel(sides[feature], assigned[feature])
    prove every side in sides[feature]..=max_side { not has_square(narrow, pixel, side) } by {
      prove every y in 0..narrow.height {
        every x in 0..narrow.width {
          if region_rules.are_joined(narrow, pixel, x, y) {
            not region_rules.is_square(narrow, x, y, side)
          }
        }
      } by {
        narrows.has_no_square(picture, margins, sides, feature, x, y, side)
      }
    }
  }

  prove not gauge.is_felt(narrow, pixel, assigned)
  prove region_rules.are_joined(narrow, pixel, pixel.x, pixel.y)
}
