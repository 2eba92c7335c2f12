// Finds the regions that are large enough to feel, until the mark's clearing takes too much of
// them.
part proofs/covered

import ./features { Feature }
import ./gutters { Margins }
import ./joins { Area }
import ./lost
import ./mark { Mark }
import ./paper
import ./pictures { Picture }
import ./plans
import ./raster { max_side }
import ./regions
import ./runs { Plan }
import ./sieve { Sieve }
import ./textures { Texture }
import ./too_small { Gauge, SmallRegion }

// `assigned` has a texture for each feature.
pub fn list(plan: Plan, placed: Mark, gauge: Gauge, assigned: [Texture]) -> List<SmallRegion> {
  require assigned.size <= features.max_features
  proved require plan.picture().is_full()

  near = placed.pixels(gauge.scale)

  // A region is safe if it keeps a pixel here. Of a feature that the clearing takes ink from,
  // that's just the bottom right pixel of each felt square that's spared.
  var safe = plan
  for feature, texture in assigned {
    invariant lost.is_part(safe.picture(), plan.picture())

    if texture is :blank | :line or not plans.has_in(plan, feature, near) { continue }
    spec before = safe.picture()
    corners =
      plans.merged(safe, all_but_corners(plan, feature, gauge.felt_side(texture)), :difference)
    safe = plans.without(corners, features.only(feature), spoiled(placed, gauge, texture))
    proof less_is_part(plan.picture(), before, corners.picture())
    proof less_is_part(plan.picture(), corners.picture(), safe.picture())
  }

  // A region that was too small to begin with is listed already.
  regions.find(lost.regions_without(plan, safe), max_side).filter_map(region => {
    texture = assigned[region.feature]
    if region.square < gauge.felt_side(texture) { return none }
    SmallRegion { region, patch: 0, needed: gauge.needed(texture) }
  })
}

// Keeps just the pixels of a feature that aren't at the bottom right of a square of it.
fn all_but_corners(plan: Plan, feature: Feature, side: Size) -> Plan {
  proved require plan.picture().is_full()

  corners = Sieve {
    set: features.only(feature),
    square: Margins { before: side - 1, after: 0 },
    inset: side - 1,
    reach: Margins { before: 0, after: 0 },
  }

  sieve.sift(plan, [corners])
}

// The bottom right pixels of the felt squares that have no room for their margin and their patch on
// any side of the clearing.
fn spoiled(placed: Mark, gauge: Gauge, texture: Texture) -> Area {
  Gauge { scale, dpi, margin, .. } = gauge
  room = placed.clearing.grown(margin + paper.dots_covering(gauge.needed(texture), dpi))
  side = gauge.felt_side(texture)
  Area {
    left: if room.left < 0 { 0 } else { scale.pixel_under(room.left) + side },
    top: if room.top < 0 { 0 } else { scale.pixel_under(room.top) + side },
    right: scale.pixel_under(room.right - 1),
    bottom: scale.pixel_under(room.bottom - 1),
  }
}
