// Finds the regions that the mark's clearing takes too much of: those that could be felt until
// then, and the small ones that lose their patch.
part proofs/covered

import ./features { Feature }
import ./gutters { Margins }
import ./joins { Area, Labels, Piece }
import ./lost
import ./mark { Mark }
import ./paper { Mm }
import ./pictures { Picture }
import ./plans
import ./raster { max_side }
import ./regions { Region }
import ./runs { Plan }
import ./sieve { Sieve }
import ./textures { Texture }
import ./too_small { Gauge, SmallRegion }

// `assigned` has a texture for each feature.
pub fn list(plan: Plan, placed: Mark, gauge: Gauge, assigned: [Texture]) -> List<SmallRegion> {
  require assigned.size <= features.max_features
  proved require plan.picture().is_full()

  near = placed.pixels(gauge.scale)

  // A region is safe if it keeps a pixel here. Of a feature that the clearing takes ink from,
  // that's just the bottom right pixel of each felt square that's spared.
  var safe = plan
  for feature, texture in assigned {
    invariant lost.is_part(safe.picture(), plan.picture())

    if texture is :blank | :line or not plans.has_in(plan, feature, near) { continue }
    spec before = safe.picture()
    corners =
      plans.merged(safe, all_but_corners(plan, feature, gauge.felt_side(texture)), :difference)
    safe =
      plans.without(corners, features.only(feature), spoiled(placed, gauge, gauge.needed(texture)))
    proof less_is_part(plan.picture(), before, corners.picture())
    proof less_is_part(plan.picture(), corners.picture(), safe.picture())
  }

  // A region that was too small to begin with is listed already.
  regions.find(lost.regions_without(plan, safe), max_side).filter_map(region => {
    texture = assigned[region.feature]
    if region.square < gauge.felt_side(texture) { return none }
    SmallRegion { region, patch: 0, needed: gauge.needed(texture) }
  })
}

// Keeps just the pixels of a feature that aren't at the bottom right of a square of it.
fn all_but_corners(plan: Plan, feature: Feature, side: Size) -> Plan {
  proved require plan.picture().is_full()

  corners = Sieve {
    set: features.only(feature),
    square: Margins { before: side - 1, after: 0 },
    inset: side - 1,
    reach: Margins { before: 0, after: 0 },
  }

  sieve.sift(plan, [corners])
}

// The small regions in which the clearing leaves no square as large as their patch. `found` has all
// of the plan's regions.
pub fn erased(
  plan: Plan,
  found: [Region],
  placed: Mark,
  gauge: Gauge,
  assigned: [Texture],
) -> List<Region> {
  // A region is known by its box. Two that had the same one would have to cross.
  var at_risk = Map<Area, SmallRegion>(), around: Area? = none
  near = placed.pixels(gauge.scale)
  for region in found {
    Region { feature, left, top, right, bottom, .. } = region
    box = Area { left, top, right, bottom }
    if assigned[feature] is :blank | :line or box.overlap(near).is_empty() { continue }
    if gauge.check(region, assigned[feature]) is some(small) and small.patch > 0 {
      at_risk[box] = small
      around = box.hull(around else box)
    }
  }

  Labels(plan, around else return [], :side).groups().filter_map(pieces => {
    box = box_of(pieces)
    small = try at_risk.get(box)
    side = gauge.side_leaving(small.patch)
    if has_square(pieces, box, side, spoiled(placed, gauge, small.patch)) { return none }
    small.region
  })
}

fn box_of(pieces: [Piece]) -> Area {
  var box = pieces[0].area()
  for piece in pieces { box = box.hull(piece.area()) }

  box
}

// Whether some pieces hold a square whose bottom right pixel is outside `ruled_out`.
fn has_square(pieces: [Piece], box: Area, side: Int, ruled_out: Area) -> Bool {
  // For each column, the latest rows in which it has had `side` pixels that end there.
  var stacks = List.filled(box.right - box.left, Stack { top: 0, bottom: 0 })
  for piece in pieces {
    for x in piece.left + side - 1..piece.right {
      edit stack = stacks[x - box.left]
      if stack.bottom != piece.y { stack.top = piece.y }
      stack.bottom = piece.y + 1
      if stack.bottom - stack.top >= side and not ruled_out.contains(x, piece.y) { return true }
    }
  }

  false
}

type Stack { top: Int, bottom: Int }

// The bottom right pixels of the smallest squares with this patch that have no room for it and
// their margin on any side of the clearing.
fn spoiled(placed: Mark, gauge: Gauge, patch: Mm) -> Area {
  Gauge { scale, dpi, margin, .. } = gauge
  room = placed.clearing.grown(margin + paper.dots_covering(patch, dpi))
  side = gauge.side_leaving(patch)
  Area {
    left: if room.left < 0 { 0 } else { scale.pixel_under(room.left) + side },
    top: if room.top < 0 { 0 } else { scale.pixel_under(room.top) + side },
    right: scale.pixel_under(room.right - 1),
    bottom: scale.pixel_under(room.bottom - 1),
  }
}
