// Finds the regions that the mark's clearing takes too much of. A region is *spoiled* if the
// clearing leaves no square of it with the patch that it needs, or with the patch that it has if
// that's less. One that could be felt until then is *covered*, and a small one loses its patch.
import parallel
import ./features { FeatureSet }
import ./joins { Area, Labels, Piece }
import ./mark { Mark }
import ./paper { Mm }
import ./plans
import ./regions { Region }
import ./runs { Plan, Run, is_row, width_of }
import ./textures { Texture }
import ./too_small { Gauge, SmallRegion, Survey }
import ./window { RecentRows }

// Takes the patch from each row of the survey whose region or narrow part is spoiled, and returns
// the regions that are covered. `assigned` has a texture for each feature.
pub fn apply(
  placed: Mark,
  plan: Plan,
  edit survey: Survey,
  gauge: Gauge,
  assigned: [Texture],
) -> List<SmallRegion> {
  claim too_small.have_same_regions(survey.small, old survey.small),
    too_small.are_all(result, :covered)

  (whole, parts) = parallel.both_complete(
    () => spoiled(plan, survey.regions, placed, gauge, assigned),
    () => spoiled(survey.narrow, survey.parts, placed, gauge, assigned),
  )

  all = Set.of(whole + parts)
  for edit small in survey.small {
    if all.has(small.region) { small.patch = 0 }
  }

  whole.filter_map(region => {
    texture = assigned[region.feature]
    if gauge.check(region, texture) is not none { return none }
    SmallRegion { kind: :covered, region, patch: 0, needed: gauge.needed(texture) }
  })
}

// A region that may be spoiled, and the patch that it has to keep.
type AtRisk { region: Region, patch: Mm }

// Which of a plan's regions in `found` are spoiled, in the order of their first pixels.
fn spoiled(
  plan: Plan,
  found: [Region],
  placed: Mark,
  gauge: Gauge,
  assigned: [Texture],
) -> List<Region> {
  var at_risk = Map<Area, AtRisk>(), around: Area? = none
  near = placed.pixels(gauge.scale)
  for region in found {
    Region { feature, left, top, right, bottom, .. } = region
    (box, texture) = (Area { left, top, right, bottom }, assigned[feature])
    if texture is :blank | :line or box.overlap(near).is_empty() { continue }
    patch = gauge.check(region, texture)?.patch else gauge.needed(texture)
    at_risk[box] = AtRisk { region, patch }
    around = box.hull(around else box)
  }

  // A Region doesn't keep its pixels, so they're found again, and matched to it by their box. Two
  // regions that had the same box would have to cross.
  Labels(plan, around else return [], :side).groups_meeting(near).filter_map(pieces => {
    AtRisk { region, patch } = try at_risk.get(box_of(pieces))
    if has_square(pieces, gauge.side_leaving(patch), crowded(placed, gauge, patch)) { return none }
    region
  })
}

fn box_of(pieces: [Piece]) -> Area {
  var box = pieces[0].area()
  for piece in pieces { box = box.hull(piece.area()) }

  box
}

// The bottom right pixels of the smallest squares with this patch that have no room for it and
// their margin on any side of the clearing.
fn crowded(placed: Mark, gauge: Gauge, patch: Mm) -> Area {
  Gauge { scale, dpi, margin, .. } = gauge
  room = placed.clearing.grown(margin + paper.dots_covering(patch, dpi))
  side = gauge.side_leaving(patch)
  Area {
    left: if room.left < 0 { 0 } else { scale.pixel_under(room.left) + side },
    top: if room.top < 0 { 0 } else { scale.pixel_under(room.top) + side },
    right: scale.pixel_under(room.right - 1),
    bottom: scale.pixel_under(room.bottom - 1),
  }
}

// A pixel is wide if it and the `side - 1` pixels to its left are all in its region.
const wide: FeatureSet = 1
const not_wide: FeatureSet = 2

// Whether a region has a square whose bottom right pixel is outside `ruled_out`. That's a pixel
// that's wide, as are the `side - 1` above it. It works on runs, since a region can fill the plan.
fn has_square(pieces: [Piece], side: Size, ruled_out: Area) -> Bool {
  require side >= 1

  Area { top, right, .. } = box_of(pieces)
  rows = pieces.chunks_by(piece => piece.y).map(row => wide_pixels(row, side, u16(right)))
  widths = plans.of_rows(right, rows.size, rows)
  var recent = RecentRows(widths.width, side, proof_only(widths.picture()), 0)
  for n in 0..widths.height {
    recent.push(widths.row(n))
    if n + 1 < side { continue }
    (start, end) = if ruled_out.top <= top + n < ruled_out.bottom {
      (ruled_out.left, ruled_out.right)
    } else {
      (0, 0)
    }

    if plans.row_has(recent.union, wide, 0, start)
        or plans.row_has(recent.union, wide, end, right) {
      return true
    }
  }

  false
}

// The pieces are those of one row.
fn wide_pixels(pieces: [Piece], side: Size, width: u16) -> List<Run> {
  require every piece in pieces { piece.right <= width }
  claim is_row(result, width)

  var row = List<Run>()
  for piece in pieces {
    if piece.right - piece.left < side { continue }
    runs.add(edit row, u16(piece.left + side - 1), not_wide)
    runs.add(edit row, piece.right, wide)
  }

  runs.add(edit row, width, not_wide)
  row
}
