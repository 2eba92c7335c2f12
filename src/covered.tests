import random
import ./mark { Spot }
import ./paper { Mm, Scale }
import ./plain
import ./raster
import ./samples { AnyPlan }

// The covered regions, with their squares measured in full, as the plain version's are. A survey
// measures them only until they're ample, which has to find the same ones.
fn list(plan: Plan, placed: Mark, gauge: Gauge, assigned: [Texture]) -> List<SmallRegion> {
  var survey = gauge.survey(plan, assigned)
  usual = apply(placed, plan, edit survey, gauge, assigned)
  survey.regions = regions.find(plan, raster.max_side)
  in_full = apply(placed, plan, edit survey, gauge, assigned)
  expect usual.map(small => Region { ..small.region, square: 0 })
    == in_full.map(small => Region { ..small.region, square: 0 })
  in_full
}

test "matches the plain version, with pixels from finer than a dot to larger than the mark" (
  sample: AnyPlan,
) {
  (plan, width) = (sample.features(), each(45, 70, 140))
  var rng = random.new(~sample.seed), assigned = Texture.all.map(texture => texture)
  rng.shuffle(edit assigned)
  assigned.truncate(features.max_features)
  scale = Scale.to_width(plan.width, plan.height, width) else panic("it's small")
  gauge = Gauge {
    scale,
    dpi: 150,
    margin: 1 + rng.below(3),
    min_patch: Mm.units(100 + rng.below(500)),
  }

  for _ in 0..8 {
    spot = Spot { x: rng.below(plan.width), y: rng.below(plan.height) }
    placed = mark.place(spot, gauge) catch _ { continue }
    needs = assigned.map(texture => paper.dots_covering(gauge.needed(texture), 150))
    expect list(samples.as_runs(plan), placed, gauge, assigned).map(small => small.region)
      == plain.covered(plan, width, gauge.margin, placed.clearing, assigned, needs)
  }
}

// A pixel is a dot, and a tenth of a millimeter. The clearing is from 100 to 200, along a plan
// that's 100 wide. A room needs 10 for its margin and 60 for its patch.
fn is_covered(start: Int, end: Int, is_upright: Bool, texture: Texture = :dots_fine) -> Bool {
  (width, height) = if is_upright { (100, 300) } else { (300, 100) }
  plan = plain.raster(width, height, (x, y) => {
    along = if is_upright { y } else { x }
    if start <= along < end { u16(2) } else { 1 }
  })

  scale = Scale.to_width(width, height, width) else panic("it's small")
  gauge = Gauge { scale, dpi: 254, margin: 10, min_patch: 6 }
  placed = mark.place(Spot { x: width / 2, y: height / 2 }, gauge)
  not list(samples.as_runs(plan), placed, gauge, [:blank, texture]).is_empty()
}

test "a room is covered unless its patch fits beside the clearing" {
  is_upright = each(false, true)
  expect is_covered(31, 269, is_upright)
  expect not is_covered(30, 269, is_upright) and not is_covered(31, 270, is_upright)
}

test "a room that's blank, or too small anyway, isn't covered" {
  expect is_covered(110, 190, false)
  expect not is_covered(110, 190, false, :blank) and not is_covered(111, 190, false)
}
