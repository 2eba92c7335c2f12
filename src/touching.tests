import ./paper { Dpi, Scale }
import ./plain
import ./samples { AnyPlan, RealPrint, SmallSide }
import ./too_small { Gauge }

type Distance = Int where 1 <= it <= 3

fn numbers(found: [Pair]) -> List<(Int, Int)> {
  found.map(pair => (Int(pair.first), Int(pair.second)))
}

fn reach(scale: Scale, dpi: Dpi, margin: Size) -> Size {
  Gauge { scale, dpi, margin, min_patch: 6 }.felt_side(:solid)
}

test "matches the plain version" (sample: AnyPlan, distance: Distance) {
  plan = sample.features()
  expect numbers(pairs(samples.as_runs(plan), distance)) == plain.touching(plan, distance)
}

test "features that are less than a felt wall apart on paper touch, at any scale" (
  sample: AnyPlan,
  width: SmallSide,
) {
  plan = sample.features()
  scale =
    Scale.to_width(plan.width, plan.height, min(width, 2 * plan.width)) else panic("it's small")
  found = numbers(pairs(samples.as_runs(plan), reach(scale, 150, 1)))
  for pair in plain.touching(plain.scaled(plan, scale.width), 2 + 9) { expect found.has(pair) }
}

test "it finds the plain version's pairs, and all that are printed, at real gutters and scales" {
  (dpi, zoom) = (each(300, 1200), each(samples.real_zooms))
  RealPrint { plan, scale, margin, .. } = samples.real_print(dpi, zoom, 0)
  found = numbers(pairs(samples.as_runs(plan), reach(scale, dpi, margin)))
  expect found == plain.touching(plan, reach(scale, dpi, margin))
  for pair in plain.touching(
    plain.scaled(plan, scale.width),
    2 * margin + (15 * dpi).ceil_div(254),
  ) {
    expect found.has(pair)
  }
}

test "a wall parts two regions only if it can be felt" {
  // A pixel is four dots, and the wall needs eleven.
  scale = Scale.to_width(5, 1, 20) else panic("it's small")
  expect numbers(pairs(samples.as_runs(samples.drawn(["02211"])), reach(scale, 150, 1)))
    == [(0, 1), (0, 2), (1, 2)]
  expect numbers(pairs(samples.as_runs(samples.drawn(["02221"])), reach(scale, 150, 1)))
    == [(0, 2), (1, 2)]
}

test "regions that meet at a corner touch" {
  expect numbers(pairs(samples.as_runs(samples.drawn(["10", "02"])), 1)).has((1, 2))
}

test "regions touch across the seam between two bands" {
  (top, gap) = (min_band_rows - each(1..=4), each(2, 3))
  plan = plain.raster(1, min_band_rows + 5, (_, y) => {
    if y <= top { u16(1) } else if y <= top + gap { 4 } else { 2 }
  })

  expect numbers(pairs(samples.as_runs(plan), 3)).has((0, 1)) == (gap == 2)
}
