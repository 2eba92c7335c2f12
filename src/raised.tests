import ./paper { Scale }
import ./plain
import ./samples { AnyPlan }

test "a length is rounded up to dots, and then to pixels" {
  scale = Scale.to_width(400, 200, 1181) else panic("it's small")
  gauge = Gauge { scale, dpi: 300, margin: 12, min_patch: 6 }
  expect Line(1, 1.5, gauge) == Line { feature: 1, spread: 3, reach: 8, gap: 19 }
  expect Line(1, 0.5, gauge) == Line { feature: 1, spread: 1, reach: 6, gap: 15 }
}

test "the strip and its white sides match the plain version" (sample: AnyPlan) {
  (drawn, spread) = (sample.features(), each(0, 2))
  line = Line { feature: 1, spread, reach: spread + 1 + sample.seed % 5, gap: 1 }
  Strip { plan, bare, .. } = line.raise(samples.as_runs(drawn))
  expect samples.as_pixels(plan) == plain.with_strip(drawn, 2, line.reach)

  (black, strip) = (plain.spread(drawn, spread), plain.spread(drawn, line.reach))
  expect samples.as_pixels(bare) == plain.raster(drawn.width, drawn.height, (x, y) => {
    plain.pixel(strip, x, y) & ~plain.pixel(black, x, y) & 2
  })
}
