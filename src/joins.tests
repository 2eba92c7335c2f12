import random
import ./plain
import ./plans
import ./samples { AnyPlan }

test "a corner joins two pixels only if it's asked to" {
  plan = samples.as_runs(samples.drawn(["010", "101"]))
  (by_sides, by_corners) =
    (Labels(plan, Area.of(plan), :side), Labels(plan, Area.of(plan), :corner))
  expect by_sides.at(0, 1) != by_sides.at(2, 1) and by_corners.at(0, 1) == by_corners.at(2, 1)
  expect by_corners.at(0, 0) != by_corners.at(1, 0)
}

test "a path has to stay inside the area" {
  plan = samples.as_runs(samples.drawn(["101", "101", "111"]))
  bottom = each(2, 3)
  labels = Labels(plan, Area { ..Area.of(plan), bottom }, :corner)
  expect (labels.at(0, 0) == labels.at(2, 0)) == (bottom == 3)
}

test "labels are a flood fill's, in the same order" (sample: AnyPlan, contact: Contact) {
  var rng = random.new(sample.seed)
  (left, top) = (rng.below(20) - 10, rng.below(20) - 10)
  area = Area { left, top, right: left + rng.below(90), bottom: top + rng.below(90) }
  speckled = plain.raster(sample.width, sample.height, (_, _) => u16(rng.below(3)))
  picture =
    each(speckled, samples.as_pixels(plans.only(samples.as_runs(sample.features()), 0xfffe)))
  labels = Labels(samples.as_runs(picture), area, contact)

  inside = plain.raster(picture.width, picture.height, (x, y) => {
    if left <= x < area.right and top <= y < area.bottom { plain.pixel(picture, x, y) } else { 0 }
  })

  found = plain.raster(picture.width, picture.height, (x, y) => labels.at(x, y) else -1).pixels
  used = Set.of(found.filter(label => label >= 0)).keys()
  expect used.is_sorted() and used.all(label => label < labels.limit())
  expect found.map(label => used.find(label) else -1)
    == plain.numbers(inside, contact is :corner).pixels
}
