import ./samples { AnyPlan }

test "a row has no empty runs, and no two neighbors with one set" {
  var row = List<Run>()
  for (end, set) in [(0, 1), (2, 2), (2, 4), (5, 2), (3, 1), (6, 0)] {
    add(edit row, u16(end), u16(set))
  }

  expect row == [Run { end: 5, set: 2 }, Run { end: 6, set: 0 }]
}

test "a union has each pixel's sets from both rows" (sample: AnyPlan) {
  plan = sample.features()
  var union = List<Run>()
  for y in 1..plan.height {
    (above, row) = (plan.row(y - 1), plan.row(y))
    unite(samples.row_runs(above), samples.row_runs(row), edit union)
    expect union == samples.row_runs(List.filled_by(plan.width, x => above[x] | row[x]))
  }
}
