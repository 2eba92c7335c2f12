// Makes plans out of other plans.
import parallel
import ./features { Feature, FeatureSet }
import ./joins { Area }
import ./raster { Side }
import ./runs { Merge, Plan, Rows, Run, band_rows, is_row, set_at, start_of, width_of }

pub fn of_rows(width: Side, height: Side, rows: [List<Run>]) -> Plan {
  proved require rows.size == height, every row in rows { is_row(row, width) }
  claim result.width == width, result.height == height
  claim every y, row in rows { result.picture().has_row(y, row) }

  bands = List.filled_by(height.ceil_div(band_rows), n => {
    band_of(rows[n * band_rows..min((n + 1) * band_rows, height)])
  })

  Plan(width, height, bands)
}

fn band_of(rows: [List<Run>]) -> Rows<Run> {
  claim result.starts.size == rows.size + 1, every y, row in rows { result.line(y) == row }

  var band = Rows<Run> {}
  for row in rows { band.push(row) }

  band
}

// Merges each pixel's sets in two plans of one size.
pub fn merged(first: Plan, second: Plan, merge: Merge) -> Plan {
  require first.width == second.width, first.height == second.height
  claim result.width == first.width, result.height == first.height
  claim every y in 0..first.height {
    every x in 0..first.width {
      result.picture().at(x, y) == merge.of(first.picture().at(x, y), second.picture().at(x, y))
    }
  }

  rows = parallel.filled_by(first.height, y => runs.merged(first.row(y), second.row(y), merge))
  of_rows(first.width, first.height, rows)
}

// Keeps just the features of a set.
pub fn only(plan: Plan, set: FeatureSet) -> Plan {
  claim result.width == plan.width, result.height == plan.height
  claim every y in 0..plan.height {
    every x in 0..plan.width { result.picture().at(x, y) == (plan.picture().at(x, y) & set) }
  }

  others = [Run { end: u16(plan.width), set: ~set }]
  rows = parallel.filled_by(plan.height, y => runs.merged(plan.row(y), others, :difference))
  of_rows(plan.width, plan.height, rows)
}

// Whether a feature has a pixel in an area.
pub fn has_in(plan: Plan, feature: Feature, area: Area) -> Bool {
  spec picture = plan.picture()
  claim result == any y in area.top..area.bottom {
    any x in area.left..area.right { picture.at(x, y) == features.only(feature) }
  }

  for y in max(area.top, 0)..min(area.bottom, plan.height) {
    if row_has(plan.row(y), features.only(feature), area.left, area.right) { return true }
  }

  false
}

pub fn row_has(row: [Run], set: FeatureSet, left: Int, right: Int) -> Bool {
  proved require is_row(row, width_of(row)), set != 0
  claim result == any x in left..right { set_at(row, x) == set }

  var start = 0
  for n, run in row {
    invariant start == start_of(row, n),
      every x in left..min(start, right) { set_at(row, x) != set }

    proof runs.pixels_of_run(row, n)
    if run.set == set and max(start, left) < min(run.end, right) { return true }

    start = run.end
  }

  false
}
