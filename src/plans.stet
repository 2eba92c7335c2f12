// Makes plans out of other plans.
import parallel
import ./features { FeatureSet }
import ./joins { Area }
import ./raster { Side }
import ./runs { Merge, Plan, Rows, Run, band_rows, is_row }

pub fn of_rows(width: Side, height: Side, rows: [List<Run>]) -> Plan {
  proved require rows.size == height, every row in rows { is_row(row, width) }
  claim result.width == width, result.height == height
  claim every y, row in rows { result.picture().has_row(y, row) }

  bands = List.filled_by(height.ceil_div(band_rows), n => {
    band_of(rows[n * band_rows..min((n + 1) * band_rows, height)])
  })

  Plan(width, height, bands)
}

fn band_of(rows: [List<Run>]) -> Rows<Run> {
  claim result.starts.size == rows.size + 1, every y, row in rows { result.line(y) == row }

  var band = Rows<Run> {}
  for row in rows { band.push(row) }

  band
}

// Merges each pixel's sets in two plans of one size.
pub fn merged(first: Plan, second: Plan, merge: Merge) -> Plan {
  require first.width == second.width, first.height == second.height
  claim result.width == first.width, result.height == first.height
  claim every y in 0..first.height {
    every x in 0..first.width {
      result.picture().at(x, y) == merge.of(first.picture().at(x, y), second.picture().at(x, y))
    }
  }

  rows = parallel.filled_by(first.height, y => runs.merged(first.row(y), second.row(y), merge))
  of_rows(first.width, first.height, rows)
}

// Keeps just the features of a set.
pub fn only(plan: Plan, set: FeatureSet) -> Plan {
  claim result.width == plan.width, result.height == plan.height
  claim every y in 0..plan.height {
    every x in 0..plan.width { result.picture().at(x, y) == (plan.picture().at(x, y) & set) }
  }

  others = [Run { end: u16(plan.width), set: ~set }]
  rows = parallel.filled_by(plan.height, y => runs.merged(plan.row(y), others, :difference))
  of_rows(plan.width, plan.height, rows)
}

// The features that have a pixel in an area.
pub fn features_in(plan: Plan, area: Area) -> FeatureSet {
  var found: FeatureSet = 0
  Area { left, top, right, bottom } = area.overlap(Area.of(plan))
  for y in top..bottom {
    var start = 0
    for run in plan.row(y) {
      if max(start, left) < min(run.end, right) { found |= run.set }
      start = run.end
    }
  }

  found
}

// Takes the features of a set out of an area.
pub fn without(plan: Plan, set: FeatureSet, area: Area) -> Plan {
  var taken = List<Run>()
  runs.add(edit taken, u16(area.left.clamp(0, plan.width)), 0)
  runs.add(edit taken, u16(area.right.clamp(0, plan.width)), set)
  runs.add(edit taken, u16(plan.width), 0)
  rows = parallel.filled_by(plan.height, y => {
    if area.top <= y < area.bottom {
      runs.merged(plan.row(y), taken, :difference)
    } else {
      copy plan.row(y)
    }
  })

  of_rows(plan.width, plan.height, rows)
}
