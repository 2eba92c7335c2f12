// Finds what's left of each feature, once a margin is cleared on both sides of every boundary.
import ./features { Feature, FeatureSet }
import ./raster { Side }
import ./runs { Run }
import ./window { Window }

// Slides down a picture in which each pixel has one feature.
pub type Clearing { window: Window, margin: Size, narrowed: List<Run> = [] }

pub fn Clearing.new(width: Side, height: Side, margin: Size) -> Clearing {
  Clearing { window: Window(width, height, margin), margin }
}

// Takes rows and visits them as `Window.add` does. Pass a visited run's set to `survivor`.
pub inline fn Clearing.add(edit self, y: Int, row: [Run], visit: fn(Int, [Run])) {
  narrow(row, @margin, edit @narrowed)
  @window.add(y, @narrowed, visit)
}

// A pixel is left if it has just one feature near it.
pub fn survivor(near: FeatureSet) -> Feature? {
  if near.is_power_of_two() { features.first(near) } else { none }
}

// Gives all the features to each pixel that's within the margin of another run. That leaves nothing
// of a thin wall or a speck for the window to work on.
fn narrow(row: [Run], margin: Size, edit narrowed: List<Run>) {
  narrowed.clear()
  width = row[row.size - 1].end
  var start = 0
  for run in row {
    end = if run.end == width { Int(width) } else { run.end - margin }
    if start < end {
      if start > 0 { narrowed.push(Run { end: u16(start), set: features.all }) }
      narrowed.push(Run { end: u16(end), set: run.set })
    }

    start = run.end + margin
  }

  runs.add(edit narrowed, width, features.all)
}
