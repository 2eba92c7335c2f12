// Finds the parts of regions that the gutter erases. A thin wall that's joined to a thick one
// belongs to a large region, yet in print it would feel like a doorway.
import ./features { Feature, FeatureSet, max_features }
import ./gutters { Clearing }
import ./runs { Plan, Run }
import ./window { Window }

// Visits each row, with just the pixels that are far from all that's left of their feature, once
// `margin` pixels are cleared along each boundary. The others are empty.
pub fn each_row(plan: Plan, margin: Size, visit: fn([Run])) {
  // Even a square corner loses two margins if it's turned on its point.
  reach = 3 * margin
  var clearing = Clearing(plan.width, plan.height, margin)
  var window = Window(plan.width, plan.height, reach)
  var spans = List<Span>(), widened = List<Run>(), narrow = List<Run>()
  for newest in 0..plan.height {
    clearing.add(newest, plan.row(newest), (cleared_y, cleared) => {
      widen_survivors(cleared, reach, edit spans)
      overlay(spans, u16(plan.width), edit widened)
      window.add(cleared_y, widened, (y, near) => {
        runs.subtract(plan.row(y), near, edit narrow)
        visit(narrow)
      })
    })
  }
}

type Span { start: u16, end: u16, feature: Feature }

// The spans are in order of their starts, and of their ends too.
fn widen_survivors(cleared: [Run], reach: Size, edit spans: List<Span>) {
  spans.clear()
  width = cleared[cleared.size - 1].end
  var start = 0
  for run in cleared {
    if gutters.survivor(run.set) is some(feature) {
      end = u16(min(run.end + reach, width))
      spans.push(Span { start: u16(max(start - reach, 0)), end, feature })
    }

    start = run.end
  }
}

// Gives each pixel the features of all the spans that cover it.
fn overlay(spans: [Span], width: u16, edit row: List<Run>) {
  row.clear()
  var covering: FeatureSet = 0, last_ends = [u16(0); max_features], started = 0
  for ending in spans {
    while spans.get(started) is some(next) and next.start < ending.end {
      runs.add(edit row, next.start, covering)
      covering |= features.only(next.feature)
      last_ends[next.feature] = next.end
      started += 1
    }

    if last_ends[ending.feature] == ending.end {
      runs.add(edit row, ending.end, covering)
      covering &= ~features.only(ending.feature)
    }
  }

  runs.add(edit row, width, 0)
}
