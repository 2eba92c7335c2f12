// Finds the parts of regions that the gutter erases. A thin wall that's joined to a thick one
// belongs to a large region, yet in print it would feel like a doorway.
import parallel
import ./features { Feature, FeatureSet, max_features }
import ./gutters { Clearing }
import ./pictures { Picture }
import ./runs { Plan, Rows, Run, band_rows }
import ./window { Window }

// Each core takes at least this many rows at a time.
const min_share = 16 * band_rows

// Keeps just the pixels that are far from all that's left of their feature, once `margin` pixels
// are cleared along each boundary. The others become empty.
pub fn find(plan: Plan, margin: Size) -> Plan {
  share = max(min_share, 32 * margin).round_up(band_rows)
  shares = parallel.filled_by(plan.height.ceil_div(share), n => {
    find_between(plan, margin, n * share, min((n + 1) * share, plan.height))
  })

  var bands = List<Rows<Run>>()
  for found in take shares { bands.append(found) }
  Plan(plan.width, plan.height, bands)
}

// Each pixel has the features that are left within three margins of it, along its row.
spec fn widened_picture(picture: Picture, margin: Int) -> Picture {
  Picture(picture.width, picture.height, (x, y) => {
    features.set_of(feature => any near_x in x - 3 * margin..x + 3 * margin + 1 {
      picture.at(near_x, y) == features.only(feature)
        and gutters.is_left(picture, margin, near_x, y)
    })
  })
}

// The bands from row `top` up to `bottom`.
fn find_between(plan: Plan, margin: Size, top: Size, bottom: Size) -> List<Rows<Run>> {
  // Even a square corner loses two margins if it's turned on its point.
  reach = 3 * margin
  (first, first_cleared) = (max(top - reach - margin, 0), max(top - reach, 0))
  spec wide = widened_picture(plan.picture(), margin)
  var clearing = Clearing(plan.width, plan.height, margin, proof_only(plan.picture()), first)
  var window = Window(plan.width, plan.height, reach, proof_only(wide), first_cleared)
  var spans = List<Span>(), widened = List<Run>(), narrow = List<Run>()
  var bands = List<Rows<Run>>(), band = Rows<Run> {}
  for newest in first..min(bottom + reach + margin, plan.height) {
    clearing.add(newest, plan.row(newest), (cleared_y, cleared) => {
      if cleared_y < top - reach { return }
      widen_survivors(cleared, reach, edit spans)
      overlay(spans, u16(plan.width), edit widened)
      window.add(cleared_y, widened, (y, near) => {
        if not top <= y < bottom { return }
        runs.subtract(plan.row(y), near, edit narrow)
        band.push(narrow)
        if band.count() == band_rows or y == bottom - 1 { bands.push(band.take_rows()) }
      })
    })
  }

  bands
}

type Span { start: u16, end: u16, feature: Feature }

// The spans are in order of their starts, and of their ends too.
fn widen_survivors(cleared: [Run], reach: Size, edit spans: List<Span>) {
  spans.clear()
  width = cleared[cleared.size - 1].end
  var start = 0
  for run in cleared {
    if gutters.survivor(run.set) is some(feature) {
      end = u16(min(run.end + reach, width))
      spans.push(Span { start: u16(max(start - reach, 0)), end, feature })
    }

    start = run.end
  }
}

// Gives each pixel the features of all the spans that cover it.
fn overlay(spans: [Span], width: u16, edit row: List<Run>) {
  row.clear()
  var covering: FeatureSet = 0, last_ends = [u16(0); max_features], started = 0
  for ending in spans {
    while spans.get(started) is some(next) and next.start < ending.end {
      runs.add(edit row, next.start, covering)
      covering |= features.only(next.feature)
      last_ends[next.feature] = next.end
      started += 1
    }

    if last_ends[ending.feature] == ending.end {
      runs.add(edit row, ending.end, covering)
      covering &= ~features.only(ending.feature)
    }
  }

  runs.add(edit row, width, 0)
}
