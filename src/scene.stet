// Lays out what's on the map before it has any textures: the plan, its raised line and its mark.
import ./features
import ./legend { Legend }
import ./mark { Mark, Misplaced }
import ./plans
import ./promises
import ./raised { Layout, Line, Strip }
import ./render
import ./runs { Plan }
import ./settings { Settings }
import ./too_small { Gauge }

pub type Scene {
  pub readonly drawn: read Plan,
  pub readonly strip: Strip?,
  pub readonly marked: Mark?,
  pub readonly gauge: Gauge,
}
  claim @drawn.picture().is_full()
  claim if @strip is some(made) {
    made.is_of(made.line, @drawn.picture()) and made.plan.picture().is_full()
  }

pub fn Scene.line(self) -> Line? { @strip?.line }

// The plan that every rule but the line's own goes by.
pub fn Scene.plan(self) -> read Plan {
  claim result.picture() == @layout().picture(), result.picture().is_full()

  if @strip is some(made) { made.plan } else { @drawn }
}

// Where the map is white, whatever its texture.
pub fn Scene.bare(self) -> read Plan? {
  if @strip is some(made) { made.bare } else { none }
}

pub spec fn Scene.layout(self) -> Layout { Layout { drawn: @drawn.picture(), line: @line() } }

pub fn Scene.new(drawn: Plan, legend: Legend, gauge: Gauge, settings: Settings) -> Scene {
  from drawn
  proved require drawn.picture().is_full(), promises.is_as_asked(gauge, drawn.picture(), settings)
  claim if succeeds {
    result.drawn.picture() == drawn.picture()
      and result.gauge == gauge
      and promises.is_line_as_asked(result.line(), legend, gauge, settings)
      and promises.is_mark_as_asked(result.marked, gauge, settings)
      and promises.is_line_spared(result.marked, drawn.picture(), result.line(), gauge.scale)
      and result.spares_solid(legend)
  }

  line = find_line(legend, gauge, settings)
  marked = place_mark(gauge, settings)

  // A gap in the line or in a solid wall would feel like a doorway. Only the second test has to
  // wait for the strip, which may leave a wall no dot to lose.
  if cuts_line(marked, drawn, line, gauge) { fail Misplaced.on_line }
  scene = Scene { drawn, strip: line.map(asked => asked.raise(drawn)), marked, gauge }
  if scene.cuts_solid(legend) { fail Misplaced.on_solid }
  scene
}

fn find_line(legend: Legend, gauge: Gauge, settings: Settings) -> Line? {
  proved require gauge.dpi == settings.dpi,
    gauge.margin == (settings.gutter.units * settings.dpi).ceil_div(2 * 2540)
  claim promises.is_line_as_asked(result, legend, gauge, settings)

  Line(try legend.line(), settings.line_width, gauge)
}

fn place_mark(gauge: Gauge, settings: Settings) -> Mark? {
  proved require gauge.dpi == settings.dpi
  claim if succeeds { promises.is_mark_as_asked(result, gauge, settings) }

  mark.place(try settings.spot, gauge)
}

// Whether the clearing would take a black dot of the line.
fn cuts_line(marked: Mark?, drawn: Plan, line: Line?, gauge: Gauge) -> Bool {
  proved require if marked is some(placed) {
    placed.clearing.left >= 0 and placed.clearing.top >= 0
  }

  claim result or promises.is_line_spared(marked, drawn.picture(), line, gauge.scale)

  (some(placed), some(asked)) = (marked, line) else return false
  plans.has_in(drawn, asked.feature, placed.pixels(gauge.scale).grown(asked.spread))
}

// Whether the clearing would take a black dot of the name that asked for `solid`.
fn Scene.cuts_solid(self, legend: Legend) -> Bool {
  claim result == not @spares_solid(legend)

  placed = @marked else return false
  for feature, entry in legend.entries {
    if entry.pinned != :solid { continue }
    if render.leaves_any(@plan(), @gauge.scale, @gauge.margin, feature, placed.clearing) {
      return true
    }
  }

  false
}

pub spec fn Scene.spares_solid(self, legend: Legend) -> Bool {
  placed = @marked else return true
  every feature in 0..min(legend.entries.size, features.max_features) {
    if legend.entries[feature].pinned == :solid {
      promises.is_spared(placed, @layout().picture(), @gauge, feature)
    }
  }
}
