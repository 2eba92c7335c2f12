// Makes room for a raised line. It's widened until it can be felt, and takes a strip of the plan
// that also holds its half of the gutter.
part proofs/raised

import ./features { Feature }
import ./paper { Mm }
import ./pictures { Picture }
import ./plans
import ./runs { Plan }
import ./sieve
import ./too_small { Gauge }

pub type LineWidth = Mm where 0.5 <= it <= 5

// A doorway that prints any narrower feels like wall.
pub const min_opening: Mm = 3

// The distances are in the plan's pixels, across and down.
pub data Line {
  feature: Feature,
  spread: Size,  // how far from the drawn line it prints black
  reach: Size,   // how far its strip goes
  gap: Size,     // how many pixels an opening needs, as it's drawn
}

pub fn Line.new(feature: Feature, width: LineWidth, gauge: Gauge) -> Line {
  spec pixels = gauge.scale.plan_width
  spec dots = gauge.scale.width
  claim result.feature == feature

  // In hundredths of a millimeter, an inch is 2,540, and the 3 mm of an opening is 300.
  claim result.spread == ((width.units * gauge.dpi).ceil_div(2540) * pixels).ceil_div(dots) / 2
  claim result.reach == result.spread + (gauge.margin * pixels).ceil_div(dots)
  claim result.gap == 2 * result.spread + ((300 * gauge.dpi).ceil_div(2540) * pixels).ceil_div(dots)

  Gauge { scale, dpi, margin, .. } = gauge
  spread = scale.pixels_spanning(paper.dots_covering(width, dpi)) / 2
  Line {
    feature,
    spread,
    reach: spread + scale.pixels_spanning(margin),
    gap: 2 * spread + scale.pixels_spanning(paper.dots_covering(min_opening, dpi)),
  }
}

// How wide an opening prints, at the least, if it's drawn with this many pixels between its sides.
pub fn Line.printed_opening(self, between: Int, gauge: Gauge) -> Mm {
  paper.millimeters(gauge.scale.dots_within(max(between - 2 * @spread, 0)), gauge.dpi)
}

// Whether a pixel is within a distance of the drawn line.
pub spec fn Line.is_near(self, drawn: Picture, distance: Int, x: Int, y: Int) -> Bool {
  any near_y in y - distance..y + distance + 1 {
    any near_x in x - distance..x + distance + 1 {
      drawn.at(near_x, near_y) == features.only(@feature)
    }
  }
}

// The plain version: the whole strip has the line's feature.
pub spec fn Line.with_strip(self, drawn: Picture) -> Picture {
  Picture(drawn.width, drawn.height, (x, y) => {
    if @is_near(drawn, @reach, x, y) { features.only(@feature) } else { drawn.at(x, y) }
  })
}

// Whether a pixel is in the part of the strip that prints white.
pub spec fn Line.is_bare(self, drawn: Picture, x: Int, y: Int) -> Bool {
  @is_near(drawn, @reach, x, y) and not @is_near(drawn, @spread, x, y)
}

pub spec fn Line.alone(self, drawn: Picture) -> Picture {
  Picture(drawn.width, drawn.height, (x, y) => {
    if drawn.at(x, y) == features.only(@feature) { drawn.at(x, y) } else { 0 }
  })
}

// What the line makes of a plan.
pub data Strip {
  line: Line,
  plan: Plan,   // in which the strip has the line's feature
  alone: Plan,  // empty but for the drawn line
  bare: Plan,   // empty but for the strip's white sides
}

pub spec fn Strip.is_of(self, line: Line, drawn: Picture) -> Bool {
  @line == line
    and @plan.picture() == line.with_strip(drawn)
    and @alone.picture() == line.alone(drawn)
    and (@bare.width, @bare.height) == (@plan.width, @plan.height)
    and every y in 0..drawn.height {
      every x in 0..drawn.width { (@bare.picture().at(x, y) != 0) == line.is_bare(drawn, x, y) }
    }
}

pub fn Line.raise(self, drawn: Plan) -> Strip {
  proved require drawn.picture().is_full()
  claim result.is_of(self, drawn.picture()), result.plan.picture().is_full()

  alone = plans.only(drawn, features.only(@feature))
  proof just_the_line(self, drawn.picture(), alone.picture())
  (black, strip) = (sieve.spread(alone, @spread), sieve.spread(alone, @reach))
  proof near_the_line(self, drawn.picture(), @spread)
  proof near_the_line(self, drawn.picture(), @reach)
  plan = plans.merged(plans.merged(drawn, strip, :cutout), strip, :union)
  proof pictures.same_pixels(plan.picture(), @with_strip(drawn.picture()))
  Strip { line: self, plan, alone, bare: plans.merged(strip, black, :cutout) }
}

// A plan as it's drawn, and its line if it has one.
pub spec data Layout { drawn: Picture, line: Line? }

// What every rule but the line's own goes by.
pub spec fn Layout.picture(self) -> Picture {
  if @line is some(line) { line.with_strip(@drawn) } else { @drawn }
}
