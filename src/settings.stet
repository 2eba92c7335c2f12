// What the options ask of the map. Lengths are on paper.
import ./mark { Spot }
import ./paper { Dpi, Mm }
import ./raised { LineWidth }
import ./too_small { MinPatch }

pub type Width = Mm where 1 <= it <= 10_000
pub type Gutter = Mm where 0.1 <= it <= 20

pub data Settings {
  width: Width,
  dpi: Dpi,
  gutter: Gutter,
  min_patch: MinPatch,
  line_width: LineWidth,
  spot: Spot? = none,
}
