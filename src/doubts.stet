// What the report has to say about the pixels whose colors didn't plainly give them a name.
import ./features { Feature }
import ./raster { Rgb }

// `unsure` counts the smoothed edges and the pixels that are close to no swatch. Some of those may
// be strays, which can't be blends of their sure neighbors. That usually means that a color was
// left out of the legend. Others may be misread, and leave a gap in the line.
pub data Doubts { unsure: Int = 0, strays: Strays? = none, misread: Misread? = none }

// How many strays there are, and the place and color of the first.
pub data Strays { count: Int, x: Int, y: Int, color: Rgb }

// How many pixels in the line's colors end up with another name, and the place of the first.
pub data Misread { line: Feature, count: Int, x: Int, y: Int }

// Pixels are added in the order that they're read.
pub fn Doubts.add(edit self, later: Doubts) {
  @unsure += later.unsure
  if later.strays is some(strays) { @add_strays(strays) }
  if later.misread is some(misread) { @add_misread(misread) }
}

pub fn Doubts.add_strays(edit self, later: Strays) {
  if edit @strays is some(earlier) { earlier.count += later.count } else { @strays = later }
}

pub fn Doubts.add_misread(edit self, later: Misread) {
  if edit @misread is some(earlier) { earlier.count += later.count } else { @misread = later }
}
