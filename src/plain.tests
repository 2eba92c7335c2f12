// The plain version: slow, obvious code that works one pixel at a time. The vector code is tested
// against it, so it must never call that code.
import ./raster { Raster }
import ./textures { Texture }

// Whether a texture is black at a dot of the sheet.
pub fn is_black(texture: Texture, dpi: Int, x: Int, y: Int) -> Bool {
  slant = if texture.shape is :rising | :falling | :crosshatch { F64(2).sqrt() } else { 1.0 }
  period = nearest_dots(F64(texture.spacing.units) * slant, dpi)
  stroke = nearest_dots(F64(texture.stroke.units) * slant, dpi)
  match texture.shape {
    :blank => false
    :solid => true
    :horizontal => y % period < stroke
    :vertical => x % period < stroke
    :grid => x % period < stroke or y % period < stroke
    :rising => (x + y) % period < stroke
    :falling => (x - y).floor_mod(period) < stroke
    :crosshatch => (x + y) % period < stroke or (x - y).floor_mod(period) < stroke
    :dots => {
      radius = F64(stroke) / 2.0
      (across, down) = (F64(x % period) + 0.5 - radius, F64(y % period) + 0.5 - radius)
      across * across + down * down <= radius * radius
    }
  }
}

fn nearest_dots(hundredths_of_mm: F64, dpi: Int) -> Int {
  (hundredths_of_mm.round() * F64(dpi) / 2540.0).round().to_int() else panic("it's finite")
}

// The union of the sets in the square around a pixel.
pub fn features_near(picture: Raster<u16>, x: Int, y: Int, radius: Int) -> u16 {
  var found: u16 = 0
  for near_y in max(y - radius, 0)..min(y + radius + 1, picture.height) {
    for near_x in max(x - radius, 0)..min(x + radius + 1, picture.width) {
      found |= pixel(picture, near_x, near_y)
    }
  }

  found
}

pub fn pixel<T: Plain>(picture: Raster<T>, x: Int, y: Int) -> T {
  picture.pixels[y * picture.width + x]
}

pub fn raster<T: Plain>(width: Int, height: Int, at: fn(Int, Int) -> T) -> Raster<T> {
  Raster { width, height, pixels: List.filled_by(width * height, n => at(n % width, n / width)) }
}

// The plan at a width in dots.
pub fn scaled(plan: Raster<u16>, width: Int) -> Raster<u16> {
  var height = 0
  while height * plan.width / width < plan.height { height += 1 }
  raster(width, height, (x, y) => pixel(plan, x * plan.width / width, y * plan.width / width))
}

// Which of the map's dots are black.
pub fn map(
  plan: Raster<u16>,
  width: Int,
  assigned: [Texture],
  dpi: Int,
  margin: Int,
) -> Raster<Bool> {
  shown = scaled(plan, width)
  raster(shown.width, shown.height, (x, y) => {
    own = pixel(shown, x, y)
    is_black(assigned[own.trailing_zeros()], dpi, x, y)
      and features_near(shown, x, y, margin) == own
  })
}

// The pairs of features that come within a distance of each other, in order.
pub fn touching(plan: Raster<u16>, distance: Int) -> List<(Int, Int)> {
  var found = Set<(Int, Int)>()
  for n, own in plan.pixels {
    near = features_near(plan, n % plan.width, n / plan.width, distance)
    feature = Int(own.trailing_zeros())
    for other in feature + 1..16 {
      if ((near >> other) & 1) == 1 { found.add((feature, other)) }
    }
  }

  found.keys().sorted()
}
