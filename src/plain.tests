// The plain version: slow, obvious code that works one pixel at a time. The vector code is tested
// against it, so it must never call that code.
import ./textures { Texture }

// Whether a texture is black at a dot of the sheet.
pub fn is_black(texture: Texture, dpi: Int, x: Int, y: Int) -> Bool {
  slant = if texture.shape is :rising | :falling | :crosshatch { F64(2).sqrt() } else { 1.0 }
  period = nearest_dots(F64(texture.spacing.units) * slant, dpi)
  stroke = nearest_dots(F64(texture.stroke.units) * slant, dpi)
  match texture.shape {
    :blank => false
    :solid => true
    :horizontal => y % period < stroke
    :vertical => x % period < stroke
    :grid => x % period < stroke or y % period < stroke
    :rising => (x + y) % period < stroke
    :falling => (x - y).floor_mod(period) < stroke
    :crosshatch => (x + y) % period < stroke or (x - y).floor_mod(period) < stroke
    :dots => {
      radius = F64(stroke) / 2.0
      (across, down) = (F64(x % period) + 0.5 - radius, F64(y % period) + 0.5 - radius)
      across * across + down * down <= radius * radius
    }
  }
}

fn nearest_dots(hundredths_of_mm: F64, dpi: Int) -> Int {
  (hundredths_of_mm.round() * F64(dpi) / 2540.0).round().to_int() else panic("it's finite")
}
