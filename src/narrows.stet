// Finds the parts of regions that the gutter erases. A thin wall that's joined to a thick one
// belongs to a large region, yet in print it would feel like a doorway.
import ./features { FeatureSet }
import ./nearby
import ./raster { Raster }

// Keeps just the pixels that are far from all that's left of their feature, once `margin` pixels
// are cleared along each boundary. The others become empty.
pub fn find(plan: Raster<FeatureSet>, margin: Size) -> Raster<FeatureSet> {
  remaining =
    with_nearby(plan, margin, (y, near, edit row) => keep_alone(plan.row(y), near, edit row))

  // Even a square corner loses two margins if it's turned on its point.
  with_nearby(
    remaining,
    3 * margin,
    (y, near, edit row) => keep_missing(plan.row(y), near, edit row),
  )
}

fn with_nearby(
  picture: Raster<FeatureSet>,
  radius: Size,
  fill: fn(Int, [FeatureSet], edit [FeatureSet]),
) -> Raster<FeatureSet> {
  width = picture.width
  var pixels = List.filled(picture.pixels.size, u16(0))
  nearby.each_row(picture, radius, (y, near) => fill(y, near, edit pixels[y * width..][..width]))
  Raster { width, height: picture.height, pixels }
}

simd fn keep_alone(own: [FeatureSet], near: [FeatureSet], edit kept: [FeatureSet]) {
  require own.size == kept.size, near.size == kept.size

  for x in 0..kept.size {
    kept[x] = if near[x] == own[x] { own[x] } else { 0 }
  }
}

simd fn keep_missing(own: [FeatureSet], near: [FeatureSet], edit kept: [FeatureSet]) {
  require own.size == kept.size, near.size == kept.size

  for x in 0..kept.size { kept[x] = own[x] & ~near[x] }
}
