import random
import ./plain
import ./samples { SmallSide }
import ./textures { Pattern, Texture }

// Draws stretches of any texture, some of which share a byte, and compares each dot.
fn check_stretches(width: Side, height: Side, dpi: Int, assigned: [Texture], seed: u32) {
  var rng = random.new(seed), stretches = List<(Int, Int, Int)>(), left = rng.below(3)
  while left < width {
    right = min(left + 1 + rng.below(1 + (width >> rng.below(8))), width)
    stretches.push((left, right, rng.below(assigned.size)))
    left = right + rng.below(3)
  }

  tiles = assigned.map(texture => Tile(Pattern(texture, dpi)))
  bands = List.filled_by(height.ceil_div(40), band => {
    var canvas = Canvas(width)
    for y in 40 * band..min(40 * band + 40, height) {
      for (start, end, n) in stretches { canvas.paint(start, end, tiles[n], y) }
      canvas.finish_row()
    }

    canvas.into_band()
  })

  drawn = samples.unpacked(Sheet(width, height, bands, 40))

  // A tall sheet is only sampled, though its checksum covers it all.
  for y in reverse 0..height by 1 + height / 8 {
    var row = List.filled(width, false)
    for (start, end, n) in stretches {
      for x in start..end { row[x] = plain.is_black(assigned[n], dpi, x, y) }
    }

    expect List.filled_by(width, x => samples.is_black(drawn, x, y)) == row
  }
}

test "each stretch has its texture's dots, and the rest is white" (
  width: SmallSide,
  height: SmallSide,
  assigned: [Texture; 3],
  seed: u32,
) {
  check_stretches(9 * width - 8, height, 150, assigned, seed)
}

test "diagonals are right on both sides of the width where eight rows are out of reach" {
  check_stretches(each(32_752, 32_753, 65_535), 34, 300, [:rising_fine, :falling_fine], 1)
}
