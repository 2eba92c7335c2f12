import random
import ./confusions
import ./legend
import ./plain
import ./samples

const rooms_legend = """
  color,name,texture
  red,Produce,dots_fine
  blue,Fish,dots_coarse
  black,Wall,solid
  lime,Curb,grid_fine
  """

// Two rooms lie side by side, one above the other, or corner to corner, with any lines between
// them. At 150 dpi, a wall needs nine dots inside its gutter to be felt.
test "rooms conflict just when a wall between them couldn't be felt, at any scale" (seed: u32) {
  var rng = random.new(seed)
  (meanings, gap) = (legend.parse(rooms_legend), 1 + rng.below(30))
  (across, down) = each((1, 0), (0, 1), (1, 1))
  (side, stripe) = (gap + 6, 2 + rng.below(gap))
  picture = plain.raster(side, side, (x, y) => {
    is_first = across * x < 3 and down * y < 3
    is_second = across * (side - 1 - x) < 3 and down * (side - 1 - y) < 3
    name = if is_first {
      0
    } else if is_second {
      1
    } else {
      2 + (across * x + down * y) / stripe % 2
    }

    meanings.swatches[name].color
  })

  // The gap is from 0.5 to 5 mm on paper, and `--width` is never under 1 mm.
  width = Mm.units(max((50 + rng.below(450)) * side / gap, 100))
  matched = samples.matched(picture, meanings.swatches)
  made = convert(matched, meanings, confusions.parse("dots_fine,dots_coarse"), Settings {
    width,
    dpi: 150,
    gutter: Mm.units(10 + rng.below(200)),
    min_patch: 6,
    line_width: 1.5,
  })

  (felt, is_told) = (2 * made.gauge.margin + 9, not made.assigned.conflicts.is_empty())
  expect is_told == (gap * made.map.width / side < felt)

  shown = plain.scaled(samples.as_pixels(matched.plan), made.map.width)
  if plain.touching(shown, felt).has((0, 1)) { expect is_told }
}
