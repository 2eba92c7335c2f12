import ./plain

test "every lane has the plain formula's answer" (texture: Texture, dpi: Dpi, x: u16, y: u16) {
  ink = Pattern(texture, dpi).ink(x, y)
  for k in 0..lanes {
    expect (((ink >> k) & 1) == 1) == plain.is_black(texture, dpi, x + k, y)
  }
}

test "every texture has gaps between its strokes, at the lowest and highest resolutions" {
  pattern = Pattern(each(Texture.all), each(150, 1200))
  if pattern.shape is not :blank | :solid | :line {
    expect 3 <= pattern.stroke <= pattern.period / 2
  }
}

fn sketch(texture: Texture, rows: Int) -> List<Text> {
  pattern = Pattern(texture, 150)
  List.filled_by(rows, y => {
    pattern.ink(0, y).reverse_bits().to_radix(2, 32).replace("0", ".").replace("1", "#")
  })
}

test "dots are round, and rising lines rise to the right" {
  expect sketch(:dots_fine, 7) == [
    ".####...........####...........#",
    "######.........######.........##",
    "######.........######.........##",
    "######.........######.........##",
    "######.........######.........##",
    ".####...........####...........#",
    "................................",
  ]
  expect sketch(:rising_fine, 2) == [
    "#####................#####......",
    "####................#####.......",
  ]
}
