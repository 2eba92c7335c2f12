import ./plain
import ./samples { Unpacked }
import ./textures { Texture }

// At 254 dpi, a dot is a tenth of a millimeter.
fn item(name: Str, texture: Texture, line_dots: Size = 15) -> Item {
  Item {
    sample: Sample.of(Tile(Pattern(texture, 254)), line_dots),
    label: braille.transcribe(name),
  }
}

fn drawn(items: [Item]) -> Unpacked { samples.unpacked(draw(items, 254)) }

test "a sample is its texture, at the map's spacing" {
  texture = each(Texture.all.filter(known => known is not :blank | :line))
  page = drawn([item("a", texture)])
  for y in 0..125 {
    for x in 0..330 {
      expect samples.is_black(page, x, y) == (x < 300 and plain.is_black(texture, 254, x, y))
    }
  }
}

test "a line's sample is a bar in the middle, with any odd white row below it" {
  (bar, top) = each((5, 60), (15, 55), (16, 54), (50, 37))
  page = drawn([item("a", :line, bar)])
  for y in 0..125 {
    for x in 0..330 {
      expect samples.is_black(page, x, y) == (x < 300 and top <= y < top + bar)
    }
  }
}

test "the mark's sample is its disc, at the left and with the odd white row below it" {
  page =
    drawn([item("wall", :solid), Item { sample: :disc, label: braille.transcribe("you are here") }])
  expect page.height == 285 and read_line(page, 190) == mark.label
  for y in 125..285 {
    for x in 0..330 {
      expect samples.is_black(page, x, y) == plain.is_in_disc(0, 192, 60, x, y)
    }
  }
}

test "a blank sample has an outline" {
  page = drawn([item("a", :blank)])
  expect [(0, 60), (299, 60), (150, 4), (150, 120)].all(((x, y)) => samples.is_black(page, x, y))
  expect not [(5, 5), (294, 119)].any(((x, y)) => samples.is_black(page, x, y))
}

// Feels for a bump at each place where standard braille can have one.
fn read_line(page: Unpacked, top: Int) -> List<Cell> {
  var cells = List.filled(line_cells, u8(0))
  for n in 0..line_cells {
    for bit, (x, y) in [(0, 0), (0, 25), (0, 50), (25, 0), (25, 25), (25, 50)] {
      if samples.is_black(page, 367 + 62 * n + x, top + 7 + y) { cells[n] |= u8(1) << bit }
    }
  }

  while cells.last() == braille.space { _ = cells.pop() }
  cells
}

test "each label is beside its own sample, and a long one pushes the rest down" {
  page = drawn([item("fruit and vegetable hall east", :blank), item("wall", :solid)])
  expect read_line(page, 30) == braille.transcribe("fruit and vegetable hall")
  expect read_line(page, 130) == braille.transcribe("east")
  expect read_line(page, 290) == braille.transcribe("wall")
  expect not samples.is_black(page, 100, 259) and samples.is_black(page, 100, 260)
  expect page.height == 385
}

test "a key that no sheet can hold is refused" {
  expect drawn([item("a".repeat(20_000), :solid)]) fails TooLong {}
}
