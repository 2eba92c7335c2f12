import random { Rng }

test "textures are confusable if they share a row, and only then" {
  listed =
    parse("# Ana's \"hard\" ones\ndots_fine, dots_coarse,dots_sparse\n\ngrid_fine,dots_fine,,\n")
  expect listed.has(:dots_sparse, :dots_fine) and listed.has(:dots_fine, :dots_sparse)
  expect listed.has(:dots_fine, :grid_fine)
  expect not listed.has(:dots_coarse, :grid_fine)
}

test "the table may be empty" { expect parse("").groups.is_empty() }

test "a misspelled or lone texture is refused" {
  expect parse("# dots\n\ndots_fine,dots_course") fails Mistake { line: 3, .. }
  expect parse("solid,solid") fails Mistake { line: 1, message: "nothing is listed with solid" }
}

// A cell as a spreadsheet saves it. Some put every cell in quotes.
fn saved_cell(edit rng: Rng, text: Str) -> Text {
  needs_quotes = text.has(',') or text.has('"')
  if needs_quotes or rng.below(3) == 0 { "\"{text.replace("\"", "\"\"")}\"" } else { text }
}

test "every row is read, whatever its comments, quotes and line ending" (seed: u32) {
  var rng = random.new(seed), text = if rng.below(2) == 0 { "\u{feff}" } else { "" }
  var groups = List<List<Texture>>()
  for _ in 0..rng.below(8) {
    var shuffled = Texture.all.map(texture => texture)
    rng.shuffle(edit shuffled)
    group = shuffled[..[0, 2, 5][rng.below(3)]]
    if not group.is_empty() { groups.push(group) }

    var cells = group.map(texture => saved_cell(edit rng, texture.name))
    words = List.filled_by(rng.below(6), _ => ["solid", "blank", ",", "\"", "#", " "][rng.below(6)])
    comment = "#{words.join("")}"
    match rng.below(3) {
      0 => cells.push(comment)
      1 => cells.push(saved_cell(edit rng, comment))
      else => cells.push("")
    }

    text.add(cells.join(",") + ["\n", "\r\n", "\r"][rng.below(3)])
  }

  expect parse(text).groups == groups
}
