test "textures are confusable if they share a row, and only then" {
  listed =
    parse("# Ana's \"hard\" ones\ndots_fine, dots_coarse,dots_sparse\n\ngrid_fine,dots_fine,,\n")
  expect listed.has(:dots_sparse, :dots_fine) and listed.has(:dots_fine, :dots_sparse)
  expect listed.has(:dots_fine, :grid_fine)
  expect not listed.has(:dots_coarse, :grid_fine)
}

test "the table may be empty" { expect parse("").groups.is_empty() }

test "a misspelled or lone texture is refused" {
  expect parse("# dots\n\ndots_fine,dots_course") fails Mistake { line: 3, .. }
  expect parse("solid,solid") fails Mistake { line: 1, message: "nothing is listed with solid" }
}
