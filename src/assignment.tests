const neighbors = Pair { first: 0, second: 1 }

test "confusable textures are kept apart, but can still be used" {
  confusions = Confusions { groups: [[:dots_fine, :horizontal_coarse]] }
  assigned = assign([none, none, none], [neighbors], confusions)
  expect assigned.textures == [:dots_fine, :grid_fine, :horizontal_coarse]
  expect assigned.conflicts.is_empty()
}

test "pinned textures are kept, and their conflict is listed" {
  confusions = Confusions { groups: [[:dots_sparse, :blank]] }
  assigned = assign([:blank, :dots_sparse], [neighbors], confusions)
  expect assigned.textures == [:blank, :dots_sparse]
  expect assigned.conflicts == [neighbors] and assigned.is_best
}

test "a line's neighbor gets a texture that isn't confused with it" {
  assigned = assign([:line, none], [neighbors], Confusions { groups: [[:line, :dots_fine]] })
  expect assigned.textures == [:line, :horizontal_coarse] and assigned.conflicts.is_empty()
}
