part of covered

// Taking features out of a part of a plan leaves a part of it.
proof fn less_is_part(whole: Picture, part: Picture, less: Picture) {
  require whole.is_full(),
    lost.is_part(part, whole),
    (less.width, less.height) == (part.width, part.height)
  require every y in 0..less.height {
    every x in 0..less.width { (part.at(x, y) & less.at(x, y)) == less.at(x, y) }
  }

  claim lost.is_part(less, whole)

  prove every y in 0..less.height {
    every x in 0..less.width { less.at(x, y) == 0 or less.at(x, y) == whole.at(x, y) }
  } by {
    gutters.part_of_single(whole.at(x, y), less.at(x, y))
  }
}
