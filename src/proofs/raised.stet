part of raised

proof fn just_the_line(line: Line, drawn: Picture, alone: Picture) {
  require drawn.is_full(),
    alone.is_whole(),
    alone.width == drawn.width,
    alone.height == drawn.height
  require every y in 0..drawn.height {
    every x in 0..drawn.width {
      alone.at(x, y) == (drawn.at(x, y) & features.only(line.feature))
    }
  }

  claim alone == line.alone(drawn), alone.has_no_mixes()

  prove every y in 0..drawn.height {
    every x in 0..drawn.width { alone.at(x, y) == line.alone(drawn).at(x, y) }
  }
}

proof fn near_the_line(line: Line, drawn: Picture, distance: Int) {
  spec (alone, set) = (line.alone(drawn), features.only(line.feature))

  claim every y in 0..drawn.height {
    every x in 0..drawn.width {
      alone.near(x, y, distance) == if line.is_near(drawn, distance, x, y) { set } else { 0 }
    }
  } by {
    prove has_bit(alone.near(x, y, distance), line.feature) == line.is_near(drawn, distance, x, y)
    features.same_features(
      alone.near(x, y, distance),
      if line.is_near(drawn, distance, x, y) { set } else { 0 },
    )
  }
}
