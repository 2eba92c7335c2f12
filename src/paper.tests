test "lengths are rounded to dots" {
  expect dots(25.4, 300) == 300
  expect dots(2.5, 300) == 30 and dots(0.8, 300) == 9
  expect dots_covering(25.4, 300) == 300 and dots_covering(0.8, 300) == 10
  expect millimeters(600, 300) == 50.8
}

test "a map keeps the plan's shape" {
  scale = Scale.to_width(200, 100, 500) else panic("it fits")
  expect scale.height == 250
  expect [0, 2, 3, 499].map(dot => scale.pixel_under(dot)) == [0, 0, 1, 199]
  expect scale.dots_within(3) == 7 and scale.pixels_spanning(6) == 3
}

test "a map that's too wide or too tall has no scale" {
  expect Scale.to_width(10, 10, 65_535) is not none
  expect Scale.to_width(10, 1, 65_536) is none
  expect Scale.to_width(1, 1000, 100) is none
}
