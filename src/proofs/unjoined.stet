part of unjoined

spec fn is_between(pair: Facing, gap: Size, inner: Area, outer: Area) -> Bool {
  inner.is_within(grown_box(pair, gap)) and grown_box(pair, gap).is_within(outer)
}

spec fn has_one_label(pair: Facing, labels: Labels) -> Bool {
  0 <= labels.label(pair.x, pair.y)
    and labels.label(pair.x, pair.y) == labels.label(pair.other_x, pair.other_y)
}

proof fn settled(
  pair: Facing,
  line: Picture,
  gap: Size,
  near: Labels,
  inner: Area,
  far: Labels,
  outer: Area,
) {
  require pair.is_in(line, gap), is_between(pair, gap, inner, outer)
  require near.are_of(line, inner, :corner), far.are_of(line, outer, :corner)

  claim if has_one_label(pair, near) { not is_opening(pair, line, gap) }
  claim has_one_label(pair, far) or is_opening(pair, line, gap)

  (one, other) = (Pixel { x: pair.x, y: pair.y }, Pixel { x: pair.other_x, y: pair.other_y })
  joins.joined_in_larger(line, inner, grown_box(pair, gap), :corner, one, other)
  joins.joined_in_larger(line, grown_box(pair, gap), outer, :corner, one, other)
}
