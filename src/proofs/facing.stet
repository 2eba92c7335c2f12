part of facing

// Whether each column is empty from its top down to row `y`, and has the line just above its top.
// Nothing is known of the rows before `first`.
spec fn are_tops(tops: [u16], line: Picture, first: Int, y: Int) -> Bool {
  tops.size == line.width and every x, top in tops {
    top <= y
      and (top == 0 or line.at(x, top - 1) != 0)
      and every above in max(top, first)..y { line.at(x, above) == 0 }
  }
}

// ### Pairs in one column

spec fn is_exposed(exposed: [Run], line: Picture, y: Int) -> Bool {
  runs.is_row(exposed, line.width) and every x in 0..line.width {
    (runs.set_at(exposed, x) != 0) == (y > 0 and line.at(x, y) != 0 and line.at(x, y - 1) == 0)
  }
}

// Whether a pair ends in row `y`, and is in one of the columns before `end`.
spec fn is_upright(pair: Facing, line: Picture, gap: Int, y: Int, end: Int) -> Bool {
  pair.is_in(line, gap) and pair.y == y and pair.other_x == pair.x and pair.x < end
}

proof fn corners(pair: Facing, line: Picture, gap: Int) {
  require pair.is_in(line, gap)
  claim line.at(pair.x, pair.y) != 0, line.at(pair.other_x, pair.other_y) != 0
  claim pair.other_y == pair.y or line.at(pair.x, pair.y - 1) == 0
  claim pair.other_x == pair.x or line.at(pair.beside(), pair.y) == 0
}

proof fn upright_at(tops: [u16], line: Picture, gap: Int, x: Int, y: Int) {
  require are_tops(tops, line, y - gap, y), y > 0, line.at(x, y) != 0, line.at(x, y - 1) == 0

  claim every pair: Facing {
    if pair.x == x and pair.other_x == x and pair.y == y {
      pair.is_in(line, gap) == (tops[x] > max(y - gap, 0) and pair.other_y == tops[x] - 1)
    }
  }
}

// ### Pairs in two columns

// The column that's next to the later pixel, on the way to the other.
spec fn Facing.beside(self) -> Int {
  if @other_x < @x { @x - 1 } else { @x + 1 }
}

// Whether a pair ends in row `y`, and lies along one of the runs before `end`.
spec fn is_across(pair: Facing, line: Picture, gap: Int, y: Int, end: Int) -> Bool {
  pair.is_in(line, gap) and pair.y == y and pair.other_x != pair.x and pair.beside() < end
}

// Whether a pair ends at a pixel, and starts in a higher row and up to `count` columns to one side.
spec fn is_aslant(
  pair: Facing,
  line: Picture,
  gap: Int,
  x: Int,
  y: Int,
  step: Int,
  count: Int,
) -> Bool {
  pair.is_in(line, gap)
    and pair.x == x
    and pair.y == y
    and pair.other_y < y
    and 1 <= (if step > 0 { pair.other_x - x } else { x - pair.other_x }) <= count
}

spec fn is_empty_run(line: Picture, y: Int, start: Int, end: Int) -> Bool {
  0 <= start < end <= line.width
    and (start == 0 or line.at(start - 1, y) != 0)
    and (end == line.width or line.at(end, y) != 0)
    and every x in start..end { line.at(x, y) == 0 }
}

proof fn nothing_across(line: Picture, gap: Int, y: Int, start: Int, end: Int) {
  require start <= end, every x in start..end { line.at(x, y) != 0 }

  claim every pair: Facing {
    is_across(pair, line, gap, y, end) == is_across(pair, line, gap, y, start)
  } by {
    if pair.is_in(line, gap) { corners(pair, line, gap) }
  }
}

proof fn along_run(line: Picture, gap: Int, y: Int, start: Int, end: Int) {
  spec count = min(end - start, gap)

  require is_empty_run(line, y, start, end)

  claim every pair: Facing {
    is_level = pair.x == end and pair.other_x == start - 1 and pair.y == y and pair.other_y == y
    is_across(pair, line, gap, y, end)
      == (is_across(pair, line, gap, y, start)
        or (is_level and end < line.width and end - start < gap)
        or (start > 0 and is_aslant(pair, line, gap, start - 1, y, 1, count))
        or (end < line.width and is_aslant(pair, line, gap, end, y, -1, count)))
  }
}

spec fn is_open_beside(line: Picture, x: Int, y: Int, step: Int, count: Int) -> Bool {
  (left, right) = if step > 0 { (x + 1, x + count + 1) } else { (x - count, x) }
  (step == 1 or step == -1)
    and line.at(x, y) != 0
    and 0 <= left
    and right <= line.width
    and every other_x in left..right { line.at(other_x, y) == 0 }
}

// Whether `top` is as far up as a pixel can see, over its own column and `count` more.
spec fn is_view(top: Int, line: Picture, gap: Int, x: Int, y: Int, step: Int, count: Int) -> Bool {
  (left, right) = if step > 0 { (x, x + count + 1) } else { (x - count, x + 1) }
  max(y - gap, 0) <= top <= y
    and (top == max(y - gap, 0) or any other_x in left..right { line.at(other_x, top - 1) != 0 })
    and every other_y in top..y {
      every other_x in left..right { line.at(other_x, other_y) == 0 }
    }
}
