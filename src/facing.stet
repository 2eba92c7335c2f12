// Finds the pixels of a line that face each other, with nothing of the line between them.
part proofs/facing

import ./joins { Area }
import ./pictures { Picture }
import ./runs { Plan, Run, start_of }

// Two pixels. The other one is the first to be read.
pub data Facing { x: u16, y: u16, other_x: u16, other_y: u16 }

// How many pixels lie between them, across or down.
pub fn Facing.between(self) -> Int {
  max((Int(@x) - @other_x).abs(), (Int(@y) - @other_y).abs()) - 1
}

// The upright box that they span.
pub fn Facing.box(self) -> Area {
  Area {
    left: min(@x, @other_x),
    top: @other_y,
    right: Int(max(@x, @other_x)) + 1,
    bottom: Int(@y) + 1,
  }
}

// The plain version of the box.
pub spec fn Facing.spans(self, x: Int, y: Int) -> Bool {
  min(@x, @other_x) <= x <= max(@x, @other_x) and @other_y <= y <= @y
}

// The plain version: they're the only pixels of the line in their box, and are apart by less than
// the gap. `line` is empty everywhere else.
pub spec fn Facing.is_in(self, line: Picture, gap: Int) -> Bool {
  (left, right) = (min(@x, @other_x), max(@x, @other_x))
  (@other_y < @y or (@other_y == @y and @other_x < @x))
    and 1 <= max(right - left, @y - @other_y) - 1 < gap
    and every y in @other_y..@y + 1 {
      every x in left..right + 1 {
        (line.at(x, y) != 0) == ((x == @x and y == @y) or (x == @other_x and y == @other_y))
      }
    }
}

// The pairs whose later pixel is in the rows from `top` up to `bottom`.
pub fn find(line: Plan, gap: Size, top: Size, bottom: Size) -> List<Facing> {
  claim every pair: Facing {
    result.has(pair) == (pair.is_in(line.picture(), gap) and top <= pair.y < bottom)
  }

  // For each column, the row since which it has been empty.
  var tops = List.filled(line.width, u16(0))
  var found = List<Facing>()
  picture: ProofOnly<Picture> = proof_only(line.picture())
  for y in max(top - gap, 0)..bottom {
    invariant are_tops(tops, picture, top - gap, y)
    invariant every pair: Facing {
      found.has(pair) == (pair.is_in(picture, gap) and top <= pair.y < y)
    }

    row = line.row(y)
    if y >= top {
      exposed = runs.merged(row, line.row(max(y - 1, 0)), :cutout)
      look_up(exposed, u16(y), tops, gap, edit found, picture)
      look_across(row, u16(y), tops, gap, edit found, picture)
    }

    lower(edit tops, row, u16(y))
  }

  found
}

// Restarts the columns in which row `y` has the line.
fn lower(edit tops: [u16], row: [Run], y: u16) {
  proved require runs.is_row(row, tops.size)
  claim every x, top in tops {
    top == if runs.set_at(row, x) != 0 { y + 1 } else { (old tops)[x] }
  }

  var start: u16 = 0
  for n, run in row {
    invariant start == start_of(row, n)
    invariant every x, top in tops {
      top == if x < start and runs.set_at(row, x) != 0 { y + 1 } else { (old tops)[x] }
    }

    if run.set != 0 { tops[start..run.end].fill(y + 1) }
    start = run.end
  }
}

// Adds the pairs that share a column. `exposed` has the line's pixels that have none just above.
fn look_up(
  exposed: [Run],
  y: u16,
  tops: [u16],
  gap: Size,
  edit found: List<Facing>,
  line: ProofOnly<Picture>,
) {
  proved require are_tops(tops, line, y - gap, y), is_exposed(exposed, line, y)
  claim every pair: Facing {
    found.has(pair) == ((old found).has(pair) or is_upright(pair, line, gap, y, line.width))
  }

  var start: u16 = 0
  for n, run in exposed {
    invariant start == start_of(exposed, n)
    invariant every pair: Facing {
      found.has(pair) == ((old found).has(pair) or is_upright(pair, line, gap, y, start))
    }

    proof runs.pixels_of_run(exposed, n)
    if run.set != 0 {
      for x in start..run.end {
        invariant every pair: Facing {
          found.has(pair) == ((old found).has(pair) or is_upright(pair, line, gap, y, x))
        }

        proof upright_at(tops, line, gap, x, y)
        if tops[x] > max(y - gap, 0) {
          found.push(Facing { x, y, other_x: x, other_y: tops[x] - 1 })
        }
      }
    }

    start = run.end
  }
}

// Adds all the other pairs. Their boxes lie along an empty run, from one of its ends.
fn look_across(
  row: [Run],
  y: u16,
  tops: [u16],
  gap: Size,
  edit found: List<Facing>,
  line: ProofOnly<Picture>,
) {
  proved require are_tops(tops, line, y - gap, y), line.has_row(y, row)
  claim every pair: Facing {
    found.has(pair) == ((old found).has(pair) or is_across(pair, line, gap, y, line.width))
  }

  var start: u16 = 0
  for n, run in row {
    invariant start == start_of(row, n)
    invariant every pair: Facing {
      found.has(pair) == ((old found).has(pair) or is_across(pair, line, gap, y, start))
    }

    if run.set == 0 {
      proof along_run(line, gap, y, start, run.end)
      (has_left, has_right, room) = (start > 0, run.end < tops.size, Int(run.end - start))
      if has_left and has_right and room < gap {
        found.push(Facing { x: run.end, y, other_x: start - 1, other_y: y })
      }

      if has_left {
        look_aslant(start - 1, y, 1, min(room, gap), tops, gap, edit found, line)
      }

      if has_right {
        look_aslant(run.end, y, -1, min(room, gap), tops, gap, edit found, line)
      }
    } else {
      proof nothing_across(line, gap, y, start, run.end)
    }

    start = run.end
  }
}

// Looks up and to one side of a pixel, for `count` columns. Each pixel that's found hides all that
// are as high and further away.
inline fn look_aslant(
  x: u16,
  y: u16,
  step: Int,
  count: Size,
  tops: [u16],
  gap: Size,
  edit found: List<Facing>,
  line: ProofOnly<Picture>,
) {
  proved require are_tops(tops, line, y - gap, y),
    count <= gap,
    is_open_beside(line, x, y, step, count)
  claim every pair: Facing {
    found.has(pair) == ((old found).has(pair) or is_aslant(pair, line, gap, x, y, step, count))
  }

  var top = max(Int(tops[x]), y - gap)
  for n in 1..count + 1 {
    invariant is_view(top, line, gap, x, y, step, n - 1)
    invariant every pair: Facing {
      found.has(pair) == ((old found).has(pair) or is_aslant(pair, line, gap, x, y, step, n - 1))
    }

    if top == y { return }

    other_x = u16(x + step * n)
    if tops[other_x] > top {
      top = tops[other_x]
      if n > 1 or top < y { found.push(Facing { x, y, other_x, other_y: u16(top - 1) }) }
    }
  }
}
