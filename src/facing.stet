// Finds the pixels of a line that face each other, with nothing of the line between them.
import ./joins { Area }
import ./pictures { Picture }
import ./runs { Plan, Run }

// Two pixels. The other one is the first to be read.
pub data Facing { x: u16, y: u16, other_x: u16, other_y: u16 }

// How many pixels lie between them, across or down.
pub fn Facing.between(self) -> Int {
  max((Int(@x) - @other_x).abs(), (Int(@y) - @other_y).abs()) - 1
}

// The upright box that they span.
pub fn Facing.box(self) -> Area {
  Area {
    left: min(@x, @other_x),
    top: @other_y,
    right: Int(max(@x, @other_x)) + 1,
    bottom: Int(@y) + 1,
  }
}

// The plain version: they're the only pixels of the line in their box, and are apart by less than
// the gap. `line` is empty everywhere else.
pub spec fn Facing.is_in(self, line: Picture, gap: Int) -> Bool {
  box = @box()
  (@other_y < @y or (@other_y == @y and @other_x < @x))
    and 1 <= @between() < gap
    and every y in box.top..box.bottom {
      every x in box.left..box.right {
        (line.at(x, y) != 0) == ((x == @x and y == @y) or (x == @other_x and y == @other_y))
      }
    }
}

// The pairs whose later pixel is in the rows from `top` up to `bottom`.
pub fn find(line: Plan, gap: Size, top: Size, bottom: Size) -> List<Facing> {
  claim every pair: Facing {
    result.has(pair) == (pair.is_in(line.picture(), gap) and top <= pair.y < bottom)
  }

  // For each column, the row since which it has been empty.
  var tops = List.filled(line.width, u16(0))
  var found = List<Facing>(), exposed = List<Run>()
  for y in max(top - gap, 0)..bottom {
    row = line.row(y)
    if y >= top {
      runs.subtract(row, line.row(max(y - 1, 0)), edit exposed)
      look_up(exposed, u16(y), tops, gap, edit found)
      look_across(row, u16(y), tops, gap, edit found)
    }

    var start: u16 = 0
    for run in row {
      if run.set != 0 { tops[start..run.end].fill(u16(y + 1)) }
      start = run.end
    }
  }

  found
}

// Adds the pairs that share a column. `exposed` has the line's pixels that have none just above.
fn look_up(exposed: [Run], y: u16, tops: [u16], gap: Size, edit found: List<Facing>) {
  var start: u16 = 0
  for run in exposed {
    if run.set != 0 {
      for x in start..run.end {
        if tops[x] > max(y - gap, 0) {
          found.push(Facing { x, y, other_x: x, other_y: tops[x] - 1 })
        }
      }
    }

    start = run.end
  }
}

// Adds all the other pairs. Their boxes lie along an empty run, from one of its ends.
fn look_across(row: [Run], y: u16, tops: [u16], gap: Size, edit found: List<Facing>) {
  var start: u16 = 0
  for run in row {
    if run.set == 0 {
      (has_left, has_right, room) = (start > 0, run.end < tops.size, Int(run.end - start))
      if has_left and has_right and room < gap {
        found.push(Facing { x: run.end, y, other_x: start - 1, other_y: y })
      }

      if has_left {
        look_aslant(start - 1, y, 1, min(room, gap), tops, gap, edit found)
      }

      if has_right {
        look_aslant(run.end, y, -1, min(room, gap), tops, gap, edit found)
      }
    }

    start = run.end
  }
}

// Looks up and to one side of a pixel, for `count` columns. Each pixel that's found hides all that
// are as high and further away.
inline fn look_aslant(
  x: u16,
  y: u16,
  step: Int,
  count: Size,
  tops: [u16],
  gap: Size,
  edit found: List<Facing>,
) {
  var top = max(Int(tops[x]), y - gap)
  for n in 1..count + 1 {
    if top == y { return }
    other_x = u16(x + step * n)
    if tops[other_x] > top {
      top = tops[other_x]
      if n > 1 or top < y { found.push(Facing { x, y, other_x, other_y: u16(top - 1) }) }
    }
  }
}
