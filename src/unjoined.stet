// Picks the facing pixels that their line doesn't join nearby. The others are just a corner or a
// notch of one wall.
part proofs/unjoined

import ./facing { Facing }
import ./joins { Area, Labels }
import ./pictures { Picture }
import ./region_rules { Pixel }
import ./runs { Plan }

// The plain version: whether two pixels of a line make a narrow opening.
pub spec fn is_opening(pair: Facing, line: Picture, gap: Size) -> Bool {
  (one, other) = (Pixel { x: pair.x, y: pair.y }, Pixel { x: pair.other_x, y: pair.other_y })
  pair.is_in(line, gap) and not joins.are_joined(line, grown_box(pair, gap), :corner, one, other)
}

pub spec fn grown_box(pair: Facing, gap: Size) -> Area {
  Area {
    left: min(pair.x, pair.other_x) - 2 * gap,
    top: pair.other_y - 2 * gap,
    right: max(pair.x, pair.other_x) + 1 + 2 * gap,
    bottom: pair.y + 1 + 2 * gap,
  }
}

// Each pair has an area of its own, and two long walls make millions of pairs. So it settles most
// of them at once: a pair that's joined in what all the areas share is joined in its own, and one
// that isn't joined in all of them together isn't joined in its own. The rest are split into two
// groups whose areas are more alike.
pub fn among(pairs: [Facing], line: Plan, gap: Size) -> List<Facing> {
  proved require every pair in pairs { pair.is_in(line.picture(), gap) }
  claim every pair: Facing {
    result.has(pair) == (pairs.has(pair) and is_opening(pair, line.picture(), gap))
  }

  if pairs.is_empty() { return [] }
  (inner, outer) = bounds(pairs, gap)
  (near, far) = (Labels(line, inner, :corner), Labels(line, outer, :corner))
  side =
    Side.all.max_by(each => (each.of(outer) - each.of(inner)).abs()) else panic("there are four")
  middle = (side.of(inner) + side.of(outer)).floor_div(2)

  var found = List<Facing>(), lower = List<Facing>(), higher = List<Facing>()
  for n, pair in pairs {
    invariant every one: Facing {
      is_kept = pairs[..n].has(one) and is_opening(one, line.picture(), gap)
      (if found.has(one) { is_kept })
        and (if lower.has(one) or higher.has(one) { pairs.has(one) })
        and (if is_kept { found.has(one) or lower.has(one) or higher.has(one) })
    }

    proof settled(pair, line.picture(), gap, near, inner, far, outer)
    if is_joined(pair, near) { continue }
    if not is_joined(pair, far) {
      found.push(pair)
    } else if side.of(area_of(pair, gap)) <= middle {
      lower.push(pair)
    } else {
      higher.push(pair)
    }
  }

  found + among(lower, line, gap) + among(higher, line, gap)
}

fn area_of(pair: Facing, gap: Size) -> Area { pair.box().grown(2 * gap) }

fn is_joined(pair: Facing, labels: Labels) -> Bool {
  claim result == has_one_label(pair, labels)

  labels.at(pair.x, pair.y) is some(label) and labels.at(pair.other_x, pair.other_y) == label
}

// What all the pairs' areas share, and the smallest area that holds them all.
fn bounds(pairs: [Facing], gap: Size) -> (Area, Area) {
  claim every pair in pairs { is_between(pair, gap, result.0, result.1) }

  var inner = area_of(pairs[0], gap), outer = inner
  for pair in pairs {
    area = area_of(pair, gap)
    (inner, outer) = (inner.overlap(area), outer.hull(area))
  }

  (inner, outer)
}

type Side = left | top | right | bottom

fn Side.of(self, area: Area) -> Int {
  match self {
    :left => area.left
    :top => area.top
    :right => area.right
    :bottom => area.bottom
  }
}
