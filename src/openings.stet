// Gathers a line's narrow openings into places.
part proofs/openings

import parallel
import ./facing { Facing }
import ./features { Feature, FeatureSet }
import ./joins { Area, Labels }
import ./pictures { Picture }
import ./plans
import ./region_rules { are_regions_of }
import ./regions { Region }
import ./runs { Plan, Run, is_row, set_at }
import ./unjoined

// Each core takes at least this many rows at a time.
const min_share = 256

// `between` is the fewest pixels between any of its pairs.
pub data Place { region: Region, between: Int }

// The plain version gives a feature to the other pixels of every narrow opening's box.
pub spec fn boxes(line: Picture, feature: Feature, gap: Size) -> Picture {
  Picture(line.width, line.height, (x, y) => {
    is_inside = any pair: Facing { unjoined.is_opening(pair, line, gap) and pair.spans(x, y) }

    if is_inside and line.at(x, y) == 0 { features.only(feature) } else { 0 }
  })
}

// `line` is empty but for the drawn line. The places are in the order of their first pixels.
pub fn find(line: Plan, feature: Feature, gap: Size) -> List<Place> {
  spec picture = boxes(line.picture(), feature, gap)
  claim are_regions_of(result.map(place => place.region), picture, 0)

  // A share also looks a gap below its own rows, so it's several gaps tall.
  count = max(min_share, 4 * gap)
  shares = parallel.filled_by(line.height.ceil_div(count), n => {
    Share(line, feature, gap, n * count, min((n + 1) * count, line.height))
  })

  var rows = List<List<Run>>()
  for n, share in shares {
    invariant are_rows(rows, picture, 0, min(n * count, line.height))

    rows.extend(share.rows)
  }

  painted = plans.of_rows(line.width, line.height, rows)

  proof pictures.same_pixels(painted.picture(), picture)
  (found, fewest) = (regions.find(painted, 0), fewest_between(painted, shares))
  List.filled_by(found.size, n => Place { region: found[n], between: fewest[n] })
}

// Some rows of the boxes. Pairs can be as many as pixels, so `fewest` keeps only what's needed of
// them: for a pixel that's inside some of their boxes, the fewest pixels between those.
type Share { rows: List<List<Run>>, fewest: Map<(Int, Int), Int> }

fn Share.new(line: Plan, feature: Feature, gap: Size, top: Size, bottom: Size) -> Share {
  require top <= bottom <= line.height
  claim are_rows(result.rows, boxes(line.picture(), feature, gap), top, bottom)

  end = min(bottom + gap, line.height)
  var pairs = unjoined.among(facing.find(line, gap, top, end), line, gap)
  pairs.sort_by_int(pair => pair.other_y)

  rows = paint(pairs, line, features.only(feature), top, bottom)
  prove every n, row in rows { boxes(line.picture(), feature, gap).has_row(top + n, row) } by {
    row_of_boxes(row, pairs, line.picture(), feature, gap, top, end, top + n)
  }

  Share { rows, fewest: fewest_inside(pairs) }
}

fn fewest_inside(pairs: [Facing]) -> Map<(Int, Int), Int> {
  var fewest = Map<(Int, Int), Int>()
  for pair in pairs {
    (x, y) = (Int(pair.x), Int(pair.y))
    keep_least(edit fewest, if pair.other_y < y { (x, y - 1) } else { (x - 1, y) }, pair.between())
  }

  fewest
}

fn keep_least<K: Key + Plain>(edit least: Map<K, Int>, key: K, value: Int) {
  edit kept = least.get_or_insert(key, value)
  kept = min(kept, value)
}

// The rows from `top` up to `bottom`. The pairs are in the order of their boxes' tops.
fn paint(pairs: [Facing], line: Plan, set: FeatureSet, top: Size, bottom: Size) -> List<List<Run>> {
  proved require every j in 0..pairs.size {
    every i in 0..j { pairs[i].other_y <= pairs[j].other_y }
  }

  claim result.size == max(bottom - top, 0)
  claim every n, row in result { is_painted(row, pairs, line.picture(), set, top + n) }

  // For each column, the row at which the boxes so far have all ended.
  var ends = List.filled(line.width, u16(0)), last_end = 0, next = 0
  var rows = List<List<Run>>()
  for y in top..bottom {
    invariant ends.size == line.width,
      are_ends(ends, last_end, pairs, next, y),
      rows.size == y - top

    while pairs.get(next) is some(pair) and pair.other_y <= y {
      invariant ends.size == line.width, are_ends(ends, last_end, pairs, next, y)

      box = pair.box()
      lengthen(edit ends[box.left..box.right], u16(box.bottom))
      (last_end, next) = (max(last_end, box.bottom), next + 1)
    }

    boxed = if y < last_end { row_of(ends, y, set) } else { [Run { end: u16(line.width), set: 0 }] }

    rows.push(runs.merged(boxed, line.row(y), :cutout))
  }

  rows
}

simd fn lengthen(edit ends: [u16], end: u16) {
  claim every x, longer in ends { longer == max((old ends)[x], end) }

  for x in 0..ends.size { ends[x] = max(ends[x], end) }
}

// Gives a set to the columns that haven't ended by row `y`.
fn row_of(ends: [u16], y: Size, set: FeatureSet) -> List<Run> {
  claim is_row(result, ends.size)
  claim every x, end in ends {
    set_at(result, x) == if y < end { set } else { 0 }
  }

  var row = List<Run>(), x = 0
  while x < ends.size {
    is_inside = y < ends[x]
    while x < ends.size and (y < ends[x]) == is_inside { x += 1 }

    runs.add(edit row, u16(x), if is_inside { set } else { 0 })
  }

  row
}

// The fewest pixels between each place's pairs. Labels are in the same order as regions.
fn fewest_between(painted: Plan, shares: [Share]) -> List<Int> {
  labels = Labels(painted, Area.of(painted), :side)
  var fewest = Map<Int, Int>()
  for share in shares {
    for (x, y), between in share.fewest {
      keep_least(edit fewest, labels.at(x, y) else panic("its box was painted"), between)
    }
  }

  fewest.entry_list().sorted_by(entry => entry.key).map(entry => entry.value)
}
