// The third pass of matching gives a name to each pixel that the first two weren't sure of.
part proofs/rough_matches

import ./bands { ColorRun, color_start }
import ./color_rules { Drawing, is_drawn_row }
import ./doubts { Doubts, Strays }
import ./features { FeatureSet }
import ./legend { Swatch }
import ./nearby { Near, Walk, blend_radius, is_near_in_row }
import ./pictures { Picture }
import ./raster { Rgb }
import ./runs { Run, is_row, set_at, start_of, width_of }
import ./shades { Mixes, block, lanes }

// A row whose unsure stretches are waiting for their features. Each is a run of its own in `row`,
// with the empty set, and has its color and the sure features near it in the other lists.
pub type RoughMatches {
  row: List<Run> = [],
  colors: List<Rgb> = [],
  near: List<FeatureSet> = [],
  pub readonly settled: List<Run> = [],
  // For each run, and then for the end, how many unsure stretches come before it.
  places: ProofOnly<List<Int>> = proof_only([0]),
}

// Whether some runs have the features that the rules give to row `y`.
pub spec fn is_matched_row(row: [Run], drawing: Drawing, y: Int) -> Bool {
  is_row(row, drawing.width)
    and every x in 0..drawing.width { set_at(row, x) == drawing.matched(x, y) }
}

// Whether looking along a row finds the features that are near each pixel of row `y`.
pub spec fn has_near(columns: [Run], picture: Picture, y: Int) -> Bool {
  is_row(columns, picture.width) and every x in 0..picture.width {
    every feature in 0..16 {
      is_near_in_row(columns, x, feature) == has_bit(picture.near(x, y, blend_radius), feature)
    }
  }
}

pub fn RoughMatches.new() -> RoughMatches { RoughMatches {} }

// `columns` has the sure features within the radius of each pixel, straight above and below it.
pub fn RoughMatches.collect(
  edit self,
  colors: [ColorRun],
  sure: [Run],
  columns: [Run],
  drawing: ProofOnly<Drawing>,
  y: ProofOnly<Int>,
) {
  proved require is_drawn_row(colors, drawing, y), drawing.sure().has_row(y, sure)
  proved require has_near(columns, drawing.sure(), y)
  claim @is_collected(drawing, y, drawing.width)

  @row.clear()
  @colors.clear()
  @near.clear()
  @places = proof_only([0])
  var walk = Walk { row: columns }, color: Size = 0, left = 0
  for n, run in sure {
    invariant left == start_of(sure, n), @is_collected(drawing, y, left), @is_unpadded()
    invariant walk.row == columns, walk.can_look(left), color_start(colors, color) <= left

    while run.set == 0 and left < run.end {
      invariant start_of(sure, n) <= left <= run.end,
        @is_collected(drawing, y, left),
        @is_unpadded()
      invariant walk.row == columns, walk.can_look(left), color_start(colors, color) <= left
      invariant run.set == 0 or left == start_of(sure, n)

      while colors[color].end <= left { color += 1 }
      var near = Near { right: min(run.end, colors[color].end) }
      walk.look(left, edit near)
      prove every x in left..near.right { near.set == drawing.sure().near(x, y, blend_radius) } by {
        features.same_features(near.set, drawing.sure().near(x, y, blend_radius))
      }

      @row.push(Run { end: u16(near.right), set: 0 })
      @colors.push(colors[color].color)
      @near.push(near.set)
      @places = proof_only(@places + [@colors.size])
      left = near.right
    }

    if run.set != 0 {
      @row.push(run)
      @places = proof_only(@places + [@colors.size])
    }

    left = run.end
  }

  @colors.grow_to(@colors.size.round_up(lanes), 0)
  @near.grow_to(@colors.size, 0)
}

// Gives each stretch the nearest of the features that it could be a blend of. One that's no blend
// takes the nearest in the whole legend, or a thin wall in the wrong shade would melt into its
// neighbors unnoticed. The row is `y` in its band, and `plan_y` in the whole plan.
pub simd fn RoughMatches.settle(
  edit self,
  edit mixes: Mixes,
  plan_y: Int,
  edit doubts: Doubts,
  drawing: ProofOnly<Drawing>,
  y: ProofOnly<Int>,
) {
  proved require @is_collected(drawing, y, drawing.width), mixes.swatches == drawing.swatches
  claim is_matched_row(@settled, drawing, y), mixes.swatches == drawing.swatches
  claim doubts.misread == old doubts.misread
  claim (doubts.strays is not none)
    == (old doubts.strays is not none or any x in 0..drawing.width { drawing.is_stray(x, y) })

  @settled.clear()
  var sets = [u16(0); lanes], blends: u16 = 0, next = 0, start = 0
  for n, run in @row {
    invariant start == start_of(@row, n), next == @places[n], is_row(@settled, start)
    invariant every x in 0..start { set_at(@settled, x) == drawing.matched(x, y) }
    invariant next % lanes == 0
      or is_block(sets, blends, @colors, @near, next - next % lanes, drawing.swatches)
    invariant (doubts.strays is not none)
      == (old doubts.strays is not none or any x in 0..start { drawing.is_stray(x, y) })

    prove (old self).is_stretch(n, drawing, y)
    var set = run.set
    if set == 0 {
      lane = next % lanes
      if lane == 0 { (sets, blends) = @match_block(next, edit mixes) }
      set = sets[lane]
      prove drawing.is_stray(start, y) == not has_bit(blends, lane)
      doubts.unsure += run.end - start
      if ((blends >> lane) & 1) == 0 {
        doubts.add_strays(Strays {
          count: run.end - start,
          x: start,
          y: plan_y,
          color: @colors[next],
        })
      }

      next += 1
    }

    runs.add(edit @settled, run.end, set)
    start = run.end
  }
}

// Returns the features of the stretches from `first` on, and a bit for each that's a blend.
inline fn RoughMatches.match_block(
  self,
  first: Size,
  edit mixes: Mixes,
) -> ([FeatureSet; lanes], u16) {
  claim is_block(result.0, result.1, @colors, @near, first, mixes.swatches)
  claim mixes.swatches == old mixes.swatches

  colors = block(@colors, first)
  var allowed = block(@near, first)
  blends = mixes.blends(colors, allowed)
  for k in 0..lanes {
    allowed[k] = if ((blends >> k) & 1) == 1 { allowed[k] } else { features.all }
  }

  (shades.nearest(colors, mixes.swatches, allowed, shades.farthest), blends)
}
