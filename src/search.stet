// Searches for the textures with the fewest conflicts, by branch and bound.
import masks
import ./confusions { Confusions }
import ./features { Feature, max_features }
import ./textures { Texture }
import ./touching { Pair }

// `is_best` is false if the search ran out of steps before it had ruled out a better answer.
pub data Proposal { textures: List<Texture>, is_best: Bool }

// Gives a different pattern to each feature that has no pinned texture. There have to be enough.
pub fn propose(
  pins: [Texture?],
  touching: [Pair],
  confusions: Confusions,
  max_steps: Size,
) -> Proposal {
  var search = Search { steps_left: max_steps }
  for pair in touching {
    search.add_neighbor(pair.first, pair.second)
    search.add_neighbor(pair.second, pair.first)
  }

  for texture in Texture.all {
    search.similar[Int(texture)] =
      texture_set(other => other != texture and confusions.has(texture, other))
    search.kinds[Int(texture)] = first_twin(texture, confusions)
  }

  var start = Partial { free: texture_set(texture => texture.is_pattern()) }
  for feature, pin in pins {
    start.is_open[feature] = 1
    if pin is some(texture) { start = search.extended(start, feature, Int(texture)) }
  }

  search.explore(start)
  best = search.best else panic("the legend was checked to have enough patterns")
  Proposal {
    textures: best.chosen[..pins.size].map(choice => Texture.all[choice]),
    is_best: not search.gave_up,
  }
}

const texture_count = Texture.all.size

// A position in `Texture.all`, and a set that has a bit for each.
type Choice = Int where 0 <= it < texture_count
type TextureSet = u32

fn texture_set(has: fn(Texture) -> Bool) -> TextureSet {
  masks.bitmask_x32(k => k < texture_count and has(Texture.all[k]))
}

// Two textures are twins if each of the others is confused with both or with neither.
fn first_twin(texture: Texture, confusions: Confusions) -> Choice {
  Texture.all.find_where(twin => Texture.all.all(other => {
    other == texture
      or other == twin
      or confusions.has(texture, other) == confusions.has(twin, other)
  })) else panic("a texture is its own twin")
}

// A count for each feature, in one vector. None can pass 15, which is all the other features.
type Counts = [u8; max_features]

// Textures for some of the features.
type Partial {
  chosen: [u8; max_features] = [0; max_features],
  is_open: Counts = [0; max_features],  // 1 if it still needs a texture
  free: TextureSet,
  conflicts: Int = 0,
  // For each texture, how many conflicts it would add.
  costs: [Counts; texture_count] = [[0; max_features]; texture_count],
}

// For each feature, the least that a free texture would cost it, or 0 if it has a texture.
inline fn Partial.cheapest(self) -> Counts {
  var least = [u8(max_features); max_features], free = @free
  while free != 0 {
    costs = @costs[free.trailing_zeros()]
    for k in 0..max_features { least[k] = min(least[k], costs[k]) }
    free &= free - 1
  }

  for k in 0..max_features {
    least[k] = if @is_open[k] == 0 { 0 } else { least[k] }
  }

  least
}

type Search {
  neighbors: [Counts; max_features] = [[0; max_features]; max_features],  // of each feature
  degrees: Counts = [0; max_features],
  similar: [TextureSet; texture_count] = [0; texture_count],  // to each texture
  kinds: [Choice; texture_count] = [0; texture_count],  // the same for textures that are twins
  steps_left: Int,
  gave_up: Bool = false,
  best: Partial? = none,
}

fn Search.add_neighbor(edit self, feature: Feature, neighbor: Feature) {
  @neighbors[feature][neighbor] += 1
  @degrees[feature] += 1
}

// An answer has to have fewer conflicts than this.
fn Search.bound(self) -> Int { @best?.conflicts else Int.max_value() }

inline fn Search.extended(self, partial: Partial, feature: Feature, choice: Choice) -> Partial {
  var next = partial, similar = @similar[choice]
  next.chosen[feature] = u8(choice)
  next.is_open[feature] = 0
  next.free &= ~(u32(1) << choice)
  next.conflicts += partial.costs[choice][feature]
  while similar != 0 {
    edit costs = next.costs[similar.trailing_zeros()]
    for k in 0..max_features { costs[k] += @neighbors[feature][k] }
    similar &= similar - 1
  }

  next
}

// The feature whose cheapest texture costs most. A tie goes to the one with the fewest textures at
// that cost, then the one with the most neighbors, and then the earliest.
inline fn Search.hardest(self, partial: Partial, least: Counts) -> Feature? {
  var dearer = [u8(0); max_features], free = partial.free
  while free != 0 {
    costs = partial.costs[free.trailing_zeros()]
    for k in 0..max_features { dearer[k] += u8(costs[k] > least[k]) }
    free &= free - 1
  }

  var worst: u32 = 0
  for k in 0..max_features {
    rank = (u32(least[k]) << 24) | (u32(dearer[k]) << 16) | (u32(@degrees[k]) << 8) | u32(16 - k)
    worst = max(worst, if partial.is_open[k] == 0 { 0 } else { rank })
  }

  if worst == 0 { none } else { 16 - Int(worst & 255) }
}

// How many steps a branch took, and the bound when it began.
type Branch { steps: Int = 0, bound: Int = -1 }

simd fn Search.explore(edit self, partial: Partial) {
  // No way of finishing has fewer conflicts than this.
  least = partial.cheapest()
  at_least = partial.conflicts + least.sum(cost => Int(cost))
  if at_least >= @bound() or not @spend(1) { return }
  feature = @hardest(partial, least) else {
    @best = partial
    return
  }

  var untried = partial.free, cost = least[feature], branches = [Branch {}; texture_count]
  while untried != 0 {
    // The patterns come first, so one vector covers all that can be free.
    var choices = u32(masks.bitmask_x16(k => partial.costs[k][feature] == cost)) & untried
    untried ^= choices
    while choices != 0 {
      if @gave_up or at_least + (cost - least[feature]) >= @bound() { return }
      choice = choices.trailing_zeros()
      choices &= choices - 1

      // If a twin's branch found nothing better, this one would take as many steps to find nothing.
      // They're still counted, so that the shortcut doesn't move the place where the search stops.
      edit twin = branches[@kinds[choice]]
      if twin.bound == @bound() {
        _ = @spend(twin.steps)
      } else {
        (steps_before, bound) = (@steps_left, @bound())
        @explore(@extended(partial, feature, choice))
        twin = Branch { steps: steps_before - @steps_left, bound }
      }
    }

    cost += 1
  }
}

// Gives up if there aren't that many steps left, though never before it has an answer.
fn Search.spend(edit self, steps: Int) -> Bool {
  if @best is not none and steps > max(@steps_left, 0) { @gave_up = true }
  @steps_left -= steps
  not @gave_up
}
