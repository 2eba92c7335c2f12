// The plain version of the search, which takes every step.
import ./confusions { Confusions }
import ./features { Feature, max_features }
import ./search { Proposal }
import ./textures { Texture }
import ./touching { Pair }

// Gives a different pattern to each feature that has no pinned texture. There have to be enough.
pub fn propose(
  pins: [Texture?],
  touching: [Pair],
  confusions: Confusions,
  max_steps: Size,
) -> Proposal {
  var search = Search {
    neighbors: List.filled(pins.size, List<Feature>()),
    similar: Texture.all.map(
      texture => Texture.all.filter(other => confusions.has(texture, other))
    ),
    steps_left: max_steps,
  }

  for pair in touching {
    search.neighbors[pair.first].push(pair.second)
    search.neighbors[pair.second].push(pair.first)
  }

  var start = Partial {}
  for feature, pin in pins {
    if pin is some(texture) { start = search.extended(start, feature, texture) }
  }

  search.explore(start)
  best = search.best else panic("the legend was checked to have enough patterns")
  Proposal { textures: best.chosen.filter_map(texture => texture), is_best: not search.gave_up }
}

const texture_count = Texture.all.size

// Textures for some of the features.
type Partial {
  chosen: [Texture?; max_features] = [none; max_features],
  is_taken: [Bool; texture_count] = [false; texture_count],
  conflicts: Int = 0,
  // For each feature and texture, how many conflicts that choice would add.
  costs: [[u8; texture_count]; max_features] = [[0; texture_count]; max_features],
}

fn Partial.is_free(self, texture: Texture) -> Bool {
  texture.is_pattern() and not @is_taken[Int(texture)]
}

fn Partial.cost(self, feature: Feature, texture: Texture) -> Int { @costs[feature][Int(texture)] }

// The least that a free texture would cost this feature, and how many cost just that.
fn Partial.cheapest(self, feature: Feature) -> (Int, Int) {
  var least = max_features, ties = 0
  for texture in Texture.all {
    if not @is_free(texture) { continue }
    cost = @cost(feature, texture)
    if cost < least { (least, ties) = (cost, 0) }
    if cost == least { ties += 1 }
  }

  (least, ties)
}

type Search {
  neighbors: List<List<Feature>>,  // of each feature
  similar: List<List<Texture>>,    // to each texture
  steps_left: Int,
  gave_up: Bool = false,
  best: Partial? = none,
}

fn Search.extended(self, partial: Partial, feature: Feature, texture: Texture) -> Partial {
  var next = partial
  next.chosen[feature] = texture
  next.is_taken[Int(texture)] = true
  next.conflicts += partial.cost(feature, texture)
  for neighbor in @neighbors[feature] {
    for other in @similar[Int(texture)] { next.costs[neighbor][Int(other)] += 1 }
  }

  next
}

// Returns the feature with the worst choices, if any still needs a texture, and a number of
// conflicts that no way of finishing can get below.
fn Search.survey(self, partial: Partial) -> (Feature?, Int) {
  var hardest: Feature? = none, worst = (-1, 0, 0), at_least = partial.conflicts
  for feature, neighbors in @neighbors {
    if partial.chosen[feature] is not none { continue }
    (least, ties) = partial.cheapest(feature)
    at_least += least
    difficulty = (least, -ties, Int(neighbors.size))
    if difficulty > worst { (hardest, worst) = (feature, difficulty) }
  }

  (hardest, at_least)
}

fn Search.explore(edit self, partial: Partial) {
  (hardest, at_least) = @survey(partial)
  if @best is some(best) {
    if at_least >= best.conflicts { return }
    if @steps_left <= 0 {
      @gave_up = true
      return
    }
  }

  @steps_left -= 1
  feature = hardest else {
    @best = partial
    return
  }

  free = Texture.all.filter(texture => partial.is_free(texture))
  for texture in free.sorted_by(choice => partial.cost(feature, choice)) {
    @explore(@extended(partial, feature, texture))
  }
}
