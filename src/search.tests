import random
import ./plain_search

fn conflicts(chosen: [Texture], touching: [Pair], groups: [List<Texture>]) -> Int {
  touching.count(
    pair => groups.any(group => group.has(chosen[pair.first]) and group.has(chosen[pair.second]))
  )
}

// Tries every way to go on from `chosen`.
fn fewest(chosen: [Texture], pins: [Texture?], touching: [Pair], groups: [List<Texture>]) -> Int {
  if chosen.size == pins.size { return conflicts(chosen, touching, groups) }
  pin = pins[chosen.size]
  allowed = Texture.all.filter(texture => {
    if pin is not none { return pin == texture }
    texture is not :blank | :solid | :line and not chosen.has(texture) and not pins.has(texture)
  })

  allowed.map(texture => fewest(chosen + [texture], pins, touching, groups)).min()
    else panic("there are enough")
}

fn all_pairs(count: Int) -> List<Pair> {
  var found = List<Pair>()
  for first in 0..count {
    for second in first + 1..count { found.push(Pair { first, second }) }
  }

  found
}

// Most features are pinned, which makes conflicts common and leaves few enough ways to try them
// all.
test "finds as few conflicts as trying everything does" (seed: u32) {
  var rng = random.new(seed), shuffled = Texture.all.map(texture => texture)
  rng.shuffle(edit shuffled)
  var pins = List<Texture?>()
  for n in 0..14 {
    pins.push(if n < 10 { shuffled[n] } else { none })
  }

  rng.shuffle(edit pins)
  touching = all_pairs(14).filter(_ => rng.below(3) == 0)
  groups = List.filled_by(3, _ => Texture.all.filter(_ => rng.below(3) == 0))

  proposal = propose(pins, touching, Confusions { groups }, 10_000)
  expect proposal.is_best and Set.of(proposal.textures).size == 14
  expect conflicts(proposal.textures, touching, groups) == fewest([], pins, touching, groups)
  for n, texture in proposal.textures {
    expect if pins[n] is none { texture.is_pattern() } else { pins[n] == texture }
  }
}

test "a search that's cut short still gives every feature a texture, and says so" {
  confusions = Confusions { groups: [Texture.all.map(texture => texture)] }
  proposal = propose(List<Texture?>.filled(14, none), all_pairs(14), confusions, each(0, 100))
  expect Set.of(proposal.textures).size == 14 and not proposal.is_best
}

test "finds an answer with no conflicts, in a plan that was built around one" (seed: u32) {
  var rng = random.new(seed), hidden = Texture.all.filter(texture => texture.is_pattern())
  groups: List<List<Texture>> = [hidden[..4], hidden[3..8], hidden[8..11], hidden[11..]]
  rng.shuffle(edit hidden)
  touching = all_pairs(8).filter(pair => conflicts(hidden, [pair], groups) == 0)

  proposal = propose(List<Texture?>.filled(8, none), touching, Confusions { groups }, 1_000_000)
  expect conflicts(proposal.textures, touching, groups) == 0
}

// Small tables leave many textures that are twins, and crowded plans leave conflicts.
test "gives the plain version's answer, wherever it's cut short" (seed: u32) {
  var rng = random.new(seed), shuffled = Texture.all.map(texture => texture)
  rng.shuffle(edit shuffled)
  (count, pinned, sparseness) = (1 + rng.below(14), rng.below(8), 2 + rng.below(8))
  var pins = List<Texture?>.filled_by(count, n => if n < pinned { shuffled[n] } else { none })
  rng.shuffle(edit pins)
  touching = all_pairs(count).filter(_ => rng.below(sparseness) != 0)
  groups = List.filled_by(rng.below(5), _ => Texture.all.filter(_ => rng.below(3) == 0))
  for max_steps in [rng.below(20), rng.below(200), rng.below(2000)] {
    expect propose(pins, touching, Confusions { groups }, max_steps)
      == plain_search.propose(pins, touching, Confusions { groups }, max_steps)
  }
}

test "skipped steps are counted exactly" {
  confusions = Confusions { groups: [Texture.all[..7], Texture.all[7..]] }
  pins = List<Texture?>.filled(3, none)
  for max_steps in 0..150 {
    expect propose(pins, all_pairs(3), confusions, max_steps)
      == plain_search.propose(pins, all_pairs(3), confusions, max_steps)
  }
}
