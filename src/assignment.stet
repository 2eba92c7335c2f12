// Gives each feature a texture, and lists the conflicts that remain. The search only proposes the
// textures: the list is made here, so a fault in the search can't hide a conflict.
import ./confusions { Confusions }
import ./search
import ./textures { Texture }
import ./touching { Pair }

// At most a fraction of a second's work. It's counted in steps, so that every machine gives the
// same answer.
const max_search_steps = 1_000_000

// `textures` has one for each feature, and no two are the same. `is_best` says that no other choice
// has fewer conflicts.
pub type Assignment {
  pub readonly textures: List<Texture>,
  pub readonly conflicts: List<Pair>,
  pub readonly is_best: Bool,
} where Set.of(textures).size == textures.size

pub fn assign(pins: [Texture?], touching: [Pair], confusions: Confusions) -> Assignment {
  // If two features touch and a row of the table has both their textures, that's a conflict.
  claim every pair in touching {
    every group in confusions.groups {
      if group.has(result.textures[pair.first]) and group.has(result.textures[pair.second]) {
        result.conflicts.has(pair)
      }
    }
  }

  // There are no false alarms.
  claim every pair in result.conflicts {
    touching.has(pair) and any group in confusions.groups {
      group.has(result.textures[pair.first]) and group.has(result.textures[pair.second])
    }
  }

  claim every n, pin in pins { (result.textures.get(n) == :line) == (pin == :line) }
  claim every n, pin in pins { (result.textures.get(n) == :solid) == (pin == :solid) }

  proposal = search.propose(pins, touching, confusions, max_search_steps)
  chosen = proposal.textures
  if not is_only_where_pinned(:line, chosen, pins)
      or not is_only_where_pinned(:solid, chosen, pins) {
    panic("line and solid go just to the names that asked for them")
  }

  conflicts = touching.filter(pair => confusions.has(chosen[pair.first], chosen[pair.second]))
  Assignment { textures: chosen, conflicts, is_best: proposal.is_best }
}

fn is_only_where_pinned(texture: Texture, chosen: [Texture], pins: [Texture?]) -> Bool {
  chosen.map(given => given == texture) == pins.map(pin => pin == texture)
}
