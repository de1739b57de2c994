// The first edition, which only `carton=` links use. It makes the carton, and then one wrong
// pattern from it by each of the level's tricks. So its answer is usually the pattern most like the
// others.
import random { Rng }
import ../carton { find_match }
import ../levels { Level }
import ../pictures { Print }
import ../puzzle { Pattern, Puzzle }
import ../solid { Solid }
import ./draws { decorate, forge, tidy_net }

// A trick can come to nothing, as when it turns an orange slice, and then this returns none.
pub fn propose_carton_first(edit rng: Rng, solid: Solid, level: Level) -> Puzzle? {
  prints = decorate(edit rng, solid, level.decor)
  var versions: List<List<Print>> = [prints]
  for trick in level.tricks {
    forgery = forge(edit rng, solid, prints, trick)
    if versions.any(other => find_match(solid, forgery, other) is not none) { return none }
    versions.push(forgery)
  }

  rng.shuffle(edit versions)
  patterns = versions.map(version => Pattern { net: tidy_net(edit rng, solid), prints: version })
  Puzzle.of(solid, prints, patterns)
}
