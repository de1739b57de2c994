// Makes up puzzles at random. Nothing here is trusted, since Net and Puzzle check what it proposes.
import random
import ./editions/first { propose_carton_first }
import ./editions/second { propose_patterns_first }
import ./levels { Level }
import ./puzzle { Puzzle }

// Links outlive changes to the game, so an edition never changes, and a new way to deal is a new
// edition. Each has its own file in editions/, beside the draws that they share.
pub type Edition = first | second

pub const latest = Edition.second

// A seed always gives the same puzzle.
pub fn deal(edition: Edition, level: Level, seed: Int) -> Puzzle {
  var rng = random.new(seed)
  solid = level.day.shape.solid()
  loop {
    proposal = match edition {
      :first => propose_carton_first(edit rng, solid, level)
      :second => propose_patterns_first(edit rng, solid, level)
    }

    if proposal is some(puzzle) { return puzzle }
  }
}
