// The second edition, which deals each fresh carton and `deal=` link. It makes all of the patterns,
// and then draws one by lot to be the lunch. A level's tricks say what kinds of change there are
// between them, and there's at most one more pattern than there are tricks.
import random { Rng }
import ../levels { Level, Trick }
import ../pictures { Print, full_turn }
import ../puzzle { Pattern, Puzzle, with_each_answer }
import ../solid { Solid }
import ./draws { decorate, forge, pick, strangers_to, tidy_net, turn_step }

// The lunch is drawn last, when all that's on the road is settled and nothing more can be refused.
// So the patterns say nothing about which it is.
pub fn propose_patterns_first(edit rng: Rng, solid: Solid, level: Level) -> Puzzle? {
  prints = decorate(edit rng, solid, level.decor)
  var versions = if level.only_uses(:stranger) {
    with_each_stranger(edit rng, prints)
  } else if level.only_uses(:turn) {
    with_each_turn(edit rng, solid, prints)
  } else {
    try with_two_changes(edit rng, solid, prints, level.tricks)
  }

  rng.shuffle(edit versions)
  versions.truncate(level.tricks.size + 1)
  patterns = versions.map(version => Pattern { net: tidy_net(edit rng, solid), prints: version })
  pick(edit rng, try with_each_answer(solid, patterns))
}

// One face, with each picture that isn't on the carton.
fn with_each_stranger(edit rng: Rng, prints: [Print]) -> List<List<Print>> {
  face = rng.below(prints.size)
  strangers_to(prints).map(picture => with_print(prints, face, Print { ..prints[face], picture }))
}

// One picture, each way round. If they turned different ones, some two would differ by two turns.
fn with_each_turn(edit rng: Rng, solid: Solid, prints: [Print]) -> List<List<Print>> {
  faces = List.filled_by(prints.size, face => face)
  face = pick(edit rng, faces.filter(it => prints[it].picture.period == full_turn))
  step = turn_step(solid, face)
  List.filled_by(
    full_turn / step,
    way => with_print(prints, face, prints[face].turned_by(way * step)),
  )
}

fn with_print(take prints: List<Print>, face: Int, print: Print) -> List<Print> {
  prints[face] = print
  prints
}

// Plays the first and last tricks on separate faces, and returns the prints with neither, either
// and both. Whichever is the lunch, the others differ from it by one, the other and both.
fn with_two_changes(
  edit rng: Rng,
  solid: Solid,
  prints: [Print],
  tricks: [Trick],
) -> List<List<Print>>? {
  one = forge(edit rng, solid, prints, tricks[0])
  other = forge(edit rng, solid, prints, tricks[tricks.size - 1])
  var both = copy one
  for face, print in other {
    if print == prints[face] { continue }
    if one[face] != prints[face] { return none }
    both[face] = print
  }

  // Two swaps can cancel out, for a player who remembers the pictures' order as they're advised to.
  if are_in_same_order(solid, both, prints) { return none }
  [prints.list(), one, other, both]
}

// Some rotation puts each picture in its place, though perhaps not the right way round.
fn are_in_same_order(solid: Solid, first: [Print], second: [Print]) -> Bool {
  solid.rotations.any(rotation => every at, side in solid.sides {
    first[side.face].picture == second[solid.sides[rotation[at]].face].picture
  })
}
