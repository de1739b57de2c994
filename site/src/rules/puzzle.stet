// A carton and the patterns to choose from. The claims on Puzzle are the rules of the game.
import ./carton { find_match, is_match, is_same_as_itself, is_same_carton }
import ./giveaway { find_giveaway, gives_away }
import ./net { Net }
import ./pictures { Print }
import ./rotations { Rotation, is_rotation }
import ./solid { Solid }

// Folding a net puts each panel on its own face, so a pattern's prints are listed by face, as a
// carton's are.
pub data Pattern { net: Net, prints: List<Print> }

// The rotation lines the folded pattern up with the carton, as well as that can be done.
pub data Choice { pattern: Pattern, rotation: Rotation, giveaway: Size? }

pub type Puzzle {
  pub readonly solid: Solid,
  pub readonly prints: List<Print>,
  pub readonly choices: List<Choice>,
  pub readonly answer: Size,
}
  // Exactly one choice folds into the carton, and at least one doesn't.
  claim @answer < @choices.size and @choices.size >= 2
  claim every at, choice in @choices {
    is_same_carton(@solid, choice.pattern.prints, @prints) == (at == @answer)
  }
  // The carton has one print for each face.
  claim @prints.size == @solid.faces.size
  // So has each choice, which is a net of this solid with no face left out.
  claim every choice in @choices { is_whole(@solid, choice.pattern) }
  // The right choice is never faulted, and each wrong one has a corner that gives it away.
  claim every at, choice in @choices { (choice.giveaway is none) == (at == @answer) }
  claim every choice in @choices { is_fairly_judged(@solid, @prints, choice) }

spec fn is_whole(solid: Solid, pattern: Pattern) -> Bool {
  pattern.net.solid == solid
    and pattern.net.has_every_face()
    and pattern.prints.size == solid.faces.size
}

// A choice is shown beside the carton under a true rotation. If it's faulted, that's for a corner
// that the carton hasn't got, and if it isn't, it matches the carton just as it's shown.
spec fn is_fairly_judged(solid: Solid, prints: [Print], choice: Choice) -> Bool {
  is_rotation(solid.sides, choice.rotation) and match choice.giveaway {
    some(corner) => gives_away(solid, choice.pattern.prints, prints, corner)
    none => is_match(solid, choice.pattern.prints, prints, choice.rotation)
  }
}

// Returns none unless the patterns make a fair puzzle. It finds the answer for itself.
pub fn Puzzle.of(take solid: Solid, take prints: List<Print>, patterns: [Pattern]) -> Puzzle? {
  claim if result is some(puzzle) {
    puzzle.solid == solid
      and puzzle.prints == prints
      and puzzle.choices.map(choice => choice.pattern) == patterns
  }

  if patterns.size < 2 or prints.size != solid.faces.size { return none }
  var choices = List<Choice>()
  for pattern in patterns {
    invariant every choice in choices {
      is_whole(solid, choice.pattern)
        and is_fairly_judged(solid, prints, choice)
        and (choice.giveaway is none) == is_same_carton(solid, choice.pattern.prints, prints)
    }

    if pattern.net.solid != solid or not pattern.net.is_complete() { return none }
    if pattern.prints.size != solid.faces.size { return none }
    choices.push(try judge(solid, prints, pattern))
  }

  answer = try choices.find_where(choice => choice.giveaway is none)
  if choices.find_last_where(choice => choice.giveaway is none) != answer { return none }
  Puzzle { solid, prints, choices, answer }
}

// The puzzles that these patterns make, with each in turn as the lunch. Returns none unless every
// one is fair, since a pattern that couldn't be the lunch could be ruled out without the carton.
pub fn with_each_answer(solid: Solid, patterns: [Pattern]) -> List<Puzzle>? {
  // They all look the same on the road, and each pattern is the answer to exactly one.
  claim if result is some(puzzles) {
    puzzles.size == patterns.size and every at, puzzle in puzzles {
      puzzle.choices.map(choice => choice.pattern) == patterns and puzzle.answer == at
    }
  }

  var puzzles = List<Puzzle>()
  for pattern in patterns {
    puzzle = try Puzzle.of(copy solid, pattern.prints, patterns)
    proof is_same_as_itself(solid, pattern.prints)
    puzzles.push(puzzle)
  }

  puzzles
}

// Returns none for a pattern that's wrong in a way that no single corner shows.
fn judge(solid: Solid, prints: [Print], pattern: Pattern) -> Choice? {
  claim if result is some(choice) {
    choice.pattern == pattern
      and is_fairly_judged(solid, prints, choice)
      and (choice.giveaway is none) == is_same_carton(solid, pattern.prints, prints)
  }

  if find_match(solid, pattern.prints, prints) is some(rotation) {
    return Choice { pattern, rotation, giveaway: none }
  }

  found = try find_giveaway(solid, pattern.prints, prints)
  Choice { pattern, rotation: found.rotation, giveaway: found.corner }
}
