// Players who never look at the carton, and go by the patterns alone.
import ./dealer { deal }
import ./giveaway { differences }
import ./levels { level }
import ./puzzle { Pattern, Puzzle }

// How many faces differ between two patterns, at their closest rotation.
fn distance(first: Pattern, second: Pattern) -> Int {
  solid = first.net.solid
  counts = solid.rotations.map(rotation => {
    differences(solid, first.prints, second.prints, rotation)
      .count(side => solid.sides[side].number == 0)
  })

  counts.min() else panic("there's no rotation")
}

// For each pattern, its distances from the others, added up.
fn oddness(puzzle: Puzzle) -> List<Int> {
  puzzle.choices.map(choice => puzzle.choices.sum(other => distance(choice.pattern, other.pattern)))
}

// How much better than a guess it is to take the lowest score, with ties shared.
fn gain(scores: [Int], answer: Size) -> F64 {
  ties = scores.count(score => score == scores.min())
  won = if scores[answer] == scores.min() { 1.0 / F64(ties) } else { 0.0 }
  won - 1.0 / F64(scores.size)
}

test "the pattern that's most like the others is the lunch no more often than a guess is" {
  puzzles = List.filled_by(600, seed => deal(level(3), seed))
  expect puzzles.sum(puzzle => gain(oddness(puzzle), puzzle.answer)) / 600.0 < 0.06
}
