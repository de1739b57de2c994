// Players who never look at the carton, and go by the patterns alone.
import ./dealer { deal, latest }
import ./giveaway { differences }
import ./levels { level }
import ./puzzle { Pattern, Puzzle }

// How many faces differ between two patterns, at their closest rotation.
fn distance(first: Pattern, second: Pattern) -> Int {
  solid = first.net.solid
  counts = solid.rotations.map(rotation => {
    differences(solid, first.prints, second.prints, rotation)
      .count(side => solid.sides[side].number == 0)
  })

  counts.min() else panic("there's no rotation")
}

// For each pattern, its distances from the others, added up.
fn oddness(puzzle: Puzzle) -> List<Int> {
  puzzle.choices.map(choice => puzzle.choices.sum(other => distance(choice.pattern, other.pattern)))
}

// How much better than a guess it is to take the lowest score, with ties shared.
fn gain(scores: [Int], answer: Size) -> F64 {
  ties = scores.count(score => score == scores.min())
  won = if scores[answer] == scores.min() { 1.0 / F64(ties) } else { 0.0 }
  won - 1.0 / F64(scores.size)
}

test "the pattern that's most like the others is the lunch no more often than a guess is" {
  puzzles = List.filled_by(600, seed => deal(latest, level(3), seed))
  expect puzzles.sum(puzzle => gain(oddness(puzzle), puzzle.answer)) / 600.0 < 0.06
}

// The things that a player could measure on the road, each with a score for every pattern.
fn clues(puzzle: Puzzle) -> List<List<Int>> {
  patterns = puzzle.choices.map(choice => choice.pattern)
  on_the_road = patterns.flat_map(pattern => pattern.prints)
  [
    oddness(puzzle),
    List.filled_by(patterns.size, place => place),
    List.filled_by(patterns.size, place => place % 2),
    patterns.map(it => it.prints.sum(a => on_the_road.count(b => a.picture == b.picture))),
    patterns.map(it => it.prints.count(print => print.turn == 0)),
    patterns.map(it => it.prints.sum(print => Int(print.picture))),
    patterns.map(it => it.net.panels.sum(panel => Int(panel.hinge?.parent else 0))),
  ]
}

test "on every lunch, taking the lowest or the highest by any clue is as good as a guess" {
  set_time_limit(120s)
  chosen = level(each(1..=15))
  deals = List.filled_by(1000, seed => {
    puzzle = deal(latest, chosen, seed)
    (clues(puzzle), puzzle.answer)
  })

  for clue in 0..deals[0].0.size {
    for sign in [1, -1] {
      total = deals.sum(((scores, answer)) => gain(scores[clue].map(it => sign * it), answer))
      expect (total / 1000.0).abs() < 0.06
    }
  }
}
