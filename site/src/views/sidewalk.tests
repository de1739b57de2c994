// A player who remembers all that the advice tells them to, and nothing else, should be able to
// pick the answer.
import ../rules/dealer { Edition, deal }
import ../rules/faults { pairings }
import ../rules/levels { LevelNumber, level }
import ../rules/pictures { Print }
import ../rules/solid { Solid }

// What that player notes at each side of each face.
fn notes(advice: Str, solid: Solid, prints: [Print]) -> List<Text> {
  across = solid.sides.map(side => prints[solid.sides[side.twin].face].picture.name)
  var found = List<Text>()
  for at, side in solid.sides {
    print = prints[side.face]
    name = print.picture.name
    hour = (print.turn - side.heading).floor_mod(print.picture.period)
    found.push(name)
    if advice.contains("order round each corner") {
      found.push("{name}, then {across[at]}, then {across[side.next]}")
    }

    if advice.contains("which way") or advice.contains("just one picture turned") {
      found.push("{name} has {across[at]} at {hour} o'clock")
    }
  }

  found.sorted()
}

// How many patterns agree with all of those notes.
fn candidates(edition: Edition, number: LevelNumber, seed: Int) -> Int {
  (advice, puzzle) = (what_to_notice(level(number)), deal(edition, level(number), seed))
  remembered = notes(advice, puzzle.solid, puzzle.prints)
  puzzle.choices.count(choice => notes(advice, puzzle.solid, choice.pattern.prints) == remembered)
}

test "the advice is enough to spot a swap on a wedge, which leaves every neighbor as it was" {
  expect candidates(:first, 4, 1) == 1
}

test "on every level, the advice is enough to tell the answer from each wrong pattern" {
  (edition, number) = (each(Edition.all), each(1..=15))
  for seed in 0..300 { expect candidates(edition, number, seed) == 1 }
}

test "no corner shows more turned pictures than the advice warns of" (seed: Int) {
  chosen = level(each(1..=15))
  puzzle = deal(each(Edition.all), chosen, seed)
  warned_of = if what_to_notice(chosen).contains("turned") { 1 } else { 0 }
  for choice in puzzle.choices {
    faults = pairings(puzzle, choice).filter(pairing => pairing.is_fault())
    expect faults.count(fault => fault.print.picture == fault.original.picture) <= warned_of
  }
}
