import ./giveaway { differences }
import ./levels { level }

// Which trick would explain the difference between a pattern's prints and the carton's.
fn trick_behind(forgery: [Print], prints: [Print]) -> Trick? {
  changed = List.filled_by(prints.size, face => face).filter(face => forgery[face] != prints[face])
  match changed {
    [a] if forgery[a].picture == prints[a].picture => :turn
    [a] if prints.all(print => print.picture != forgery[a].picture) => :stranger
    [a, b] if forgery[a] == prints[b] and forgery[b] == prints[a] => :swap
    else => none
  }
}

test "each level's wrong patterns are made by its tricks" (seed: u32) {
  for number in 1..=15 {
    puzzle = deal(level(number), seed)
    tricks = puzzle.choices.filter_map(choice => trick_behind(choice.pattern.prints, puzzle.prints))
    expect puzzle.choices.size == level(number).tricks.size + 1
    expect tricks.sorted_by(trick => Int(trick)) == level(number).tricks
  }
}

test "a picture that gives a pattern away is turned by at least 60 degrees" (seed: u32) {
  puzzle = deal(level(each(8, 9, 11, 12, 13, 14, 15)), seed)
  solid = puzzle.solid
  for choice in puzzle.choices {
    for side in differences(solid, choice.pattern.prints, puzzle.prints, choice.rotation) {
      folded = carton.seen_from(solid, choice.pattern.prints, side)
      original = carton.seen_from(solid, puzzle.prints, choice.rotation[side])
      expect folded.picture != original.picture or folded.turn_to(original).abs() >= 2
    }
  }
}

// How many different pictures a carton has, and how many of its faces have a symmetric one.
fn variety(number: levels.LevelNumber, seed: Int) -> (Int, Int) {
  pictures = deal(level(number), seed).prints.map(print => print.picture)
  (Set.of(pictures).size, pictures.count(picture => picture.period < 12))
}

test "later cartons have a symmetric picture, and then one picture twice" (seed: u32) {
  expect variety(10, seed) == (8, 0)
  expect variety(11, seed) == (8, 1)
  expect variety(12, seed) == (7, 1)
}

test "the answer is as likely to be in one place as another" {
  answers = List.filled_by(400, seed => deal(level(3), seed).answer)
  for place in 0..4 { expect 70 < answers.count(answer => answer == place) < 130 }
}

expect deal(level(15), 7) == deal(level(15), 7)
expect deal(level(15), 7) != deal(level(15), 8)
