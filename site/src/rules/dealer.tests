import codec
import sha256 { sha256 }
import ./giveaway { differences }
import ./levels { LevelNumber, level }

// Which trick would explain the difference between a pattern's prints and the carton's.
fn trick_behind(forgery: [Print], prints: [Print]) -> Trick? {
  changed = List.filled_by(prints.size, face => face).filter(face => forgery[face] != prints[face])
  match changed {
    [a] if forgery[a].picture == prints[a].picture => :turn
    [a] if prints.all(print => print.picture != forgery[a].picture) => :stranger
    [a, b] if forgery[a] == prints[b] and forgery[b] == prints[a] => :swap
    else => none
  }
}

test "each level's wrong patterns are made by its tricks" (seed: Int) {
  for number in 1..=15 {
    puzzle = deal(level(number), seed)
    tricks = puzzle.choices.filter_map(choice => trick_behind(choice.pattern.prints, puzzle.prints))
    expect puzzle.choices.size == level(number).tricks.size + 1
    expect tricks.sorted_by(trick => Int(trick)) == level(number).tricks
  }
}

test "a picture that gives a pattern away is turned by at least 60 degrees" (seed: Int) {
  puzzle = deal(level(each(8, 9, 11, 12, 13, 14, 15)), seed)
  solid = puzzle.solid
  for choice in puzzle.choices {
    for side in differences(solid, choice.pattern.prints, puzzle.prints, choice.rotation) {
      folded = carton.seen_from(solid, choice.pattern.prints, side)
      original = carton.seen_from(solid, puzzle.prints, choice.rotation[side])
      expect folded.picture != original.picture or folded.turn_to(original).abs() >= 2
    }
  }
}

// How many different pictures a carton has, and how many of its faces have a symmetric one.
fn variety(number: LevelNumber, seed: Int) -> (Int, Int) {
  pictures = deal(level(number), seed).prints.map(print => print.picture)
  (Set.of(pictures).size, pictures.count(picture => picture.period < 12))
}

test "later cartons have a symmetric picture, and then one picture twice" (seed: Int) {
  expect variety(10, seed) == (8, 0)
  expect variety(11, seed) == (8, 1)
  expect variety(12, seed) == (7, 1)
}

test "the answer is as likely to be in one place as another" {
  answers = List.filled_by(400, seed => deal(level(3), seed).answer)
  for place in 0..4 { expect 70 < answers.count(answer => answer == place) < 130 }
}

expect deal(level(15), 7) == deal(level(15), 7)
expect deal(level(15), 7) != deal(level(15), 8)

// All that a player can see of a deal: the carton, and each pattern's prints and creases.
fn written_out(puzzle: Puzzle) -> Text {
  patterns = puzzle.choices.map(choice => {
    panels = choice.pattern.net.panels.map(panel => {
      crease = panel.hinge.map(hinge => " on {hinge.parent}.{hinge.parent_side}") else ""
      "{panel.face}{crease}"
    })

    "{prints_written_out(choice.pattern.prints)} cut as {panels.join(", ")}"
  })

  "{prints_written_out(puzzle.prints)}\n{patterns.join("\n")}\n"
}

fn prints_written_out(prints: [Print]) -> Text {
  prints.map(print => "{print.picture.name} {print.turn}").join(", ")
}

fn fingerprint(number: LevelNumber) -> Text {
  seeds = List.filled_by(20, at => at * 52_631) + [-1, Int.min_value(), Int.max_value()]
  deals = seeds.map(seed => written_out(deal(level(number), seed)))
  codec.hex(sha256(deals.join("\n"))[..6])
}

// A link holds only a level and a seed. If one of these changes, so have links that people have
// already shared, so mend the dealer and leave these alone.
test fingerprint {
  1  => "bc907c8877c8"
  2  => "b666af099a83"
  3  => "6d26da41602e"
  4  => "afc05bcf9435"
  5  => "f7ef78a0f4a8"
  6  => "0dc830d6377d"
  7  => "1ad771a98b88"
  8  => "ef3a7c643534"
  9  => "077a9bc80e9b"
  10 => "e1b59f0ca99f"
  11 => "94bc5f1dfba3"
  12 => "0df0f012dca7"
  13 => "37cfe4ba0906"
  14 => "0d8c7370558f"
  15 => "d5d4b076391f"
}
