import codec
import sha256 { sha256 }
import ./carton
import ./giveaway { differences }
import ./levels { LevelNumber, Trick, level }
import ./pictures { Picture, Print }

// Which trick would explain the difference between a pattern's prints and the carton's.
fn trick_behind(forgery: [Print], prints: [Print]) -> Trick? {
  changed = List.filled_by(prints.size, face => face).filter(face => forgery[face] != prints[face])
  match changed {
    [a] if forgery[a].picture == prints[a].picture => :turn
    [a] if prints.all(print => print.picture != forgery[a].picture) => :stranger
    [a, b] if forgery[a] == prints[b] and forgery[b] == prints[a] => :swap
    else => none
  }
}

test "in the first edition, each level's wrong patterns are made by its tricks" (seed: Int) {
  for number in 1..=15 {
    puzzle = deal(:first, level(number), seed)
    tricks = puzzle.choices.filter_map(choice => trick_behind(choice.pattern.prints, puzzle.prints))
    expect puzzle.choices.size == level(number).tricks.size + 1
    expect tricks.sorted_by(trick => Int(trick)) == level(number).tricks
  }
}

// The tricks on separate faces that would explain the difference. It panics if there are none such.
fn tricks_behind(forgery: [Print], prints: [Print]) -> List<Trick> {
  var tricks = List<Trick>()
  for face, print in forgery {
    if print == prints[face] { continue }
    if print.picture == prints[face].picture {
      tricks.push(:turn)
    } else if prints.all(other => other.picture != print.picture) {
      tricks.push(:stranger)
    } else {
      home = prints.find(print) else panic("a picture was both moved and turned")
      expect forgery[home] == prints[face]
      if home < face { tricks.push(:swap) }
    }
  }

  tricks
}

test "a fresh deal has its level's kinds of change, and at most two in a pattern" (seed: Int) {
  for number in 1..=15 {
    puzzle = deal(latest, level(number), seed)
    changes = puzzle.choices.map(choice => tricks_behind(choice.pattern.prints, puzzle.prints))
    expect puzzle.solid == level(number).day.shape.solid()
    expect Set.of(changes.flatten()) == Set.of(level(number).tricks)
    expect changes.all(tricks => tricks.size <= 2 and tricks.count(it => it == :turn) <= 1)
  }
}

test "a lunch with other changes than turns keeps its number of choices" (seed: Int) {
  counts = [1, 2, 3, 4, 5, 7, 8, 10, 11, 13].map(it => deal(latest, level(it), seed).choices.size)
  expect counts == [3, 3, 4, 4, 4, 4, 4, 4, 4, 4]
}

// The face at which the first wrong pattern differs from the carton.
fn turned_face(puzzle: Puzzle) -> Size {
  wrong = puzzle.choices[if puzzle.answer == 0 { 1 } else { 0 }]
  sides = differences(puzzle.solid, wrong.pattern.prints, puzzle.prints, wrong.rotation)
  puzzle.solid.sides[sides[0]].face
}

const subtlest: List<LevelNumber> = [6, 9, 12, 14, 15]

test "on the subtlest lunches, each wrong pattern has just one picture turned" (seed: Int) {
  puzzle = deal(latest, level(each(subtlest)), seed)
  for at, choice in puzzle.choices {
    expect at == puzzle.answer or trick_behind(choice.pattern.prints, puzzle.prints) == :turn
  }

  is_on_triangle = puzzle.solid.faces[turned_face(puzzle)].corners.size == 3
  expect puzzle.choices.size == if is_on_triangle { 3 } else { 4 }
}

test "the turned picture can be any with a clear top, on any face, and can be a twin" {
  chosen = level(each(subtlest))
  var faces = Set<Size>(), pictures = Set<Picture>(), twins = 0
  for seed in 0..200 {
    puzzle = deal(latest, chosen, seed)
    picture = puzzle.prints[turned_face(puzzle)].picture
    faces.add(turned_face(puzzle))
    pictures.add(picture)
    if puzzle.prints.count(print => print.picture == picture) == 2 { twins += 1 }
  }

  expect faces.size == chosen.day.shape.solid().faces.size
  expect pictures == Set.of(Picture.all.filter(picture => picture.period == 12))
  expect (twins > 0) == (chosen.decor == :twins)
}

test "a picture that gives a pattern away is turned by at least 60 degrees" (seed: Int) {
  puzzle = deal(each(Edition.all), level(each(8, 9, 11, 12, 13, 14, 15)), seed)
  solid = puzzle.solid
  for choice in puzzle.choices {
    for side in differences(solid, choice.pattern.prints, puzzle.prints, choice.rotation) {
      folded = carton.seen_from(solid, choice.pattern.prints, side)
      original = carton.seen_from(solid, puzzle.prints, choice.rotation[side])
      expect folded.picture != original.picture or folded.turn_to(original).abs() >= 2
    }
  }
}

// How many different pictures a carton has, and how many of its faces have a symmetric one.
fn variety(edition: Edition, number: LevelNumber, seed: Int) -> (Int, Int) {
  pictures = deal(edition, level(number), seed).prints.map(print => print.picture)
  (Set.of(pictures).size, pictures.count(picture => picture.period < 12))
}

test "later cartons have a symmetric picture, and then one picture twice" (seed: Int) {
  edition = each(Edition.all)
  expect variety(edition, 10, seed) == (8, 0)
  expect variety(edition, 11, seed) == (8, 1)
  expect variety(edition, 12, seed) == (7, 1)
}

test "the answer is as likely to be in one place as another" {
  edition = each(Edition.all)
  answers = List.filled_by(400, seed => deal(edition, level(3), seed).answer)
  for place in 0..4 { expect 70 < answers.count(answer => answer == place) < 130 }
}

expect Edition.all.all(edition => deal(edition, level(15), 7) == deal(edition, level(15), 7))
expect Edition.all.all(edition => deal(edition, level(15), 7) != deal(edition, level(15), 8))

// All that a player can see of a deal: the carton, and each pattern's prints and creases.
fn written_out(puzzle: Puzzle) -> Text {
  patterns = puzzle.choices.map(choice => {
    panels = choice.pattern.net.panels.map(panel => {
      crease = panel.hinge.map(hinge => " on {hinge.parent}.{hinge.parent_side}") else ""
      "{panel.face}{crease}"
    })

    "{prints_written_out(choice.pattern.prints)} cut as {panels.join(", ")}"
  })

  "{prints_written_out(puzzle.prints)}\n{patterns.join("\n")}\n"
}

fn prints_written_out(prints: [Print]) -> Text {
  prints.map(print => "{print.picture.name} {print.turn}").join(", ")
}

fn fingerprint(edition: Edition, number: LevelNumber) -> Text {
  seeds = List.filled_by(20, at => at * 52_631) + [-1, Int.min_value(), Int.max_value()]
  deals = seeds.map(seed => written_out(deal(edition, level(number), seed)))
  codec.hex(sha256(deals.join("\n"))[..6])
}

// A link holds only an edition, a level and a seed. If one of these changes, so have links that
// people have already shared, so mend the dealer and leave these alone.
test fingerprint {
  :first, 1   => "bc907c8877c8"
  :first, 2   => "b666af099a83"
  :first, 3   => "6d26da41602e"
  :first, 4   => "afc05bcf9435"
  :first, 5   => "f7ef78a0f4a8"
  :first, 6   => "0dc830d6377d"
  :first, 7   => "1ad771a98b88"
  :first, 8   => "ef3a7c643534"
  :first, 9   => "077a9bc80e9b"
  :first, 10  => "e1b59f0ca99f"
  :first, 11  => "94bc5f1dfba3"
  :first, 12  => "0df0f012dca7"
  :first, 13  => "37cfe4ba0906"
  :first, 14  => "0d8c7370558f"
  :first, 15  => "d5d4b076391f"
  :second, 1  => "d5a0f55609a3"
  :second, 2  => "267bf18c5fc0"
  :second, 3  => "ab7a24798399"
  :second, 4  => "a1fee8b1585a"
  :second, 5  => "2a8fbe6d2884"
  :second, 6  => "520e75b7972a"
  :second, 7  => "50cd893e4d62"
  :second, 8  => "1d37527abccd"
  :second, 9  => "318ccfc55479"
  :second, 10 => "bac5441ddaa7"
  :second, 11 => "8cb0c54bd292"
  :second, 12 => "e0208256a239"
  :second, 13 => "09c93697038e"
  :second, 14 => "49c41aaf5867"
  :second, 15 => "7ed7a7817469"
}
