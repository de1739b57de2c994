import ./dealer { Edition, deal }
import ./levels { level }
import ./samples { cross, lunch, spun, upright, with_turn }
import ./shapes { Shape }

fn explanation(forgery: [Print]) -> Text {
  puzzle = Puzzle.of(Shape.cube.solid(), lunch, [cross(lunch), cross(forgery)])
    else panic("that's no puzzle")
  expect pairings(puzzle, puzzle.choices[0]).is_empty()
  explain(pairings(puzzle, puzzle.choices[1]))
}

// The pear is on the first wall, which meets the floor's pizza and the last wall's cupcake.
const corner = "Look at the ringed corner, next to the pizza and the cupcake. "

test "the explanation says how to turn a picture back" {
  expect explanation(with_turn(lunch, 1, 3))
    == corner + "The pear would need a quarter turn clockwise to match."
  expect explanation(with_turn(lunch, 1, -3))
    == corner + "The pear would need a quarter turn counterclockwise to match."
  expect explanation(with_turn(lunch, 1, 6)) == corner + "The pear would need a half turn to match."
}

test "the explanation names a picture that's out of place" {
  expect explanation(upright([:pizza, :cherries, :carrot, :fish, :cupcake, :mushroom]))
    == corner + "The pear should be where you see the cherries."
}

test "a pattern that folds up facing another way is lined up before it's compared" {
  puzzle = Puzzle.of(Shape.cube.solid(), lunch, [cross(lunch), cross(with_turn(spun, 2, 3))])
    else panic("that's no puzzle")
  choice = puzzle.choices[1]
  found = pairings(puzzle, choice)
  expect explain(found) == corner + "The pear would need a quarter turn clockwise to match."
  expect found.filter(it => it.is_fault()).map(it => (it.face, it.original_face)) == [(2, 1)]
  expect choice.giveaway == 1 and original_corner(puzzle, choice) == 0
}

test "where a picture is at the corner twice, the explanation says which one is wrong" {
  twins = upright([:pizza, :pear, :carrot, :fish, :pear, :mushroom])
  puzzle = Puzzle.of(Shape.cube.solid(), twins, [cross(twins), cross(with_turn(twins, 1, 3))])
    else panic("that's no puzzle")
  expect explain(pairings(puzzle, puzzle.choices[1]))
    == "Look at the ringed corner, next to the pizza and the pear. "
      + "The outlined pear would need a quarter turn clockwise to match."
}

// The faces at the corner that a reader could take this sentence to be about.
fn faces_meant(sentence: Str, at_corner: [Pairing]) -> List<Size> {
  meant = at_corner.filter(face => {
    noun = face.print.picture.noun
    names = if face.is_fault() { [noun, "outlined {noun}"].list() } else { [noun].list() }
    names.any(
      name => sentence.starts_with("The {name} would") or sentence.contains("see the {name}")
    )
  })

  meant.map(face => face.face)
}

test "each sentence of an explanation picks out one face, which is wrong" (seed: Int) {
  puzzle = deal(each(Edition.all), level(each(1..=15)), seed)
  for choice in puzzle.choices.filter(it => it.giveaway is not none) {
    at_corner = pairings(puzzle, choice)
    meant = explain(at_corner).split_text(". ").list()[1..].map(it => faces_meant(it, at_corner))
    expect meant == at_corner.filter(it => it.is_fault()).map(it => [it.face].list())
  }
}
