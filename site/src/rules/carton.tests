import ./samples { lunch, upright, with_turn }
import ./shapes { Shape }

fn is_same(shape: Shape, first: [Print], second: [Print]) -> Bool {
  find_match(shape.solid(), first, second) is not none
}

test "a cube that's spun on the table is the same cube" {
  walls_moved = upright([:pizza, :cupcake, :pear, :carrot, :fish, :mushroom])
  expect not is_same(:cube, lunch, walls_moved)

  // The lid goes round with the walls, and from below the floor seems to go the other way.
  expect is_same(:cube, lunch, with_turn(with_turn(walls_moved, 5, 3), 0, -3))
  expect not is_same(:cube, lunch, with_turn(with_turn(walls_moved, 5, -3), 0, 3))
}

test "a juice box can be spun by a half turn, but not by a quarter" {
  start = upright([:orange, :pear, :carrot, :fish, :cupcake, :orange])
  expect is_same(:juice_box, start, upright([:orange, :fish, :cupcake, :pear, :carrot, :orange]))
  expect not is_same(:juice_box, start, upright([
    :orange, :cupcake, :pear, :carrot, :fish, :orange,
  ]))
}

test "a mirror image is a different carton" {
  start = upright([:orange, :pear, :carrot, :fish, :cupcake, :orange])
  expect not is_same(:cube, start, upright([:orange, :pear, :cupcake, :fish, :carrot, :orange]))
}

test "turning one picture matters unless the picture hides it" {
  start = upright([:pizza, :toffee, :waffle, :orange, :cupcake, :mushroom])
  hidden_turns = [0, 1, 2, 3].map(face => [3, 6, 9].filter(hours => {
    is_same(:cube, start, with_turn(start, face, hours))
  }))

  expect hidden_turns == [[], [6], [3, 6, 9], [3, 6, 9]]
}

test "turning a picture doesn't matter if the whole carton can turn to follow it" {
  start = upright([:orange, :pear, :pear, :pear, :pear, :fish])
  expect is_same(:cube, start, with_turn(start, 5, 3))
  expect not is_same(:cube, start, with_turn(start, 1, 3))
}

// Burnside's lemma gives (4^6 + 3 × 0 + 6 × 0 + 8 × 4^2 + 6 × 4^3) / 24 ways to put an arrow on
// each face of a cube.
test "there are 192 different cubes with a pear on each face" {
  set_time_limit(120s)
  solid = Shape.cube.solid()
  var kinds = List<List<Print>>()

  // Any cube can be turned so that the pear on its floor has no turn.
  for code in 0..1024 {
    prints =
      List.filled_by(6, face => Print { picture: :pear, turn: code * 4 / Int(4).pow(face) % 4 * 3 })
    if kinds.all(kind => find_match(solid, prints, kind) is none) { kinds.push(prints) }
  }

  expect kinds.size == 192
}
