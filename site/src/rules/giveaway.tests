import ./samples { lunch, upright, with_turn }
import ./shapes { Shape }

test "a turned picture is given away by one of its own corners, where nothing else differs" {
  (cube, face) = (Shape.cube.solid(), each(0..6))
  folded = with_turn(lunch, face, each(3, 6, 9))
  found = find_giveaway(cube, folded, lunch) else panic("no corner was found")
  expect cube.faces[face].corners.has(found.corner)
  expect differences(cube, folded, lunch, found.rotation).map(side => cube.sides[side].face)
    == [face, face, face, face]
}

test "nothing gives away the right carton" {
  expect find_giveaway(Shape.cube.solid(), lunch, lunch) is none
}

test "no corner gives away a carton whose corners are all on the original" {
  all_orange = upright([:orange, :orange, :orange, :orange, :orange, :orange])
  one_fish = upright([:orange, :orange, :orange, :orange, :orange, :fish])
  expect find_giveaway(Shape.cube.solid(), all_orange, one_fish) is none
  expect find_giveaway(Shape.cube.solid(), one_fish, all_orange) is not none
}
