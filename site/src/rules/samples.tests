// Cartons and patterns that are small enough to work through by hand.
import ./net { Net }
import ./pictures { Picture, Print }
import ./puzzle { Pattern }
import ./shapes { Shape }

// A prism's faces are its floor, its walls and its lid. With no turn, a wall's picture is upright.
pub fn upright(pictures: [Picture]) -> List<Print> {
  pictures.map(picture => Print { picture, turn: 0 })
}

pub const lunch = upright([:pizza, :pear, :carrot, :fish, :cupcake, :mushroom])

// This is the same carton as `lunch`, spun by a quarter turn.
pub const spun =
  with_turn(with_turn(upright([:pizza, :cupcake, :pear, :carrot, :fish, :mushroom]), 5, 3), 0, -3)

pub fn with_turn(take prints: List<Print>, face: Size, hours: Int) -> List<Print> {
  prints[face] = prints[face].turned_by(hours)
  prints
}

// The floor of a cube, with a wall on each side, and the lid beyond the first wall.
pub fn cross(take prints: List<Print>) -> Pattern {
  var net = Net(Shape.cube.solid(), 0)
  for side in 0..4 { expect net.open_out(0, side) }
  expect not net.is_complete()
  expect net.open_out(1, 2)
  Pattern { net, prints }
}
