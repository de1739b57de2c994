import ../rules/samples { lunch, with_turn }
import ../rules/shapes { Shape }
import ./model { Model }

// At this zoom a cube's face is 100 wide, and the lid faces the viewer.
fn lid(prints: [Print]) -> Tile {
  tiles = project(Model(:cube).facets, prints, 50.0 * F64(3).sqrt())
  tiles.last() else panic("nothing was drawn")
}

test "the nearest face is painted last, with its picture upright in its middle" {
  tile = lid(lunch)
  expect tile.picture == :mushroom and tile.is_face_up
  expect points(tile.corners) == "-50.00,50.00 50.00,50.00 50.00,-50.00 -50.00,-50.00"
  expect tile.picture_transform == "matrix(0.8800,0.0000 0.0000,0.8800 0.0000,0.0000)"
}

test "a picture that's turned by three hours has its right side at the top" {
  expect lid(with_turn(lunch, 5, 3)).picture_transform
    == "matrix(0.0000,-0.8800 0.8800,0.0000 0.0000,0.0000)"
}

// The radius of a face's largest circle, in tenths of the units of its mesh.
fn room_on(shape: Shape, face: Size) -> Int {
  carton = Model(shape)
  (_, radius) = carton.facets[face].inner_circle()
  (10.0 * radius / carton.scale).round().to_int_clamped()
}

test room_on {
  :juice_box, 1     => 30
  :juice_box, 2     => 20
  :wedge, 0         => 33
  :sweets_packet, 0 => 6
  :sweets_tube, 0   => 69
  :sweets_tube, 1   => 40
}

test "every picture fits on its face" {
  for facet in Model(each(Shape.all)).facets {
    (middle, radius) = facet.inner_circle()
    for i, corner in facet.outline {
      along = (facet.outline[(i + 1) % facet.outline.size] - corner).normalize_or_zero()
      expect along.cross(middle - corner) > radius - 1e-9
    }
  }
}
