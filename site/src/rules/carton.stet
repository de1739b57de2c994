// When two decorated cartons are the same carton. A carton's prints are listed by face.
import ./pictures { Print, full_turn }
import ./rotations { Rotation, is_rotation }
import ./solid { Solid }

// The print on a side's face, as it looks when that side is at the bottom.
//
// This takes a face's sides to be evenly spread round the clock. That's untrue of the wedge's
// triangles, but no rotation takes one of their sides to a side with another number, so it cancels.
pub fn seen_from(solid: Solid, prints: [Print], side: Size) -> Print {
  (face, number) = (solid.sides[side].face, solid.sides[side].number)
  prints[face].turned_by(-number * full_turn / solid.faces[face].corners.size)
}

// Whether a side of the first carton looks like the side of the second that a rotation lays it on.
pub fn agrees_at(
  solid: Solid,
  first: [Print],
  second: [Print],
  rotation: [Size],
  side: Size,
) -> Bool {
  seen_from(solid, first, side).looks_like(seen_from(solid, second, rotation[side]))
}

// There's some way to turn the first carton so that it looks like the second from every side.
pub spec fn is_same_carton(solid: Solid, first: [Print], second: [Print]) -> Bool {
  any rotation: Rotation {
    is_rotation(solid.sides, rotation)
      and every side in 0..solid.sides.size { agrees_at(solid, first, second, rotation, side) }
  }
}

// Returns a rotation that makes the first carton look like the second, if there is one.
pub fn find_match(solid: Solid, first: [Print], second: [Print]) -> Rotation? {
  claim (result is not none) == is_same_carton(solid, first, second)

  for rotation in solid.rotations {
    if agrees_everywhere(solid, first, second, rotation) { return rotation }
  }

  none
}

fn agrees_everywhere(solid: Solid, first: [Print], second: [Print], rotation: [Size]) -> Bool {
  claim result
    == every side in 0..solid.sides.size { agrees_at(solid, first, second, rotation, side) }

  for side in 0..solid.sides.size {
    if not agrees_at(solid, first, second, rotation, side) { return false }
  }

  true
}
