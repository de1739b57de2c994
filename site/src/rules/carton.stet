// When two decorated cartons are the same carton. A carton's prints are listed by face.
import ./pictures { Print }
import ./rotations { Rotation, is_rotation }
import ./solid { Solid }

// A side of the first carton looks like the side of the second that a rotation lays it on. Their
// faces have the same picture, at the same angle to those sides, give or take the picture's
// symmetry.
pub spec fn looks_alike(
  solid: Solid,
  first: [Print],
  second: [Print],
  rotation: [Size],
  side: Int,
) -> Bool {
  here = solid.sides.get(side) else return false
  partner = rotation.get(side) else return false
  there = solid.sides.get(partner) else return false
  a = first.get(here.face) else return false
  b = second.get(there.face) else return false
  a.picture == b.picture
    and ((a.turn - here.heading) - (b.turn - there.heading)) % a.picture.period == 0
}

pub fn agrees_at(
  solid: Solid,
  first: [Print],
  second: [Print],
  rotation: [Size],
  side: Size,
) -> Bool {
  claim result == looks_alike(solid, first, second, rotation, side)

  seen_from(solid, first, side).looks_like(seen_from(solid, second, rotation[side]))
}

// The print on a side's face, as it looks when that side is at the bottom.
pub fn seen_from(solid: Solid, prints: [Print], side: Size) -> Print {
  prints[solid.sides[side].face].turned_by(-solid.sides[side].heading)
}

// This rotation of the solid makes the first carton look like the second from every side.
pub spec fn is_match(solid: Solid, first: [Print], second: [Print], rotation: [Size]) -> Bool {
  is_rotation(solid.sides, rotation)
    and every side in 0..solid.sides.size { looks_alike(solid, first, second, rotation, side) }
}

pub spec fn is_same_carton(solid: Solid, first: [Print], second: [Print]) -> Bool {
  any rotation: Rotation { is_match(solid, first, second, rotation) }
}

// Returns a rotation that makes the first carton look like the second, if there is one.
pub fn find_match(solid: Solid, first: [Print], second: [Print]) -> Rotation? {
  claim (result is not none) == is_same_carton(solid, first, second)
  claim if result is some(rotation) { is_match(solid, first, second, rotation) }

  for rotation in solid.rotations {
    if agrees_everywhere(solid, first, second, rotation) { return rotation }
  }

  none
}

fn agrees_everywhere(solid: Solid, first: [Print], second: [Print], rotation: [Size]) -> Bool {
  claim result
    == every side in 0..solid.sides.size { looks_alike(solid, first, second, rotation, side) }

  for side in 0..solid.sides.size {
    if not agrees_at(solid, first, second, rotation, side) { return false }
  }

  true
}

// Whatever the solid, a faithful copy of a carton is never judged to be a different one.
pub proof fn is_same_as_itself(solid: Solid, prints: [Print]) {
  require prints.size == solid.faces.size
  claim is_same_carton(solid, prints, prints)

  prove is_match(solid, prints, prints, List.filled_by(solid.sides.size, side => Size(side)))
}
