// Finds the corner that shows a folded pattern to be the wrong carton.
import ./carton { agrees_at, looks_alike }
import ./pictures { Print }
import ./rotations { Rotation, is_rotation }
import ./solid { Solid }

// However the folded pattern is turned, the faces round this corner don't all match the original.
pub spec fn gives_away(solid: Solid, folded: [Print], original: [Print], corner: Int) -> Bool {
  every rotation: Rotation {
    if is_rotation(solid.sides, rotation) { differs_at(solid, folded, original, rotation, corner) }
  }
}

spec fn differs_at(
  solid: Solid,
  folded: [Print],
  original: [Print],
  rotation: [Size],
  corner: Int,
) -> Bool {
  any side in 0..solid.sides.size {
    solid.sides[side].corner == corner and not looks_alike(solid, folded, original, rotation, side)
  }
}

// The rotation brings the folded pattern as near to the original as it can come.
pub data Giveaway { corner: Size, rotation: Rotation }

// This picks the clearest comparison, which is the one in which the fewest faces differ. It returns
// none if each corner can be found somewhere on the original.
pub fn find_giveaway(solid: Solid, folded: [Print], original: [Print]) -> Giveaway? {
  claim if result is some(found) {
    gives_away(solid, folded, original, found.corner) and is_rotation(solid.sides, found.rotation)
  }

  var best: Giveaway? = none
  var fewest = (Int.max_value(), 0)
  for corner in 0..solid.corner_count() {
    invariant if best is some(found) {
      gives_away(solid, folded, original, found.corner) and is_rotation(solid.sides, found.rotation)
    }

    if not is_telltale(solid, folded, original, corner) { continue }
    for rotation in solid.rotations {
      wrong = differences(solid, folded, original, rotation)
      counts = (
        wrong.count(side => solid.sides[side].number == 0),
        wrong.count(side => solid.sides[side].corner == corner),
      )
      if counts < fewest { (best, fewest) = (Giveaway { corner, rotation }, counts) }
    }
  }

  best
}

// The sides at which the two cartons differ under one rotation.
pub fn differences(
  solid: Solid,
  folded: [Print],
  original: [Print],
  rotation: [Size],
) -> List<Size> {
  List
    .filled_by(solid.sides.size, side => Size(side))
    .filter(side => not agrees_at(solid, folded, original, rotation, side))
}

fn is_telltale(solid: Solid, folded: [Print], original: [Print], corner: Size) -> Bool {
  claim if result { gives_away(solid, folded, original, corner) }

  for rotation in solid.rotations {
    if matches_at(solid, folded, original, rotation, corner) { return false }
  }

  true
}

fn matches_at(
  solid: Solid,
  folded: [Print],
  original: [Print],
  rotation: [Size],
  corner: Size,
) -> Bool {
  claim result == not differs_at(solid, folded, original, rotation, corner)

  for at, side in solid.sides {
    if side.corner == corner and not agrees_at(solid, folded, original, rotation, at) {
      return false
    }
  }

  true
}
