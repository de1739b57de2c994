// Holds a folded pattern and the original the same way up, with one corner toward the viewer.
import math { pi }
import extra/space
import ../rules/faults { original_corner, pairings }
import ../rules/puzzle { Choice, Puzzle }
import ../rules/rotations { Rotation }
import ./model { Model, Spin, forward, pose_through, spin_about }
import ./tiles { Tile, project }
import ./tumble { facing_viewer }

// The original as it's drawn beside a choice, with the corner to ring and the faces to outline.
pub data LinedUp { tiles: List<Tile>, corner: Size?, faults: List<Size> }

// `spin` is the one that the folded pattern has.
pub fn line_up(carton: Model, puzzle: Puzzle, choice: Choice, spin: Spin, zoom: F64) -> LinedUp {
  aligned = spin.times(alignment(carton, choice.rotation))
  facets = carton.facets.map(facet => facet.spun(aligned))
  LinedUp {
    tiles: project(facets, puzzle.prints, zoom).filter(tile => tile.is_face_up),
    corner: original_corner(puzzle, choice),
    faults: pairings(puzzle, choice).filter(it => it.is_fault()).map(it => it.original_face),
  }
}

// Turns the original so that each side is where the rotation says that the folded pattern's is.
fn alignment(carton: Model, rotation: Rotation) -> Spin {
  side_frame(carton, 0).times(side_frame(carton, rotation[0]).inverse())
}

fn side_frame(carton: Model, at: Size) -> Spin {
  side = carton.solid.sides[at]
  var corners = carton.facets[side.face].corners()
  corners.rotate_left(side.number)
  pose_through(corners).turn
}

// Looks at a corner, with one of its faces on top.
pub fn corner_view(carton: Model, corner: Size, top_face: Size) -> Spin {
  normals = carton.solid.sides
    .filter(side => side.corner == corner)
    .map(side => carton.facets[side.face].normal())
  top = carton.facets[top_face].normal()

  // This direction is at the same angle to each of the faces, so none of them is seen edge on.
  axis = (normals[1] - normals[0]).cross(normals[2] - normals[0])
  head_on = axis.normalize_or_zero() * axis.dot(top).sign()

  // Seen head on and level, a corner of four faces looks like a flat envelope, so that one leans.
  lean = if normals.size == 4 { 0.5 } else { 0.0 }
  spin = facing_viewer(head_on + top * lean / 3.0)
  spin_about(forward, pi / 2.0 + lean - space.angle_of(spin.rotate(top).xy())).times(spin)
}
