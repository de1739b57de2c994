// A blank carton: its faces, how they're glued together, and the ways in which it can be turned.
import ./face { Face, is_convex }
import ./grid { Grid }
import ./rotations { Rotation, Side, all_rotations, is_rotation }
import ./sides { are_sides_of, is_glued, pair_off, sides_of }

pub type Solid {
  pub readonly grid: Grid,
  pub readonly faces: List<Face>,
  pub readonly sides: List<Side>,
  pub readonly rotations: List<Rotation>,
}
  // The sides, on which cartons are compared, are those of the faces, from which nets are cut.
  claim are_sides_of(@grid, @faces, @sides)
  // Panels are measured against the outlines, so one that went clockwise would mirror its face.
  claim every face in @faces { is_convex(face) }
  // Each edge joins just two faces, which agree on its length.
  claim is_glued(@sides)
  // No rotation is missing from the list, and nothing else is in it.
  claim every rotation: Rotation { @rotations.has(rotation) == is_rotation(@sides, rotation) }

// Each face after the first has to share its first side with an earlier face.
pub fn Solid.new(grid: Grid, take faces: List<Face>) -> Solid {
  sides = sides_of(grid, faces)
  if not faces.all(face => face.turns_left()) { panic("a face's outline is clockwise or dented") }
  if not pair_off(sides) { panic("the faces don't fit together") }
  Solid { grid, faces, rotations: all_rotations(sides), sides }
}

// The side that's glued to the one with this number on this face.
pub fn Solid.side_across(self, face: Size, number: Size) -> Side {
  side = @sides.first_where(side => side.face == face and side.number == number)
    else panic("the face has no such side")
  @sides[side.twin]
}

pub fn Solid.corner_count(self) -> Size { Set.of(@sides.map(side => side.corner)).size }
