// A blank carton: its faces, how they're glued together, and the ways in which it can be turned.
import ./grid { Grid, Point }
import ./pictures { full_turn }
import ./rotations { Rotation, Side, all_rotations, is_rotation }

// Both lists go counterclockwise as seen from outside. The outline is the face lying flat, with its
// first corner at the origin and its first side pointing right.
pub data Face { corners: List<Size>, outline: List<Point> }

pub type Solid {
  pub readonly grid: Grid,
  pub readonly faces: List<Face>,
  pub readonly sides: List<Side>,
  pub readonly rotations: List<Rotation>,
}
  // No rotation is missing from the list, and nothing else is in it.
  claim every rotation: Rotation { @rotations.has(rotation) == is_rotation(@sides, rotation) }

// Each face after the first has to share its first side with an earlier face.
pub fn Solid.new(grid: Grid, take faces: List<Face>) -> Solid {
  sides = sides_of(grid, faces)
  Solid { grid, faces, rotations: all_rotations(sides), sides }
}

fn sides_of(grid: Grid, faces: [Face]) -> List<Side> {
  // Each side runs from one corner to the next, and its twin runs back.
  runs = faces.flat_map(face => List.filled_by(face.corners.size, number => face.run(number)))
  var sides = List<Side>()
  for index, face in faces {
    first = sides.size
    for number in 0..face.corners.size {
      (from, to) = face.run(number)
      following = (number + 1) % face.corners.size
      sides.push(Side {
        face: index,
        number,
        corner: from,
        next: first + following,
        twin: runs.find((to, from)) else panic("the solid has a hole in it"),
        length_squared: grid.distance_squared(face.outline[number], face.outline[following]),
        heading: face.heading(number),
      })
    }
  }

  sides
}

// This takes the sides to be evenly spread round the clock. That's untrue of the wedge's triangles,
// but no rotation takes one of their sides to a side with another number, so the error cancels.
fn Face.heading(self, number: Int) -> Int { number * full_turn / @corners.size }

fn Face.run(self, number: Int) -> (Size, Size) {
  (@corners[number], @corners[(number + 1) % @corners.size])
}

// The side that's glued to the one with this number on this face.
pub fn Solid.side_across(self, face: Size, number: Size) -> Side {
  side = @sides.first_where(side => side.face == face and side.number == number)
    else panic("the face has no such side")
  @sides[side.twin]
}

pub fn Solid.corner_count(self) -> Size { Set.of(@sides.map(side => side.corner)).size }
