// A blank carton: its faces, how they're glued together, and the ways in which it can be turned.
import ./grid { Grid, Point, gap_squared }
import ./pictures { full_turn }
import ./rotations { Rotation, Side, all_rotations, is_rotation }

// Both lists go counterclockwise as seen from outside. The outline is the face lying flat, with its
// first corner at the origin and its first side pointing right.
pub data Face { corners: List<Size>, outline: List<Point> }

pub type Solid {
  pub readonly grid: Grid,
  pub readonly faces: List<Face>,
  pub readonly sides: List<Side>,
  pub readonly rotations: List<Rotation>,
}
  // The sides, on which cartons are compared, are those of the faces, from which nets are cut.
  claim are_sides_of(@grid, @faces, @sides)
  // No rotation is missing from the list, and nothing else is in it.
  claim every rotation: Rotation { @rotations.has(rotation) == is_rotation(@sides, rotation) }

// Each side of each face is listed once, with its true length and its true neighbors.
spec fn are_sides_of(grid: Grid, faces: [Face], sides: [Side]) -> Bool {
  (every side in sides { is_true_side(grid, faces, sides, side) })
    and (every index, face in faces {
      every number in 0..face.corners.size {
        any side in sides { side.face == index and side.number == number }
      }
    })
    and every later in 0..sides.size {
      every earlier in 0..later {
        sides[earlier].face != sides[later].face or sides[earlier].number != sides[later].number
      }
    }
}

spec fn is_true_side(grid: Grid, faces: [Face], sides: [Side], side: Side) -> Bool {
  face = faces.get(side.face) else return false
  next = sides.get(side.next) else return false
  twin = sides.get(side.twin) else return false
  after_twin = sides.get(twin.next) else return false
  start = face.outline.get(side.number) else return false
  end = face.outline.get(next.number) else return false
  face.corners.get(side.number) == side.corner
    and next.face == side.face
    and next.number == (side.number + 1) % face.corners.size
    and twin.corner == next.corner
    and after_twin.corner == side.corner
    and side.length_squared == gap_squared(grid, start, end)
    and side.heading == side.number * 12 / face.corners.size
}

// Each face after the first has to share its first side with an earlier face.
pub fn Solid.new(grid: Grid, take faces: List<Face>) -> Solid {
  sides = sides_of(grid, faces)
  Solid { grid, faces, rotations: all_rotations(sides), sides }
}

fn sides_of(grid: Grid, faces: [Face]) -> List<Side> {
  claim are_sides_of(grid, faces, result)

  places = places_on(faces)
  sides = places.map(place => side_at(grid, faces, places, place))
  prove every index, face in faces {
    every number in 0..face.corners.size {
      places.find(Place { face: index, number }) is some(at)
        and sides[at].face == index
        and sides[at].number == number
    }
  }

  sides
}

// Which side of which face.
data Place { face: Size, number: Size }

fn places_on(faces: [Face]) -> List<Place> {
  claim lists_places(faces, result, faces.size, 0)

  var places = List<Place>()
  for face in 0..faces.size {
    invariant lists_places(faces, places, face, 0)

    for number in 0..faces[face].corners.size {
      invariant lists_places(faces, places, face, number)

      places.push(Place { face, number })
    }
  }

  places
}

// The list has each place that comes before this side of this face once, and nothing else.
spec fn lists_places(faces: [Face], places: [Place], face: Int, number: Int) -> Bool {
  (every place: Place {
    places.has(place)
      == (place.face < faces.size
        and place.number < faces[place.face].corners.size
        and (place.face < face or (place.face == face and place.number < number)))
  })
    and every later in 0..places.size {
      every earlier in 0..later { places[earlier] != places[later] }
    }
}

fn side_at(grid: Grid, faces: [Face], places: [Place], place: Place) -> Side {
  (face, number) = (faces[place.face], place.number)
  following = (number + 1) % face.corners.size

  // Each side runs from one corner to the next, and its twin runs back.
  (from, to) = face.run(number)
  Side {
    face: place.face,
    number,
    corner: from,
    next: places.find(Place { ..place, number: following }) else panic("a side was left out"),
    twin: places.find_where(other => faces[other.face].run(other.number) == (to, from))
      else panic("the solid has a hole in it"),
    length_squared: grid.distance_squared(face.outline[number], face.outline[following]),
    heading: face.heading(number),
  }
}

// This takes the sides to be evenly spread round the clock. That's untrue of the wedge's triangles,
// but no rotation takes one of their sides to a side with another number, so the error cancels.
fn Face.heading(self, number: Int) -> Int { number * full_turn / @corners.size }

fn Face.run(self, number: Int) -> (Size, Size) {
  (@corners[number], @corners[(number + 1) % @corners.size])
}

// The side that's glued to the one with this number on this face.
pub fn Solid.side_across(self, face: Size, number: Size) -> Side {
  side = @sides.first_where(side => side.face == face and side.number == number)
    else panic("the face has no such side")
  @sides[side.twin]
}

pub fn Solid.corner_count(self) -> Size { Set.of(@sides.map(side => side.corner)).size }
