// Works out a solid's sides from its faces, and checks that they close up.
import ./face { Face }
import ./grid { Grid, gap_squared }
import ./rotations { Side }

// Each side of each face is listed once, with its true length and its true neighbors.
pub spec fn are_sides_of(grid: Grid, faces: [Face], sides: [Side]) -> Bool {
  (every side in sides { is_true_side(grid, faces, sides, side) })
    and (every index, face in faces {
      every number in 0..face.corners.size {
        any side in sides { side.face == index and side.number == number }
      }
    })
    and every later in 0..sides.size {
      every earlier in 0..later {
        sides[earlier].face != sides[later].face or sides[earlier].number != sides[later].number
      }
    }
}

spec fn is_true_side(grid: Grid, faces: [Face], sides: [Side], side: Side) -> Bool {
  face = faces.get(side.face) else return false
  next = sides.get(side.next) else return false
  twin = sides.get(side.twin) else return false
  after_twin = sides.get(twin.next) else return false
  start = face.outline.get(side.number) else return false
  end = face.outline.get(next.number) else return false
  face.corners.get(side.number) == side.corner
    and next.face == side.face
    and next.number == (side.number + 1) % face.corners.size
    and twin.corner == next.corner
    and after_twin.corner == side.corner
    and side.length_squared == gap_squared(grid, start, end)
    and side.heading == side.number * 12 / face.corners.size
}

pub fn sides_of(grid: Grid, faces: [Face]) -> List<Side> {
  claim are_sides_of(grid, faces, result)

  places = places_on(faces)
  sides = places.map(place => side_at(grid, faces, places, place))
  prove every index, face in faces {
    every number in 0..face.corners.size {
      places.find(Place { face: index, number }) is some(at)
        and sides[at].face == index
        and sides[at].number == number
    }
  }

  sides
}

// Which side of which face.
data Place { face: Size, number: Size }

fn places_on(faces: [Face]) -> List<Place> {
  claim lists_places(faces, result, faces.size, 0)

  var places = List<Place>()
  for face in 0..faces.size {
    for number in 0..faces[face].corners.size {
      invariant lists_places(faces, places, face, number)

      places.push(Place { face, number })
    }
  }

  places
}

// The list has each place that comes before this side of this face once, and nothing else.
spec fn lists_places(faces: [Face], places: [Place], face: Int, number: Int) -> Bool {
  (every place: Place {
    places.has(place)
      == (place.face < faces.size
        and place.number < faces[place.face].corners.size
        and (place.face < face or (place.face == face and place.number < number)))
  })
    and every later in 0..places.size {
      every earlier in 0..later { places[earlier] != places[later] }
    }
}

fn side_at(grid: Grid, faces: [Face], places: [Place], place: Place) -> Side {
  (face, number) = (faces[place.face], place.number)
  following = (number + 1) % face.corners.size

  // Each side runs from one corner to the next, and its twin runs back.
  (from, to) = face.run(number)
  Side {
    face: place.face,
    number,
    corner: from,
    next: places.find(Place { ..place, number: following }) else panic("a side was left out"),
    twin: places.find_where(other => faces[other.face].run(other.number) == (to, from))
      else panic("the solid has a hole in it"),
    length_squared: grid.distance_squared(face.outline[number], face.outline[following]),
    heading: face.heading(number),
  }
}

// Sides go in pairs, and no two run the same way between the same corners.
pub spec fn is_glued(sides: [Side]) -> Bool {
  every at, side in sides {
    sides.get(side.twin) is some(twin)
      and twin.twin == at
      and twin.face != side.face
      and twin.length_squared == side.length_squared
      and every other_at, other in sides {
        other_at == at
          or other.corner != side.corner
          or sides.get(other.twin)?.corner != twin.corner
      }
  }
}

pub fn pair_off(sides: [Side]) -> Bool {
  claim if result { is_glued(sides) }

  for at, side in sides {
    twin = sides[side.twin]
    if twin.twin != at or twin.face == side.face or twin.length_squared != side.length_squared {
      return false
    }

    for other_at, other in sides {
      if other_at != at
          and other.corner == side.corner
          and sides[other.twin].corner == twin.corner {
        return false
      }
    }
  }

  true
}
