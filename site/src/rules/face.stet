// One face of a solid.
import ./grid { Point, leftness, signed_area }
import ./pictures { full_turn }

// Both lists go counterclockwise as seen from outside. The outline is the face lying flat, with its
// first corner at the origin and its first side pointing right.
pub data Face { corners: List<Size>, outline: List<Point> }

// Its outline has a point for each corner, and the rest of it lies to the left of each side.
pub spec fn is_convex(face: Face) -> Bool {
  count = face.outline.size
  count == face.corners.size and count >= 3 and every side in 0..count {
    end = (side + 1) % count
    every other in 0..count {
      other == side
        or other == end
        or signed_area(face.outline[side], face.outline[end], face.outline[other]) > 0
    }
  }
}

pub fn Face.turns_left(self) -> Bool {
  claim result == is_convex(self)

  count = @outline.size
  if count != @corners.size or count < 3 { return false }
  for side in 0..count {
    end = (side + 1) % count
    for other in 0..count {
      if other == side or other == end { continue }
      if leftness(@outline[side], @outline[end], @outline[other]) <= 0 { return false }
    }
  }

  true
}

// This takes the sides to be evenly spread round the clock. That's untrue of the wedge's triangles,
// but no rotation takes one of their sides to a side with another number, so the error cancels.
pub fn Face.heading(self, number: Int) -> Int { number * full_turn / @corners.size }

pub fn Face.run(self, number: Int) -> (Size, Size) {
  (@corners[number], @corners[(number + 1) % @corners.size])
}
