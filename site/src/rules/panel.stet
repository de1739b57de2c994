// One face of a flattened carton. The spec functions say what has to be true of panels, and each is
// followed by the code that checks it.
import ./grid { Point, gap_squared, leftness, signed_area }
import ./solid { Solid }

// A crease, which joins a panel's side to a side of an earlier panel. Sides go by their numbers.
pub data Hinge { side: Size, parent: Size, parent_side: Size }

// Its corners are in the same order as its face's.
pub data Panel { face: Size, corners: List<Point>, hinge: Hinge? }

// The corners at which a side starts and ends.
pub fn ends<T: Copy>(corners: [T], side: Size) -> (T, T) {
  (corners[side], corners[if side + 1 == corners.size { 0 } else { side + 1 }])
}

// Its corners are as far from each other as its face's are, and it isn't their mirror image.
pub spec fn is_true_to_face(solid: Solid, panel: Panel) -> Bool {
  face = solid.faces.get(panel.face) else return false
  corners = panel.corners
  corners.size == face.outline.size
    and corners.size >= 3
    and signed_area(corners[0], corners[1], corners[2]) > 0
    and every i in 0..corners.size {
      every j in 0..i {
        gap_squared(solid.grid, corners[i], corners[j])
          == gap_squared(solid.grid, face.outline[i], face.outline[j])
      }
    }
}

pub fn Panel.fits_face(self, solid: Solid) -> Bool {
  claim result == is_true_to_face(solid, self)

  outline = solid.faces[@face].outline
  if @corners.size != outline.size or leftness(@corners[0], @corners[1], @corners[2]) <= 0 {
    return false
  }

  for i in 0..outline.size {
    for j in 0..i {
      wanted = solid.grid.distance_squared(outline[i], outline[j])
      if solid.grid.distance_squared(@corners[i], @corners[j]) != wanted { return false }
    }
  }

  true
}

// The hinge's two sides lie along each other on the road, and are one edge of the carton.
pub spec fn is_crease(solid: Solid, panel: Panel, hinge: Hinge, parent: Panel) -> Bool {
  face = solid.faces.get(panel.face) else return false
  parent_face = solid.faces.get(parent.face) else return false
  run_together(panel.corners, hinge.side, parent.corners, hinge.parent_side)
    and run_together(face.corners, hinge.side, parent_face.corners, hinge.parent_side)
}

spec fn run_together<T: Equal + Copy>(a: [T], i: Int, b: [T], j: Int) -> Bool {
  0 <= i < a.size
    and 0 <= j < b.size
    and a[i] == b[(j + 1) % b.size]
    and b[j] == a[(i + 1) % a.size]
}

pub fn Panel.meets(self, parent: Panel, hinge: Hinge, solid: Solid) -> Bool {
  claim result == is_crease(solid, self, hinge, parent)

  (from, to) = ends(parent.corners, hinge.parent_side)
  (first, second) = ends(solid.faces[parent.face].corners, hinge.parent_side)
  ends(solid.faces[@face].corners, hinge.side) == (second, first)
    and ends(@corners, hinge.side) == (to, from)
}

// A straight line runs between the two outlines, which may touch it.
pub spec fn are_apart(a: [Point], b: [Point]) -> Bool {
  any from: Point {
    any to: Point { separates(from, to, a, b) or separates(from, to, b, a) }
  }
}

spec fn separates(from: Point, to: Point, left: [Point], right: [Point]) -> Bool {
  from != to
    and (every corner in left { signed_area(from, to, corner) >= 0 })
    and (every corner in right { signed_area(from, to, corner) <= 0 })
}

// Panels are convex, so if any line runs between two of them, then one of their own sides does.
pub fn Panel.is_clear_of(self, other: Panel) -> Bool {
  claim if result { are_apart(@corners, other.corners) }

  dividing_side(@corners, other.corners) is not none
    or dividing_side(other.corners, @corners) is not none
}

fn dividing_side(outline: [Point], other: [Point]) -> (Point, Point)? {
  claim if result is some((from, to)) { separates(from, to, outline, other) }

  for side in 0..outline.size {
    (from, to) = ends(outline, side)
    if from != to
        and outline.all(corner => leftness(from, to, corner) >= 0)
        and other.all(corner => leftness(from, to, corner) <= 0) {
      return (from, to)
    }
  }

  none
}
