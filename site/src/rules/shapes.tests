fn census(shape: Shape) -> (Int, Int, Int) {
  solid = shape.solid()
  (solid.faces.size, solid.sides.size / 2, solid.rotations.size)
}

// Faces, edges and rotations, as a geometry book gives them.
test census {
  :cube          => (6, 12, 24)
  :wedge         => (5, 9, 2)
  :juice_box     => (6, 12, 4)
  :sweets_packet => (8, 12, 24)
  :sweets_tube   => (8, 18, 12)
}

test "each flat outline is the true size and shape of its face" {
  shape = each(Shape.all)
  mesh = shape.mesh()
  for face in shape.solid().faces {
    for i, a in face.corners {
      for j, b in face.corners {
        flat = position(shape.grid, face.outline[i]) - position(shape.grid, face.outline[j])
        expect flat.length().is_near((mesh.corners[a] - mesh.corners[b]).length(), 1e-9)
      }
    }
  }
}

test "each face goes counterclockwise as seen from outside" {
  mesh = each(Shape.all).mesh()
  for face in mesh.faces {
    (a, b, c) = (mesh.corners[face[0]], mesh.corners[face[1]], mesh.corners[face[2]])
    expect (b - a).cross(c - b).dot(a) > 0.0
  }
}

test "each rotation moves the corners rigidly, and isn't a mirror image" {
  shape = each(Shape.all)
  (corners, solid) = (shape.mesh().corners, shape.solid())
  before = solid.sides.map(side => corners[side.corner])
  for rotation in solid.rotations {
    after = rotation.map(side => before[side])
    for i in 0..before.size {
      for j in 0..i {
        expect after[i].dot(after[j]).is_near(before[i].dot(before[j]), 1e-9)
      }
    }

    expect after[0].cross(after[1]).dot(after[2]) * before[0].cross(before[1]).dot(before[2]) > 0.0
  }
}

// The angle from a face's first side to this one, in hours.
fn true_heading(solid: Solid, at: Size) -> F64 {
  side = solid.sides[at]
  outline = solid.faces[side.face].outline.map(point => position(solid.grid, point))
  along = outline[(side.number + 1) % outline.size] - outline[side.number]
  along.y.atan2(along.x) * 12.0 / tau
}

// The wedge's headings aren't its true angles, but the rules only ever use their differences.
test "a rotation turns each face by the angle that the headings say" {
  solid = each(Shape.all).solid()
  for rotation in solid.rotations {
    for from, to in rotation {
      said = F64(solid.sides[to].heading - solid.sides[from].heading)
      turns = (true_heading(solid, to) - true_heading(solid, from) - said) / 12.0
      expect turns.is_near(turns.round(), 1e-9)
    }
  }
}
