import ../rules/shapes { Shape }

test "the alignment puts each of the original's corners on its partner" {
  carton = Model(each(Shape.all))
  starts = carton.solid.sides.map(side => carton.facets[side.face].corners()[side.number])
  for rotation in carton.solid.rotations {
    for at, start in starts {
      expect (alignment(carton, rotation).rotate(starts[rotation[at]]) - start).length() < 1e-9
    }
  }
}

test "every face at a corner can be seen from the corner's view" {
  carton = Model(each(Shape.all))
  for top in carton.solid.sides {
    spin = corner_view(carton, top.corner, top.face)
    expect carton.facets[top.face].spun(spin).normal().y > 0.5
    for side in carton.solid.sides {
      if side.corner == top.corner { expect carton.facets[side.face].spun(spin).normal().z > 0.3 }
    }
  }
}
