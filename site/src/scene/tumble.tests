import ../rules/shapes { Shape }

test "the tour shows each face in turn, and never flips the carton right over" {
  carton = Model(each(Shape.all))
  stops = tour(carton)
  expect stops.size == carton.facets.size
  for face, stop in stops {
    expect carton.facets[face].spun(stop).normal().z > 0.8
    if face > 0 {
      expect carton.facets[face].normal().dot(carton.facets[face - 1].normal()) > -0.9
    }
  }
}

test "a push to the right or downward carries the near side that way" {
  expect push(pi / 2.0, 0.0).rotate(forward).x.is_near(1.0, 1e-9)
  expect push(0.0, pi / 2.0).rotate(forward).y.is_near(-1.0, 1e-9)
  expect push(0.0, 0.0).rotate(forward) == forward
}
