import ./shapes { Shape }

fn square(x: Int, y: Int, size: Int) -> Panel {
  corners =
    [(0, 0), (1, 0), (1, 1), (0, 1)].map(((i, j)) => Point { x: x + i * size, y: y + j * size })
  Panel { face: 0, corners, hinge: none }
}

test "squares are clear of each other unless they share some area" {
  (x, y, size) = (each(-5..6), each(-5..6), each(1, 4))
  overlaps = -size < x < 4 and -size < y < 4
  expect square(0, 0, 4).is_clear_of(square(x, y, size)) == not overlaps
}

test "a panel doesn't fit its face if it's the wrong size or face down" {
  cube = Shape.cube.solid()
  panel = Panel { face: 0, corners: cube.faces[0].outline, hinge: none }
  expect panel.fits_face(cube)
  expect not square(0, 0, 1).fits_face(cube)
  expect not Panel { ..panel, corners: panel.corners.reversed() }.fits_face(cube)
}
