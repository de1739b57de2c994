import ./grid { steps_per_unit }
import ./samples { cross, lunch }
import ./shapes { Shape }

test "a cube opens out into a cross" {
  net = cross(lunch).net
  expect net.is_complete()
  middles = net.panels.map(
    panel => (
      panel.corners.sum(corner => corner.x) / 4 / steps_per_unit,
      panel.corners.sum(corner => corner.y) / 4 / steps_per_unit,
    )
  )

  expect middles == [(1, 1), (1, -1), (3, 1), (1, 3), (-1, 1), (1, -3)]
}

test "a face can't be opened out twice" {
  var net = cross(lunch).net
  expect not net.open_out(2, 2)
  expect net.panels.size == 6
}

// Every complete net that can grow from this one, given the sides that haven't been tried yet.
fn completions(net: Net, untried: [(Size, Size)]) -> List<Net> {
  if net.is_complete() { return [net] }
  (parent, side) = untried.first() else return []
  var found = completions(net, untried[1..])
  var grown = copy net
  if grown.open_out(parent, side) {
    found.append(completions(grown, untried[1..].list() + sides_of_panel(grown, net.panels.size)))
  }

  found
}

fn sides_of_panel(net: Net, panel: Size) -> List<(Size, Size)> {
  List.filled_by(net.panels[panel].corners.size, side => (panel, Size(side)))
}

pub fn every_net(shape: Shape, first_face: Size = 0) -> List<Net> {
  first = Net(shape.solid(), first_face)
  completions(first, sides_of_panel(first, 0))
}

// This is the same for two nets that can be laid on each other, either way up.
fn fingerprint(net: Net) -> List<List<Int>> {
  corners = net.panels.flat_map(panel => panel.corners)
  corners.map(a => corners.map(b => net.solid.grid.distance_squared(a, b)).sorted()).sorted()
}

fn count_outlines(shape: Shape) -> Int { Set.of(every_net(shape).map(fingerprint)).size }

// These are the well-known numbers of nets.
test count_outlines {
  :cube          => 11
  :juice_box     => 54
  :sweets_packet => 11
}

// Kirchhoff's theorem gives the number of ways to cut each solid open.
// None of them overlaps, so the dealer can finish any net that it begins, from any face.
test "every way of cutting each solid lands on the grid" {
  set_time_limit(120s)
  (shape, ways) = each(
    (Shape.cube, 384),
    (:wedge, 75),
    (:juice_box, 384),
    (:sweets_packet, 384),
    (:sweets_tube, 8100),
  )

  expect every_net(shape, first_face: each(0..shape.solid().faces.size)).size == ways
}
