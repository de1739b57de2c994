import random
import ./dealer { Edition, deal }
import ./levels { level }
import ./net { every_net }
import ./panel { ends }
import ./puzzle { Puzzle }
import ./samples { cross, lunch }
import ./shapes { Shape }

// The model knows a pattern only as the pairs of faces that are creased together.
type Pair = (Size, Size)

fn pair_of(a: Size, b: Size) -> Pair { (min(a, b), max(a, b)) }

fn creases(net: Net) -> List<Pair> {
  net.panels
    .filter_map(panel => pair_of(panel.face, net.panels[(try panel.hinge).parent].face))
    .sorted()
}

fn are_connected(pairs: [Pair], from: Size, to: Size) -> Bool {
  var reached: List<Size> = [from]
  for _ in pairs {
    for (a, b) in pairs {
      if reached.has(a) { reached.push_unique(b) }
      if reached.has(b) { reached.push_unique(a) }
    }
  }

  reached.has(to)
}

// The first crease on the way is the one on the selected face without which there's no way.
fn creases_after(before: [Pair], face: Size, other: Size) -> List<Pair> {
  [cut] = before.filter(pair => {
    (pair.0 == face or pair.1 == face)
      and not are_connected(before.filter(it => it != pair), face, other)
  }) else panic("just one crease should be first")

  (before.filter(it => it != cut) + [pair_of(face, other)]).sorted()
}

fn checked_join(net: Net, edge: Size) -> Net {
  (side, joined) = (net.solid.sides[edge], join(net, edge))
  expect creases(joined) == creases_after(creases(net), side.face, net.solid.sides[side.twin].face)
  expect joined.panels[0] == net.panels[0]
  joined
}

fn edge_between(net: Net, face: Size, other: Size) -> Size {
  sides = net.solid.sides
  sides.find_where(side => side.face == face and sides[side.twin].face == other)
    else panic("those faces don't meet")
}

// In the cross, each wall hangs on the floor, which is face 0, and the lid hangs on wall 1.
test "a join cuts the first crease from the selected face, whichever end is selected" {
  net = cross(lunch).net
  expect creases(net) == [(0, 1), (0, 2), (0, 3), (0, 4), (1, 5)]
  expect creases(join(net, edge_between(net, 5, 3))) == [(0, 1), (0, 2), (0, 3), (0, 4), (3, 5)]
  expect creases(join(net, edge_between(net, 3, 5))) == [(0, 1), (0, 2), (0, 4), (1, 5), (3, 5)]
  expect creases(join(net, edge_between(net, 1, 2))) == [(0, 2), (0, 3), (0, 4), (1, 2), (1, 5)]
}

test "every join works, on every way of cutting each shape" {
  set_time_limit(120s)
  for net in every_net(each(Shape.all)) {
    for edge in cut_edges(net) { _ = checked_join(net, edge) }
  }
}

table cut_pairs(shape: Shape) -> Int {
  :cube or :juice_box      => 7
  :wedge or :sweets_packet => 5
  :sweets_tube             => 11
}

// Each cut edge is listed once, with its partner, and starts where the next one ends.
fn expect_outline(net: Net, pair_count: Int) {
  edges = cut_edges(net)
  expect edges.size == 2 * pair_count and Set.of(edges).size == edges.size
  lines = edges.map(edge => {
    side = net.solid.sides[edge]
    expect edges.has(side.twin)
    expect not creases(net).has(pair_of(side.face, net.solid.sides[side.twin].face))
    panel = net.panels.first_where(it => it.face == side.face) else panic("a face is missing")
    ends(panel.corners, side.number)
  })

  for at, line in lines { expect line.0 == lines[(at + 1) % lines.size].1 }
}

test "fifty joins leave as many cut edges, and each verdict as it was" (seed: Int) {
  set_time_limit(120s)
  chosen = level(each(1..=15))
  puzzle = deal(each(Edition.all), chosen, seed)
  var rng = random.new(seed), patterns = puzzle.choices.map(choice => choice.pattern)
  for edit pattern in patterns {
    for _ in 0..50 {
      edges = cut_edges(pattern.net)
      pattern.net = checked_join(pattern.net, edges[rng.below(edges.size)])
      expect_outline(pattern.net, cut_pairs(chosen.day.shape))
    }
  }

  judged = Puzzle.of(puzzle.solid, puzzle.prints, patterns) else panic("it's no longer fair")
  expect judged.answer == puzzle.answer
  expect judged.choices.map(it => (it.giveaway, it.rotation))
    == puzzle.choices.map(it => (it.giveaway, it.rotation))
}
