import random
import ../rules/cutting { cut_edges, partner }
import ../rules/dealer { deal }
import ../rules/levels { level }
import ../rules/puzzle { Pattern }
import ../rules/sheet { join_at_random }
import ./model { Vector }

// A pattern of each shape in turn.
fn dealt(seed: Int) -> (Model, Pattern) {
  chosen = level(each(1, 4, 7, 10, 13))
  (Model(chosen.day.shape), deal(:second, chosen, seed).choices[0].pattern)
}

test "however it's cut, each edge and its partner come together as a pattern folds" (seed: Int) {
  (carton, pattern) = dealt(seed)
  var rng = random.new(seed), sheet = Sheet(pattern.net)
  for _ in 0..10 {
    join_at_random(edit sheet, edit rng)
    folded = fold(carton, sheet.cut().net, 1.0)
    for edge in cut_edges(sheet.cut().net) {
      (side, other) = (carton.solid.sides[edge], partner(carton.solid, edge))
      (from, to) = ends(folded[side.face].corners(), side.number)
      (start, end) = ends(folded[other.face].corners(), other.number)
      expect (from - end).length() + (to - start).length() < 1e-6
    }

    for face, facet in folded {
      for i, corner in facet.corners() {
        expect (corner - carton.facets[face].corners()[i]).length() < 1e-6
      }
    }
  }
}

test "however it's cut, a spot just inside an edge is nearest to that edge" (seed: Int) {
  (carton, pattern) = dealt(seed)
  var rng = random.new(seed), sheet = Sheet(pattern.net)
  for _ in 0..10 { join_at_random(edit sheet, edit rng) }
  spin = spin_on_bench(carton, sheet, Flat { x: 3.0, y: 4.0 })
  tiles = project(spread(carton, sheet.cut(), spin), pattern.prints, 100.0)
  sides = cut_edges(sheet.cut().net).map(edge => carton.solid.sides[edge])
  for side in sides {
    (from, to) = line_of(side, tiles)
    (inside, _) = line_of(carton.solid.sides[carton.solid.sides[side.next].next], tiles)
    spot = from.mix(to, 0.5).mix(inside, 0.05)
    expect sides.min_by(it => distance_to(it, tiles, spot)) == side
  }
}

fn corners_from(facets: [Facet], face: Size, origin: Size) -> List<Vector> {
  facets[face].corners().map(corner => corner - facets[origin].pose.at)
}

test "a join moves the selected face, and leaves its partner at just the same angle" (seed: Int) {
  (carton, pattern) = dealt(seed)
  var rng = random.new(seed), sheet = Sheet(pattern.net)
  spin = spin_on_bench(carton, sheet, Flat { x: 3.0, y: 4.0 })
  for _ in 0..50 {
    before = spread(carton, sheet.cut(), spin)
    join_at_random(edit sheet, edit rng)
    after = spread(carton, sheet.cut(), spin)
    edge = sheet.joins[sheet.joins.size - 1].edge
    (face, other) = (carton.solid.sides[edge].face, partner(carton.solid, edge).face)
    [moves, stays] = [face, other].map(it => {
      (was, now) = (corners_from(before, it, other), corners_from(after, it, other))
      (was[0] - now[0]).length() + (was[1] - now[1]).length()
    }) else panic("there are two")

    expect moves > 0.1 and stays < 1e-6
  }
}

test "a flap goes from the one cut to the other, and is always in sight" (seed: Int) {
  (carton, pattern) = dealt(seed)
  var rng = random.new(seed), sheet = Sheet(pattern.net)
  spin = spin_on_bench(carton, sheet, Flat { x: 3.0, y: 4.0 })
  for _ in 0..5 { join_at_random(edit sheet, edit rng) }
  (earlier, last) = (sheet.joins[3].cut, sheet.joins[4])
  (from, to) = each((earlier, last.cut), (last.cut, earlier))
  (before, after) = (spread(carton, from, spin), spread(carton, to, spin))
  [start, end] = [0.0, 1.0].map(progress => {
    swing(carton, to, Flap { from, edge: last.edge, progress }, spin)
  }) else panic("there are two")

  for face in 0..after.size {
    for i, corner in corners_from(before, face, 0) {
      expect (corners_from(start, face, 0)[i] - corner).xy().length() < 1e-6
      expect (end[face].corners()[i] - after[face].corners()[i]).xy().length() < 1e-6
    }
  }

  for tenths in 0..=10 {
    flap = Flap { from, edge: last.edge, progress: F64(tenths) / 10.0 }
    CloseUp { tiles, extent } = close_up(carton, to, flap, spin, pattern.prints, 100.0)
    corners = tiles.flat_map(tile => tile.corners)
    expect corners.all(it => it.max(extent.low) == it and it.min(extent.high) == it)
    expect tiles.any(tile => is_lifted(tile) and tile.face == carton.solid.sides[last.edge].face)
  }
}
