import ../rules/dealer { deal }
import ../rules/levels { level }
import ../rules/pictures { Print }
import ../rules/puzzle { Pattern }
import ../rules/shapes { Shape }
import ../testing/reading { are_near, numbers }
import ./folding { fold }

test "the alignment puts each of the original's corners on its partner" {
  carton = Model(each(Shape.all))
  starts = carton.solid.sides.map(side => carton.facets[side.face].corners()[side.number])
  for rotation in carton.solid.rotations {
    for at, start in starts {
      expect (alignment(carton, rotation).rotate(starts[rotation[at]]) - start).length() < 1e-9
    }
  }
}

test "every face at a corner can be seen from the corner's view" {
  carton = Model(each(Shape.all))
  for top in carton.solid.sides {
    spin = corner_view(carton, top.corner, top.face)
    expect carton.facets[top.face].spun(spin).normal().y > 0.5
    for side in carton.solid.sides {
      if side.corner == top.corner { expect carton.facets[side.face].spun(spin).normal().z > 0.3 }
    }
  }
}

// The same carton, with each print carried to where this rotation takes its face.
fn carried(carton: Model, prints: [Print], rotation: Rotation) -> List<Print> {
  var moved = prints.list()
  for from, side in carton.solid.sides {
    to = carton.solid.sides[rotation[from]]
    moved[to.face] = prints[side.face].turned_by(to.heading - side.heading)
  }

  moved
}

fn placing(tile: Tile) -> List<F64> { numbers(tile.picture_transform) }

fn is_among(tile: Tile, others: [Tile]) -> Bool {
  others.any(other => other.picture == tile.picture and are_near(placing(other), placing(tile)))
}

// Where a corner of the carton is drawn, if it's in sight.
fn place_of(carton: Model, tiles: [Tile], corner: Size?) -> List<F64> {
  for tile in tiles {
    number = carton.solid.faces[tile.face].corners.find_where(it => it == corner) else continue
    return [tile.corners[number].x, tile.corners[number].y]
  }

  []
}

// Few deals need a turn, so this makes up patterns for every rotation of every solid.
test "a pattern that folds up facing another way has the original turned to meet it" {
  chosen = level(each(3, 6, 7, 10, 14))
  (carton, dealt) = (Model(chosen.day.shape), deal(:first, chosen, 1))
  for rotation in carton.solid.rotations {
    patterns = dealt.choices.map(choice => {
      Pattern { ..choice.pattern, prints: carried(carton, choice.pattern.prints, rotation) }
    })

    puzzle = Puzzle.of(dealt.solid, dealt.prints, patterns) else panic("that's no puzzle")
    expect puzzle.answer == dealt.answer
    expect (puzzle.choices[puzzle.answer].rotation[0] == 0) == (rotation[0] == 0)
    for choice in puzzle.choices {
      top = carton.solid.sides.first_where(side => side.corner == (choice.giveaway else 0))
        else panic("there's no such corner")
      spin = corner_view(carton, top.corner, top.face)
      facets = fold(carton, choice.pattern.net, 1.0).map(facet => facet.spun(spin))
      folded = project(facets, choice.pattern.prints, 100.0).filter(tile => tile.is_face_up)
      shown = line_up(carton, puzzle, choice, spin, 100.0)

      differing = shown.tiles.filter(tile => not is_among(tile, folded)).map(tile => tile.face)
      expect differing.is_empty() == (choice.giveaway is none)
      expect shown.faults.sorted()
        == differing
          .filter(face => carton.solid.faces[face].corners.any(it => it == shown.corner))
          .sorted()
      expect are_near(
        place_of(carton, shown.tiles, shown.corner),
        place_of(carton, folded, choice.giveaway),
      )
    }
  }
}
