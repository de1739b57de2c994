// These tests fold the dealer's patterns in space, and know nothing of how the rules compare
// cartons.
import ../rules/dealer { Edition, deal }
import ../rules/levels { level }
import ../rules/pictures { Picture, Print }

fn is_near(a: Vector, b: Vector) -> Bool { (a - b).length() < 1e-6 }

// Where a picture is, and each direction that could be taken for its top.
data Mark { picture: Picture, at: Vector, tops: List<Vector> }

fn marks(facets: [Facet], prints: [Print], motion: Pose) -> List<Mark> {
  List.filled_by(facets.size, face => {
    (print, pose) = (prints[face], motion.times(facets[face].pose))
    (middle, _) = facets[face].inner_circle()
    tops = List.filled_by(12 / print.picture.period, copy_number => {
      angle = F64(print.turn + copy_number * print.picture.period) * tau / 12.0
      pose.turn.rotate(Vec3 { x: -angle.sin(), y: angle.cos(), z: 0.0 })
    })

    Mark { picture: print.picture, at: pose.transform_point(Vec3.of(middle, 0.0)), tops }
  })
}

fn is_among(mark: Mark, others: [Mark]) -> Bool {
  others.any(
    other => other.picture == mark.picture
      and is_near(other.at, mark.at)
      and other.tops.any(top => is_near(top, mark.tops[0]))
  )
}

// Tries the folded pattern's first face against each of the carton's faces, each way round.
fn folds_into(carton: Model, prints: [Print], net: Net, pattern_prints: [Print]) -> Bool {
  folded = fold(carton, net, 1.0)
  wanted = marks(carton.facets, prints, space.Pose.identity())
  for facet in carton.facets {
    var corners = facet.corners()
    for _ in 0..corners.size {
      corners.rotate_left(1)
      motion = pose_through(corners).times(folded[0].pose.inverse())
      if marks(folded, pattern_prints, motion).all(mark => is_among(mark, wanted)) { return true }
    }
  }

  false
}

test "when the patterns are really folded, only the answer makes the carton" (seed: Int) {
  edition = each(Edition.all)
  for number in 1..=15 {
    (carton, puzzle) = (Model(level(number).day.shape), deal(edition, level(number), seed))
    for at, choice in puzzle.choices {
      expect folds_into(carton, puzzle.prints, choice.pattern.net, choice.pattern.prints)
        == (at == puzzle.answer)
    }
  }
}

test "each panel folds onto its own face" (seed: Int) {
  chosen = level(each(1, 4, 7, 10, 13))
  carton = Model(chosen.day.shape)
  for face, facet in fold(
    carton,
    deal(each(Edition.all), chosen, seed).choices[0].pattern.net,
    1.0,
  ) {
    for i, corner in facet.corners() { expect is_near(corner, carton.facets[face].corners()[i]) }
  }
}

test "a net that's laid out is flat, face up and inside its frame" (seed: Int) {
  chosen = level(each(1, 4, 7, 10, 13))
  (carton, net) =
    (Model(chosen.day.shape), deal(each(Edition.all), chosen, seed).choices[0].pattern.net)
  layout = lay_out(carton, net, vec2(300.0, 400.0))
  for facet in fold(carton, net, 0.0).map(facet => facet.spun(layout.spin)) {
    expect is_near(facet.normal(), forward)
    for corner in facet.corners() {
      offset = (corner.xy() - layout.middle) * layout.zoom_for(vec2(300.0, 400.0))
      expect corner.z.abs() < 1e-9 and offset.x.abs() < 150.001 and offset.y.abs() < 200.001
    }
  }
}
