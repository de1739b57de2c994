// Folds a net along its creases, and lays it out flat.
import math { tau }
import vectors { Vec3, vec2 }
import extra/space
import ../rules/net { Net }
import ../rules/panel { ends }
import ./model { Facet, Flat, Model, Pose, Spin, Vector, forward, pose_through, spin_about }

// Bends each crease by a fraction of its full angle, and returns the facets by face. The first
// panel faces the way that it does on the carton, and the whole is centered on the origin.
pub fn fold(carton: Model, net: Net, amount: F64) -> List<Facet> {
  var facets = copy carton.facets

  // Each of these takes the road under one panel to where that panel has swung.
  var swings = List<Pose>()
  for panel in net.panels {
    corners = panel.corners.map(corner => carton.on_road(corner))
    swing = if panel.hinge is some(hinge) {
      normal = carton.facets[panel.face].normal()
      parent_normal = carton.facets[net.panels[hinge.parent].face].normal()
      (from, to) = ends(corners, hinge.side)
      swings[hinge.parent].times(
        bend(to, from, amount * space.angle_between(normal, parent_normal))
      )
    } else {
      carton.facets[panel.face].pose.times(pose_through(corners).inverse())
    }

    swings.push(swing)
    facets[panel.face].pose = swing.times(pose_through(corners))
  }

  centered(facets)
}

// What's to the right of the line goes down, away from its print.
fn bend(from: Vector, to: Vector, radians: F64) -> Pose {
  turn = spin_about(to - from, radians)
  space.Pose { turn, at: from - turn.rotate(from) }
}

fn centered(take facets: List<Facet>) -> List<Facet> {
  corners = facets.flat_map(facet => facet.corners())
  var total = Vec3.zero<F64>()
  for corner in corners { total += corner }
  for edit facet in facets { facet.pose.at -= total / F64(corners.size) }
  facets
}

// A way to lie on the road. The spin turns an unfolded net face up, and the middle and size then
// describe the box around it. The foot is a spot where the net touches the bottom of that box, as
// measured from the middle.
pub data Layout { spin: Spin, middle: Flat, size: Flat, foot: Flat }

// The largest zoom at which the net fits in a frame.
pub fn Layout.zoom_for(self, frame: Flat) -> F64 { min(frame.x / @size.x, frame.y / @size.y) }

// Chooses the way that fills a frame best, of those that keep some edges level or upright.
pub fn lay_out(carton: Model, net: Net, frame: Flat) -> Layout {
  facets = fold(carton, net, 0.0)
  face_up = facets[net.panels[0].face].pose.turn.inverse()
  count = if carton.solid.grid == :square { 4 } else { 12 }
  layouts = List.filled_by(count, i => {
    measure(facets, spin_about(forward, tau * F64(i) / F64(count)).times(face_up))
  })

  layouts.max_by(layout => layout.zoom_for(frame).round()) else panic("there's no layout")
}

fn measure(facets: [Facet], spin: Spin) -> Layout {
  var low = vec2(0.0, 0.0), high = vec2(0.0, 0.0)
  outlines = facets.map(facet => facet.spun(spin).corners().map(corner => corner.xy()))
  for corner in outlines.flatten() { (low, high) = (low.min(corner), high.max(corner)) }

  middle = (low + high) / 2.0
  feet = outlines.filter_map(outline => standing_on(outline, low.y)).map(foot => foot - middle)
  foot = feet.min_by(it => it.x.abs()) else panic("no face is lowest")
  Layout { spin, middle, size: high - low, foot }
}

// The corner, or the middle of the side, that a face has on a level line.
fn standing_on(outline: [Flat], level: F64) -> Flat? {
  touching = outline.filter(corner => corner.y.is_near(level, 1e-6))
  ((try touching.first()) + (try touching.last())) / 2.0
}
