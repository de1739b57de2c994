// How a carton rolls over to show each of its faces.
import math { pi }
import extra/space
import ./model { Model, Spin, forward, rightward, spin_about, upward }

// The face that's on show is tipped a little, so that two of its neighbors can be seen with it.
const tilt = spin_about(rightward, 0.42).times(spin_about(upward, -0.42))

// One stop for each face. From each stop to the next, the carton rolls over one edge.
pub fn tour(model: Model) -> List<Spin> {
  var spin = model.facets[0].pose.turn.inverse()
  model.facets.map(facet => {
    spin = facing_viewer(spin.rotate(facet.normal())).times(spin)
    tilt.times(spin)
  })
}

// The least turn that points this direction at the viewer.
pub fn facing_viewer(direction: model.Vector) -> Spin {
  space.Quat.rotation_between(direction, forward) else panic("there's no direction")
}

// The turn that carries the near side of a carton across and down the screen, by these angles.
pub fn push(across: F64, down: F64) -> Spin {
  spin_about(upward * across + rightward * down, across.hypot(down))
}

// How high a falling carton is, from 1 to 0, as its fall goes from 0 to 1. It bounces twice.
pub fn bounce_height(progress: F64) -> F64 {
  (progress * 2.5 * pi).cos().abs() * (1.0 - progress).powi(2)
}
