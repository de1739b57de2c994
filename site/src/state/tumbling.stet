// Where the carton is while it's being looked at, and which way up.
import math { pi }
import ../scene/model { Model, Spin, forward, no_spin, spin_about }
import ../scene/tumble { bounce_height, push, tour }
import ./motion { animate, ease }

pub var spin: Spin = no_spin

// This goes from 0 in the lunch box to 1 in the middle of the road.
pub var arrival = 0.0

// How far off the ground it is, from 0 to 1.
pub var height = 0.0

// The face that the tumble is showing.
pub var face_on_show: Size? = none

// How many tumbles have begun.
pub var count = 0

// Throws the carton out of the lunch box, unless it's already in the road, and then shows each
// face.
pub action tumble(carton: Model, is_new: Bool = false) {
  restart if running

  @count += 1
  stops = tour(carton)
  @face_on_show = none
  @arrival = if is_new { 0.0 } else { 1.0 }
  if is_new { await animate(1300ms, progress => fall(stops[0], progress)) }

  for face, stop in stops {
    @face_on_show = face
    start = @spin
    if face > 0 or not is_new {
      await animate(550ms, progress => roll(start, stop, progress))
    }

    await sleep(750ms)
  }

  @face_on_show = none
}

fn fall(landing: Spin, progress: F64) {
  @arrival = 1.0 - (1.0 - progress).powi(2)
  @height = bounce_height(progress)
  left = 1.0 - @arrival
  @spin = spin_about(forward, -5.0 * left).times(push(7.0 * left, 0.0)).times(landing)
}

fn roll(start: Spin, stop: Spin, progress: F64) {
  @spin = start.slerp(stop, ease(progress))
  @height = 0.1 * (progress * pi).sin()
}

// Ends the tumble, and sets the carton down in the road.
pub fn settle() {
  tumble.stop()
  (@arrival, @height, @face_on_show) = (1.0, 0.0, none)
}

pub fn turn(by: Spin) {
  settle()
  @spin = by.times(@spin)
}
