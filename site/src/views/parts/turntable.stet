// An area in which dragging turns a carton.
import extra/gestures
import ../../scene/model { Spin }
import ../../scene/tumble { push }

const radians_per_pixel = 0.011

pub view Turntable(children: view(), on.turn: Spin, ...div) {
  var pointers = gestures.Pointers.new()

  <div
    ...
    class="turntable"
    on.pointerdown={if event.button == 0 { @pointers.press(event) }}
    on.pointermove={
      motion = @pointers.move(event) else return
      on.turn(push(motion.dx * radians_per_pixel, motion.dy * radians_per_pixel))
    }
    on.pointerup={@pointers.lift(event)}
    on.pointercancel={@pointers.cancel(event)}
  >
    children()
  </div>
}
