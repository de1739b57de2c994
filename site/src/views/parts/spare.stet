import ../../state/game
import ../../state/tumbling
import ./cardboard { Carton, Shadow, carton_view_box }
import ./turntable { Turntable }

// The carton's twin, which was left in the lunch box.
pub view Spare() {
  <Turntable class="spare" on.turn={tumbling.turn(value)}>
    <svg viewBox={carton_view_box} role="img" aria-label="The spare carton">
      <Shadow/>
      <Carton carton={game.carton} prints={game.puzzle.prints} spin={tumbling.spin}/>
    </svg>
    <span>"Drag to turn"</span>
  </Turntable>
}
