// The carton's own pictures, thrown in the air for a win.
import ../rules/pictures { Print }

const piece_count = 26

// Turning by this many radians each time spreads the pieces evenly, without a visible pattern.
const golden_angle = 2.39996

pub view Confetti(prints: [Print]) {
  <div class="confetti" aria-hidden="true">
    for piece in 0..piece_count {
      reach = (F64(piece + 4) / F64(piece_count + 4)).sqrt()
      angle = F64(piece) * golden_angle
      <svg
        viewBox="-50 -50 100 100"
        style.--x={reach * angle.cos()}
        style.--y={reach * angle.sin()}
      >
        <use href="#art-{prints[piece % prints.size].picture.name}"/>
      </svg>
    }
  </div>
}
