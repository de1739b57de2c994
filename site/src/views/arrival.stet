// The carton, as it tumbles from the lunch box into the road.
import ../scene/folding { fold }
import ../scene/model { rightward, spin_about }
import ../scene/tiles { project }
import ../state/game
import ../state/motion { ease }
import ../state/tumbling
import ./parts/cardboard { Carton, Face, Shadow, carton_view_box, carton_zoom }
import ./parts/turntable { Turntable }

// `squash` rises from 0 to 1 as the steamroller comes up to it.
pub view Arrival(squash: F64) {
  away = 1.0 - tumbling.arrival
  opening = ease((squash - 0.2) / 0.8)

  <Turntable class="arrival" on.turn={tumbling.turn(value)}>
    <LunchBox/>
    <svg
      class="carton"
      viewBox={carton_view_box}
      role="img"
      aria-label="The carton"
      style.translate="{40.0 * away}cqw {-12.0 * away}cqh"
      style.scale={1.0 - 0.75 * away}
    >
      if opening > 0.0 {
        <Bursting amount={opening}/>
      } else {
        <Shadow/>
        <g transform="translate(0 {-200.0 * tumbling.height})">
          <Carton carton={game.carton} prints={game.puzzle.prints} spin={tumbling.spin}/>
        </g>
      }
    </svg>
    <div class="pips" aria-hidden="true">
      for face in 0..game.carton.facets.size {
        <span class.lit={tumbling.face_on_show == face}></span>
      }
    </div>
  </Turntable>
}

// The carton splits open and spreads out on the road. It always splits as the first pattern does,
// whether or not that's the answer, so its outline is no clue.
view Bursting(amount: F64) {
  net = game.puzzle.choices[0].pattern.net
  face_up = game.carton.facets[net.panels[0].face].pose.turn.inverse()
  spin = tumbling.spin.slerp(spin_about(rightward, -1.1).times(face_up), amount)
  facets = fold(game.carton, net, 1.0 - amount).map(facet => facet.spun(spin))

  <g transform="translate(0 {30.0 * amount}) scale(1 {1.0 - 0.35 * amount})">
    for tile in project(facets, game.puzzle.prints, carton_zoom * (1.0 - 0.3 * amount)) {
      <Face tile={tile}/>
    }
  </g>
}

view LunchBox() {
  <svg class="lunch-box" viewBox="0 0 160 130" aria-hidden="true">
    <ellipse cx="80" cy="118" rx="74" ry="10" fill="#0d0c14" opacity="0.35" stroke="none"/>
    <path d="M62 14v-9h42v9" fill="none" stroke-width="6"/>
    <rect x="20" y="12" width="124" height="56" rx="10" fill="#2b86c9"/>
    <rect x="29" y="20" width="106" height="44" rx="5" fill="#bfe3f5"/>
    <path d="M36 74l30-42l30 42z" fill="#fff3dc"/>
    <path d="M50 70l16-23l16 23" fill="none" stroke="#6cc06f" stroke-width="5"/>
    <circle cx="112" cy="62" r="17" fill="#e5413a"/>
    <path d="M112 48q0-8 5-11" fill="none"/>
    <rect x="14" y="66" width="132" height="52" rx="10" fill="#3aa0e8"/>
    <path d="M14 84h132" fill="none"/>
    <rect x="70" y="76" width="20" height="18" rx="4" fill="#ffd84d"/>
  </svg>
}
