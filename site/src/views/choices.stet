// The flat patterns on the asphalt.
import icons { Icon }
import vectors { vec2 }
import ../rules/puzzle { Pattern }
import ../scene/folding { Layout, fold, lay_out }
import ../scene/model { Flat }
import ../scene/tiles { project }
import ../state/game
import ../state/tumbling
import ./cardboard { Carton, Opened, Shadow }
import ./turntable { Turntable }

pub const frame: Flat = vec2(300.0, 390.0)

pub view Choices() {
  live layouts = game.puzzle.choices.map(choice => lay_out(game.carton, choice.pattern.net, frame))

  // The patterns all come from cartons of one size, so they share a zoom.
  live zoom = @layouts.map(layout => layout.zoom_for(frame)).min() else 1.0

  <div class="choices">
    if game.attempt.may_see_carton() { <Spare/> }
    <div class="patterns" role="group" aria-label="Flat patterns">
      for at, choice in game.puzzle.choices key at {
        <Choice at={at} foot={@layouts[at].foot * @zoom}>
          <FlatPattern pattern={choice.pattern} layout={@layouts[at]} zoom={@zoom}/>
        </Choice>
      }
    </div>
  </div>
}

view Choice(at: Size, foot: Flat, children: view()) {
  is_answer = game.attempt.is_solved and at == game.puzzle.answer
  is_miss = game.attempt.misses.has(at)
  verdict = if is_answer { ", right" } else if is_miss { ", wrong" } else { "" }

  <button
    class="plain pattern pattern-{at}"
    class.right={is_answer}
    class.wrong={is_miss}
    aria-label="Pattern {game.letter(at)}{verdict}"
    disabled={game.stage != :choosing}
    on.click={game.choose(at)}
  >
    children()
    <span
      class="tag"
      style.--frame-width={frame.x}
      style.--frame-height={frame.y}
      style.--foot-x={foot.x}
      style.--foot-y={-foot.y}
    >
      {game.letter(at)}
      if is_answer { <Icon name={icons.check}/> }
      if is_miss { <Icon name={icons.x}/> }
    </span>
  </button>
}

view FlatPattern(pattern: Pattern, layout: Layout, zoom: F64) {
  facets = fold(game.carton, pattern.net, 0.0).map(facet => facet.spun(layout.spin))
  corner = vec2(layout.middle.x, -layout.middle.y) * zoom - frame / 2.0

  <svg class="sheet" viewBox="{corner.x} {corner.y} {frame.x} {frame.y}" aria-hidden="true">
    <Opened net={pattern.net} tiles={project(facets, pattern.prints, zoom)}/>
  </svg>
}

// The carton's twin, which was left in the lunch box.
view Spare() {
  <Turntable class="spare" on.turn={tumbling.turn(value)}>
    <svg viewBox="-110 -110 220 220" role="img" aria-label="The spare carton">
      <Shadow/>
      <Carton carton={game.carton} prints={game.puzzle.prints} spin={tumbling.spin}/>
    </svg>
    <span>"Drag to turn"</span>
  </Turntable>
}
