// The flat patterns on the asphalt.
import icons { Icon }
import vectors { vec2 }
import ../rules/net { Net }
import ../rules/pictures { Print }
import ../scene/folding { Layout, fold, lay_out }
import ../scene/model { Flat }
import ../scene/tiles { project }
import ../state/bench
import ../state/game
import ../state/tumbling
import ../state/words
import ./cardboard { Carton, Opened, Shadow }
import ./turntable { Turntable }

pub const frame: Flat = vec2(300.0, 390.0)

pub view Choices() {
  live layouts = bench.sheets.map(sheet => lay_out(game.carton, sheet.cut().net, frame))

  // The patterns all come from cartons of one size, so they share a zoom.
  live zoom = @layouts.map(layout => layout.zoom_for(frame)).min() else 1.0

  <div class="choices">
    if game.attempt.may_see_carton() { <Spare/> }
    <div class="patterns" role="group" aria-label="Flat patterns">
      for at, choice in game.puzzle.choices key at {
        <Choice at={at} foot={@layouts[at].foot * @zoom}>
          <FlatPattern
            net={bench.net(at)}
            prints={choice.pattern.prints}
            layout={@layouts[at]}
            zoom={@zoom}
          />
        </Choice>
      }
    </div>
  </div>
}

// What a player knows of a pattern.
table Standing | remark: Str {
  unknown      | ""
  crossed_off  | ", crossed off"
  right        | ", right"
  wrong        | ", wrong"
}

fn standing(at: Size) -> Standing {
  if bench.is_crossed_off(at) { return :crossed_off }
  if game.attempt.is_solved and at == game.puzzle.answer { return :right }
  if game.attempt.misses.has(at) { :wrong } else { :unknown }
}

pub fn name_of(at: Size) -> Text { "Pattern {words.letter(at)}{standing(at).remark}" }

pub view Letter(at: Size) {
  if standing(at) == :crossed_off { <s>{words.letter(at)}</s> } else { {words.letter(at)} }
  if standing(at) == :right { <Icon name={icons.check}/> }
  if standing(at) == :wrong { <Icon name={icons.x}/> }
}

// The second half of a double click would fold a pattern that the first had only restored.
view Choice(at: Size, foot: Flat, children: view()) {
  <button
    class="plain pattern pattern-{at}"
    class.right={standing(at) == :right}
    class.wrong={standing(at) == :wrong}
    class.crossed-off={standing(at) == :crossed_off}
    aria-label={name_of(at)}
    disabled={game.stage != :choosing}
    on.click={if event.click_count < 2 { game.choose(at) }}
  >
    children()
    <span
      class="tag"
      style.--frame-width={frame.x}
      style.--frame-height={frame.y}
      style.--foot-x={foot.x}
      style.--foot-y={-foot.y}
    >
      <Letter at={at}/>
    </span>
  </button>
}

view FlatPattern(net: Net, prints: [Print], layout: Layout, zoom: F64) {
  facets = fold(game.carton, net, 0.0).map(facet => facet.spun(layout.spin))
  corner = vec2(layout.middle.x, -layout.middle.y) * zoom - frame / 2.0

  <svg class="sheet" viewBox="{corner.x} {corner.y} {frame.x} {frame.y}" aria-hidden="true">
    <Opened net={net} tiles={project(facets, prints, zoom)}/>
  </svg>
}

// The carton's twin, which was left in the lunch box.
pub view Spare() {
  <Turntable class="spare" on.turn={tumbling.turn(value)}>
    <svg viewBox="-110 -110 220 220" role="img" aria-label="The spare carton">
      <Shadow/>
      <Carton carton={game.carton} prints={game.puzzle.prints} spin={tumbling.spin}/>
    </svg>
    <span>"Drag to turn"</span>
  </Turntable>
}
