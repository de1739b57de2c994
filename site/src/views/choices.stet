// The flat patterns on the asphalt.
import vectors { vec2 }
import ../rules/net { Net }
import ../rules/pictures { Print }
import ../scene/folding { Layout, fold, lay_out }
import ../scene/model { Flat }
import ../scene/tiles { project }
import ../state/bench
import ../state/game
import ../state/words
import ./parts/cardboard { Opened, pattern_frame }
import ./parts/letter { Letter, name_of, standing }
import ./parts/spare { Spare }

pub view Choices() {
  live layouts = bench.sheets.map(sheet => lay_out(game.carton, sheet.cut().net, pattern_frame))

  // The patterns all come from cartons of one size, so they share a zoom.
  live zoom = @layouts.map(layout => layout.zoom_for(pattern_frame)).min() else 1.0

  <div class="choices">
    if game.attempt.may_see_carton() { <Spare/> }
    <div class="patterns" role="group" aria-label="Flat patterns">
      for at, choice in game.puzzle.choices key at {
        <Choice at={at} foot={@layouts[at].foot * @zoom}>
          <FlatPattern
            net={bench.net(at)}
            prints={choice.pattern.prints}
            layout={@layouts[at]}
            zoom={@zoom}
          />
        </Choice>
      }
    </div>
  </div>
}

// The second half of a double click would fold a pattern that the first had only restored.
view Choice(at: Size, foot: Flat, children: view()) {
  <button
    class="plain pattern pattern-{at}"
    class.right={standing(at) == :right}
    class.wrong={standing(at) == :wrong}
    class.crossed-off={standing(at) == :crossed_off}
    aria-label={name_of(at)}
    disabled={game.stage != :choosing}
    on.click={if event.click_count < 2 { game.choose(at) }}
  >
    children()
    <span
      class="tag"
      style.--frame-width={pattern_frame.x}
      style.--frame-height={pattern_frame.y}
      style.--foot-x={foot.x}
      style.--foot-y={-foot.y}
    >
      <Letter at={at}/>
    </span>
  </button>
}

view FlatPattern(net: Net, prints: [Print], layout: Layout, zoom: F64) {
  facets = fold(game.carton, net, 0.0).map(facet => facet.spun(layout.spin))
  corner = vec2(layout.middle.x, -layout.middle.y) * zoom - pattern_frame / 2.0

  <svg
    class="sheet"
    viewBox="{corner.x} {corner.y} {pattern_frame.x} {pattern_frame.y}"
    aria-hidden="true"
  >
    <Opened net={net} tiles={project(facets, prints, zoom)}/>
  </svg>
}
