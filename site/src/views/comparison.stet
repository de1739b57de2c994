// A chosen pattern, which folds itself up beside the original.
import math { pi }
import ../rules/faults { Pairing, pairings }
import ../rules/net { Net }
import ../rules/puzzle { Choice }
import ../scene/folding { fold, lay_out }
import ../scene/lineup { corner_view, line_up }
import ../scene/model { Spin, no_spin, rightward, spin_about }
import ../scene/tiles { Tile, points, project }
import ../state/bench
import ../state/game
import ../state/motion { ease }
import ../state/refolding
import ../state/words
import ./confetti { Confetti }
import ./parts/cardboard { Face, Opened, Shadow, carton_view_box, carton_zoom, pattern_frame }
import ./parts/turntable { Turntable }

pub view Comparison(at: Size) {
  live choice = game.puzzle.choices[at]
  live faults = pairings(game.puzzle, @choice).filter(pairing => pairing.is_fault())
  live viewpoint = corner_view(
    game.carton,
    @choice.giveaway else game.carton.solid.sides[0].corner,
    @faults.first()?.face else 0,
  )

  <div class="comparison">
    <Turntable class="pair" on.turn={refolding.turn(value)}>
      <figure class="original">
        <Original choice={@choice} viewpoint={@viewpoint}/>
        <figcaption>"Your lunch"</figcaption>
      </figure>
      <p class="sign" class.same={@choice.giveaway is none} aria-hidden="true">
        if refolding.has_closed {
          if @choice.giveaway is none { "=" } else { "≠" }
        }
      </p>
      <figure class="refolded">
        <Refolded choice={@choice} net={bench.net(at)} faults={@faults} viewpoint={@viewpoint}/>
        <figcaption>"Pattern {words.letter(at)}"</figcaption>
      </figure>
    </Turntable>
    <Controls/>
    if refolding.has_closed and at == game.puzzle.answer { <Confetti prints={game.puzzle.prints}/> }
  </div>
}

// While the slider has the focus, the arrow keys move it and don't turn the cartons.
view Controls() {
  <div class="controls" class.waiting={not refolding.has_closed}>
    <span aria-hidden="true">"Flat"</span>
    <input
      type="range"
      aria-label="Fold"
      min="0"
      max="100"
      value={refolding.percent}
      disabled={not refolding.has_closed}
      on.input={refolding.fold_by_hand(value)}
      on.keydown={if event.key.starts_with("Arrow") { event.stop_propagation() }}
    />
    <span aria-hidden="true">"Folded"</span>
    <button class="small" disabled={refolding.spin == no_spin} on.click={refolding.turn_back()}>
      "Turn back"
    </button>
  </div>
}

view Original(choice: Choice, viewpoint: Spin) {
  shown = line_up(game.carton, game.puzzle, choice, refolding.spin.times(viewpoint), carton_zoom)

  <svg viewBox={carton_view_box} role="img" aria-label="The original carton">
    <Shadow/>
    for tile in shown.tiles { <Face tile={tile}/> }
    <Marks tiles={shown.tiles} corner={shown.corner} faces={shown.faults}/>
  </svg>
}

// The verdict is the choice's, and the net is its cardboard as the player has cut it.
view Refolded(choice: Choice, net: Net, faults: [Pairing], viewpoint: Spin) {
  live flat = lay_out(game.carton, net, pattern_frame).spin

  // It tips back as it folds, to show the flaps moving, and turns to the corner as they close.
  progress = refolding.percent / 100.0
  closed = ease(progress / 0.8)
  tip = spin_about(rightward, -0.7 * (ease(progress) * pi).sin())
  spin = refolding.spin.times(tip).times(@flat.slerp(viewpoint, ease((progress - 0.4) / 0.6)))
  facets = fold(game.carton, net, closed).map(facet => facet.spun(spin))
  reach = facets.flat_map(facet => facet.corners()).map(corner => corner.length()).max() else 1.0
  tiles = project(facets, choice.pattern.prints, carton_zoom * min(1.0, 1.12 / reach))

  <svg viewBox={carton_view_box} role="img" aria-label="The chosen pattern">
    <g opacity={closed * closed}><Shadow/></g>
    <Opened
      net={net}
      tiles={tiles.filter(tile => tile.is_face_up or closed < 1.0)}
      has_creases={closed < 0.1}
    />
    <Marks tiles={tiles} corner={choice.giveaway} faces={faults.map(fault => fault.face)}/>
  </svg>
}

// Outlines the faces that differ, and rings the corner. A cut splits a corner, so an open pattern
// can have several rings, which come together as it folds.
view Marks(tiles: [Tile], corner: Size?, faces: [Size]) {
  if not refolding.has_closed { return }
  for tile in tiles if tile.is_face_up and faces.has(tile.face) {
    <polygon class="fault" points={points(tile.corners)}/>
  }

  for tile in tiles if tile.is_face_up {
    number = game.carton.solid.faces[tile.face].corners.find_where(it => it == corner) else continue
    <g class="ring" transform="translate({points([tile.corners[number]])})">
      <circle r="10"/>
      <circle r="10"/>
    </g>
  }
}
