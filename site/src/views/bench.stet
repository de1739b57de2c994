// One pattern, close up, with the tools to work on it.
import icons { Icon }
import vectors { vec2 }
import widgets/tabs
import ../rules/cutting { cut_edges, partner }
import ../rules/net { Net }
import ../rules/rotations { Side }
import ../scene/spreading { close_up, distance_to, is_lifted, line_of, spin_on_bench }
import ../scene/tiles { Tile, points }
import ../state/bench
import ../state/game
import ../state/words
import ./parts/cardboard { Opened, carton_zoom, pattern_frame }
import ./parts/icon_button { IconButton }
import ./parts/letter { Letter, name_of }
import ./parts/spare { Spare }

// An edge is too thin for a finger, so a press selects the nearest within this many pixels.
const reach = 44.0

pub view Bench(at: Size) {
  <div class="bench">
    <tabs.Panel id="bench" class="mat" autofocus><Work at={at}/></tabs.Panel>
    <Tools at={at}/>
    if game.attempt.may_see_carton() { <Spare/> }
  </div>
}

view Work(at: Size) {
  live sheet = bench.sheets[at]
  live cut = @sheet.cut()
  live spin = spin_on_bench(game.carton, @sheet, pattern_frame)
  live prints = game.puzzle.choices[at].pattern.prints
  live shown = close_up(game.carton, @cut, bench.flap, @spin, @prints, carton_zoom)
  live tiles = @shown.tiles
  live extent = @shown.extent

  fn select_near(press: PointerEvent) {
    element = vec2(press.width, press.height)
    spot = @extent.spot_under(vec2(press.x, press.y), element)
    found = cut_edges(@cut.net)
      .map(edge => (edge, distance_to(@cut.net.solid.sides[edge], @tiles, spot)))
      .filter(it => it.1 * @extent.pixels_per_unit(element) <= reach)
    bench.select(found.min_by(it => it.1).map(it => it.0))
  }

  solid = game.puzzle.solid

  // The keys and "Next edge" select edges without a pointer.
  <div
    class="work"
    class.crossed-off={bench.is_crossed_off(at)}
    class.cutting={game.has_scissors}
    role="presentation"
    on.click={select_near(event)}
  >
    <svg
      viewBox={@extent.view_box()}
      role="img"
      aria-label="Pattern {words.letter(at)} on the bench"
    >
      <Layer net={@cut.net} tiles={@tiles.filter(tile => not is_lifted(tile))}/>
      <Layer net={@cut.net} tiles={@tiles.filter(is_lifted)}/>
      if bench.selected is some(edge) {
        <EdgeMark class="partner" line={points_of(partner(solid, edge), @tiles)}/>
        <EdgeMark class="selected" line={points_of(solid.sides[edge], @tiles)}/>
      }
    </svg>
  </div>
}

view Layer(net: Net, tiles: [Tile]) {
  <Opened net={net} tiles={tiles}/>
  for edge in cut_edges(net) if game.has_scissors {
    side = net.solid.sides[edge]
    if tiles.any(tile => tile.face == side.face) {
      <polyline class="cut" points={points_of(side, tiles)}/>
    }
  }
}

fn points_of(side: Side, tiles: [Tile]) -> Text {
  (from, to) = line_of(side, tiles)
  points([from, to])
}

view EdgeMark(line: Str, ...g) {
  <g ... class="mark">
    <polyline points={line}/>
    <polyline points={line}/>
  </g>
}

view Tools(at: Size) {
  live sheet = bench.sheets[at]

  <div class="tools">
    <Letters at={at}/>
    <div>
      <IconButton
        class="turn"
        label="Turn counterclockwise"
        icon={icons.rotate_ccw}
        on.click={bench.turn(at, 1)}
      />
      <IconButton
        class="turn"
        label="Turn clockwise"
        icon={icons.rotate_cw}
        on.click={bench.turn(at, -1)}
      />
      <button disabled={@sheet.mark == :folded} on.click={bench.cross_off_or_restore(at)}>
        if bench.is_crossed_off(at) { "Restore" } else { "Cross off" }
      </button>
    </div>
    <div>
      if game.has_scissors {
        <button id="next-edge" on.click={bench.select_next(at, 1)}>"Next edge"</button>
        <button
          disabled={bench.selected is none}
          on.click={
            bench.join(at)
            Window.focus("next-edge")
          }
        >
          "Join"
        </button>
      } else {
        <button
          class="scissors"
          on.click={
            game.take_scissors()
            Window.focus("next-edge")
          }
        >
          <Icon name={icons.scissors}/>
          "Scissors and tape ({words.price_of_help})"
        </button>
      }
    </div>
    <div>
      <button disabled={@sheet.joins.is_empty()} on.click={bench.undo(at)}>"Undo"</button>
      <button disabled={@sheet.is_as_it_fell()} on.click={bench.lay_as_it_fell(at)}>
        "As it fell"
      </button>
    </div>
  </div>
}

// While a letter has the focus, left and right go to the next and don't turn the spare.
view Letters(at: Size) {
  <tabs.Tabs
    id="bench"
    class="letters"
    aria-label="Patterns"
    items={List.filled_by(bench.sheets.size, it => Size(it))}
    selected={at}
    on.select={bench.show(value)}
    on.keydown={if event.key is "ArrowLeft" | "ArrowRight" { event.stop_propagation() }}
  >
    view label(item) {
      <span class="letter" role="img" aria-label={name_of(item)}><Letter at={item}/></span>
    }
  </tabs.Tabs>
}
