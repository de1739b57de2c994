// One pattern, close up, with the tools to work on it.
import icons { Icon }
import widgets/tabs
import ../scene/spreading { Extent, spin_on_bench, spread }
import ../scene/tiles { project }
import ../state/bench
import ../state/game
import ./cardboard { Opened, carton_zoom }
import ./choices { Letter, Spare, frame, name_of }

// This leaves room for the marks on an edge.
const margin = 8.0

pub view Bench(at: Size) {
  <div class="bench">
    <tabs.Panel id="bench" class="mat" autofocus><Work at={at}/></tabs.Panel>
    <Tools at={at}/>
    if game.attempt.may_see_carton() { <Spare/> }
  </div>
}

view Work(at: Size) {
  live sheet = bench.sheets[at]
  live cut = @sheet.cut()
  live spin = spin_on_bench(game.carton, @sheet, frame)

  prints = game.puzzle.choices[at].pattern.prints
  tiles = project(spread(game.carton, @cut, @spin), prints, carton_zoom)

  <svg
    class="work"
    class.crossed-off={bench.is_crossed_off(at)}
    viewBox={Extent.around(tiles, margin).view_box()}
    role="img"
    aria-label="Pattern {game.letter(at)} on the bench"
  >
    <Opened net={@cut.net} tiles={tiles}/>
  </svg>
}

view Tools(at: Size) {
  live sheet = bench.sheets[at]

  <div class="tools">
    <Letters at={at}/>
    <div>
      <TurnButton
        label="Turn counterclockwise"
        icon={icons.rotate_ccw}
        on.click={bench.turn(at, 1)}
      />
      <TurnButton label="Turn clockwise" icon={icons.rotate_cw} on.click={bench.turn(at, -1)}/>
      <button disabled={@sheet.mark == :folded} on.click={bench.cross_off_or_restore(at)}>
        if bench.is_crossed_off(at) { "Restore" } else { "Cross off" }
      </button>
    </div>
    <div>
      <button disabled={@sheet.is_as_it_fell()} on.click={bench.lay_as_it_fell(at)}>
        "As it fell"
      </button>
    </div>
  </div>
}

// While a letter has the focus, left and right go to the next and don't turn the spare.
view Letters(at: Size) {
  <tabs.Tabs
    id="bench"
    class="letters"
    aria-label="Patterns"
    items={List.filled_by(bench.sheets.size, it => Size(it))}
    selected={at}
    on.select={bench.show(value)}
    on.keydown={if event.key is "ArrowLeft" | "ArrowRight" { event.stop_propagation() }}
  >
    view label(item) {
      <span class="letter" role="img" aria-label={name_of(item)}><Letter at={item}/></span>
    }
  </tabs.Tabs>
}

view TurnButton(label: Str, icon: icons.Drawing, ...button) {
  <button class="turn" aria-label={label} data-tip={label} ...><Icon name={icon}/></button>
}
