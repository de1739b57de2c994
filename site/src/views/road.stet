// The road, and whatever is on it at each stage.
import ../state/game
import ../state/refolding
import ../state/tumbling
import ./arrival { Arrival }
import ./bench { Bench }
import ./choices { Choices }
import ./comparison { Comparison }
import ./steamroller { Steamroller }

// The drum reaches the middle of the road this far through its run.
const halfway = 0.32

pub view Road() {
  // On a short screen the buttons are below the window, and pressing one or giving it the focus
  // scrolls down. So the road comes back whenever there's something new on it.
  task come_into_view {
    restart on tumbling.count, game.stage, game.attempt, refolding.has_closed

    // This lets a reload put back its old position first.
    await next_draw()
    Window.scroll_into_view("road")
  }

  approach = min(game.rolled / halfway, 1.0)
  departure = max(game.rolled - halfway, 0.0) / (1.0 - halfway)

  <div id="road" class="road">
    <div class="lane" style.--approach={approach} style.--departure={departure}>
      if game.stage is :rolling | :choosing {
        <div class.behind-drum={game.stage == :rolling}><Choices/></div>
      }
      if game.stage is :at_bench(at) { <Bench at={at}/> }
      if game.stage is :comparing(at) { <Comparison at={at} key={at}/> }
      if game.stage is :looking | :rolling {
        <div class.ahead-of-drum={game.stage == :rolling}><Arrival squash={approach}/></div>
        <div class="machine"><Steamroller progress={game.rolled}/></div>
      }
    </div>
  </div>
}
