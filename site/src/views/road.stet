// The road, and whatever is on it at each stage.
import ../state/game
import ./arrival { Arrival }
import ./bench { Bench }
import ./choices { Choices }
import ./comparison { Comparison }
import ./steamroller { Steamroller }

// The drum reaches the middle of the road this far through its run.
const halfway = 0.32

pub view Road() {
  approach = min(game.rolled / halfway, 1.0)
  departure = max(game.rolled - halfway, 0.0) / (1.0 - halfway)

  <div class="road">
    <div class="lane" style.--approach={approach} style.--departure={departure}>
      if game.stage is :rolling | :choosing {
        <div class.behind-drum={game.stage == :rolling}><Choices/></div>
      }
      if game.stage is :at_bench(at) { <Bench at={at}/> }
      if game.stage is :comparing(at) { <Comparison at={at} key={at}/> }
      if game.stage is :looking | :rolling {
        <div class.ahead-of-drum={game.stage == :rolling}><Arrival squash={approach}/></div>
        <div class="machine"><Steamroller progress={game.rolled}/></div>
      }
    </div>
  </div>
}
