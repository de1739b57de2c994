import ./state/game
import ./views/arrival { Arrival }
import ./views/art { Gallery }
import ./views/choices { Choices }
import ./views/sidewalk { Sidewalk }

view Page() {
  <main class="street light">
    <Gallery/>
    <header>
      <h1>"Lunch " <small>"under the"</small> " Steamroller"</h1>
    </header>
    <div class="road">
      match game.stage {
        :looking => <Arrival/>
        :choosing => <Choices/>
      }
    </div>
    <Sidewalk/>
  </main>
}
