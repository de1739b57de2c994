import icons { Icon }
import ./state/game
import ./state/tumbling
import ./views/arrival { Arrival }
import ./views/art { Gallery }

view Page() {
  <main class="street light">
    <Gallery/>
    <header>
      <h1>"Lunch " <small>"under the"</small> " Steamroller"</h1>
    </header>
    <div class="road"><Arrival/></div>
    <footer>
      <div role="status">
        <h2>"Take a good look"</h2>
        <p>"Which pictures are neighbors, and which way does each one point? Drag to turn it."</p>
      </div>
      <div class="actions">
        <button on.click={tumbling.tumble(game.carton, false)}>
          <Icon name={icons.rotate_3d}/>
          "Tumble again"
        </button>
      </div>
    </footer>
  </main>
}
