import ./views/art { Gallery }
import ./views/road { Road }
import ./views/sidewalk { Sidewalk }

view Page() {
  <main class="street light">
    <Gallery/>
    <header>
      <h1>"Lunch " <small>"under the"</small> " Steamroller"</h1>
    </header>
    <Road/>
    <Sidewalk/>
  </main>
}
