import icons { Icon }
import ./rules/levels { helping }
import ./state/game
import ./views/art { Gallery }
import ./views/menu { Menu }
import ./views/road { Road }
import ./views/sidewalk { Sidewalk }

view Page() {
  <main class="street light">
    <Gallery/>
    <header>
      <h1>"Lunch " <small>"under the"</small> " Steamroller"</h1>
      <button aria-haspopup="dialog" on.click={game.show_menu(true)}>
        "{game.level.day.title} {helping(game.level_number)}"
        <Icon name={icons.chevron_down}/>
      </button>
    </header>
    <Road/>
    <Sidewalk/>
    if game.is_menu_open { <Menu/> }
  </main>
}
