import icons { Icon }
import widgets/tooltips { Tooltips }
import ./rules/levels { helping }
import ./state/game
import ./state/keys
import ./views/art { Gallery }
import ./views/help { Help }
import ./views/menu { Menu }
import ./views/road { Road }
import ./views/sidewalk { Sidewalk }

view Page() {
  var is_help_open = false

  <main class="street light" on.keydown={keys.press(event)}>
    <Gallery/>
    <header>
      <h1>"Lunch " <small>"under the"</small> " Steamroller"</h1>
      <button aria-haspopup="dialog" on.click={game.show_menu(true)}>
        "{game.level.day.title} {helping(game.level_number)}"
        <Icon name={icons.chevron_down}/>
      </button>
      <button
        class="icon"
        aria-label="How to play"
        data-tip="How to play"
        on.click={@is_help_open = true}
      >
        <Icon name={icons.circle_question_mark}/>
      </button>
    </header>
    <Road/>
    <Sidewalk/>
    if game.is_menu_open { <Menu/> }
    if @is_help_open { <Help on.close={@is_help_open = false}/> }
    <Tooltips/>
  </main>
}
