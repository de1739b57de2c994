import icons { Icon }
import widgets/toasts { ToastList }
import widgets/tooltips { Tooltips }
import ./rules/attempt { Attempt }
import ./rules/levels { helping }
import ./rules/round { Round }
import ./state/game
import ./state/kept
import ./state/keys
import ./state/link
import ./state/scores
import ./state/week_menu
import ./views/art { Gallery }
import ./views/help { Help }
import ./views/menu { Menu }
import ./views/parts/icon_button { IconButton }
import ./views/road { Road }
import ./views/sidewalk { Sidewalk }

// No handler goes round the rules for stars. Nothing is saved but a round's credit and the kept
// carton, and once the page has opened, a new round can only be had with a carton that's dealt
// afresh.
claim never uses Storage.set except [scores.keep_stars, kept.write]
claim never uses scores.keep_stars except [game.choose]
claim never uses Round.new except [game.local, kept.fresh_round]
claim never uses Attempt.new except [game.local, kept.fresh_round]
claim never uses kept.fresh_round except [game.local, game.start]
claim never uses kept.read except [game.local, kept.LocalRound.as_kept]

var is_help_open = false

view Page() {
  <main class="street light" on.keydown={keys.press(event)}>
    <Gallery/>
    <Verge/>
    <Road/>
    <Sidewalk/>
    if week_menu.is_open { <Menu/> }
    if @is_help_open { <Help on.close={@is_help_open = false}/> }
    <Tooltips/>
    <ToastList/>
  </main>
}

view Verge() {
  <header>
    <h1>"Lunch " <small>"under the"</small> " Steamroller"</h1>
    <div>
      <button aria-haspopup="dialog" data-tip="This week's lunches" on.click={week_menu.open()}>
        "{game.level.day.title} {helping(game.level_number)}"
        <Icon name={icons.chevron_down}/>
      </button>
      <IconButton
        class="icon"
        label="Copy a link to this carton"
        icon={icons.link}
        on.click={link.share(game.order)}
      />
      <IconButton
        class="icon"
        label="How to play"
        icon={icons.circle_question_mark}
        on.click={@is_help_open = true}
      />
    </div>
  </header>
}
