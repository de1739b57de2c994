// What the game says at each stage, and the buttons that go with it.
import icons { Icon }
import ../state/game
import ../state/tumbling

pub view Sidewalk() {
  <footer>
    <div role="status"><Advice/></div>
    <div class="actions"><Buttons/></div>
  </footer>
}

view Advice() {
  match game.stage {
    :looking => {
      <h2>"Take a good look"</h2>
      <p>"Which pictures are neighbors, and which way does each one point? Drag to turn it."</p>
    }
    :rolling => <h2>"Stand well back…"</h2>
    :choosing => {
      <h2>"Which one was your lunch?"</h2>
      <p>"Only one of these folds back into the carton. They all lie printed side up."</p>
    }
  }
}

view Buttons() {
  match game.stage {
    :looking => {
      <button on.click={tumbling.tumble(game.carton, false)}>
        <Icon name={icons.rotate_3d}/>
        "Tumble again"
      </button>
      <button class="primary" autofocus on.click={game.flatten()}>"Flatten it!"</button>
    }
    :rolling => {}
    :choosing => if not game.attempt.may_see_carton() {
      <button on.click={game.peek()}><Icon name={icons.eye}/>"Peek (costs a star)"</button>
    }
  }
}
