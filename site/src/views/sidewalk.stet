// What the game says at each stage, and the buttons that go with it.
import icons { Icon }
import ../rules/cutting { partner }
import ../rules/faults { explain, pairings }
import ../rules/levels { Level, level_count }
import ../state/bench
import ../state/double_press
import ../state/game
import ../state/refolding
import ../state/tumbling
import ../state/words
import ./parts/letter { name_of }
import ./parts/stars { StarRow }

pub view Sidewalk() {
  <footer class.by-bench={game.stage is :at_bench(_)}>
    <div role="status"><Advice/></div>
    if game.stage == :choosing {
      <div class="actions closer">
        <button id="look-closer" on.click={bench.open()}>
          <Icon name={icons.search}/>
          "Look closer"
        </button>
      </div>
    }
    <div class="actions"><Buttons/></div>
  </footer>
}

view Advice() {
  match game.stage {
    :looking => {
      if game.origin == :brought_back {
        <h2>"Your lunch is still here"</h2>
      } else {
        <h2>"Study this {game.level.day.shape.title.lower_ascii()}"</h2>
      }
      <p>
        "{what_to_notice(game.level)} Drag to turn it."
        if game.is_flattened { " This second look counts as a peek." }
      </p>
    }
    :rolling => <h2>"Stand well back…"</h2>
    :choosing if game.attempt.is_solved => {
      <h2>"It was pattern {words.letter(game.puzzle.answer)}"</h2>
      <p>"Fold any of the others to see which corner gives it away. That costs nothing now."</p>
    }
    :choosing => {
      <h2>"Which one was your lunch?"</h2>
      <p>"Only one of these folds back into the carton. They all lie printed side up."</p>
    }
    :at_bench(at) => {
      <h2>{name_of(at)}</h2>
      <p>{bench_advice(at)}</p>
    }
    :comparing(at) if not refolding.has_closed => <h2>"Folding pattern {words.letter(at)}…"</h2>
    :comparing(at) if at == game.puzzle.answer => {
      <h2>"That's your lunch! " <StarRow earned={game.attempt.stars()}/></h2>
      <p>"Every picture matches. Drag to turn the two together."</p>
    }
    :comparing(at) => {
      <h2>"Pattern {words.letter(at)} is someone else's lunch"</h2>
      <p>{explain(pairings(game.puzzle, game.puzzle.choices[at]))}</p>
    }
  }
}

fn bench_advice(at: Size) -> Text {
  if bench.selected is some(edge) {
    (solid, prints) = (game.puzzle.solid, game.puzzle.choices[at].pattern.prints)
    (here, there) =
      (prints[solid.sides[edge].face].picture, prints[partner(solid, edge).face].picture)
    other = if here == there { "other " } else { "" }
    "The {here.noun} and the {other}{there.noun} meet at the marked edges."
  } else if bench.is_crossed_off(at) {
    "It can't be folded until you restore it."
  } else if game.has_scissors {
    "Select any cut edge, to see which edge it meets."
  } else {
    "Turn it as you like. Nothing is chosen until you fold it."
  }
}

// A swap can leave every picture with the same neighbors, but not with them in the same order.
fn what_to_notice(level: Level) -> Str {
  if level.only_uses(:stranger) {
    "You'll have to know it again once it's flat. For now, just remember its pictures."
  } else if not level.tricks.has(:turn) {
    "Remember the pictures' order round each corner, since some may have swapped places."
  } else if not level.only_uses(:turn) {
    "Remember the pictures' order round each corner, and which way each points. One may be turned."
  } else if level.decor == :twins {
    "One picture is here twice, and each wrong pattern has just one picture turned."
  } else {
    "Remember which way everything points. Each wrong pattern has just one picture turned."
  }
}

view NextButton() {
  <button class="primary" autofocus on.click={game.go_on()}>
    if game.level_number == level_count { "See the week" } else { "Next carton" }
  </button>
}

// It takes the focus from "Next carton", so a key that's pressed twice there lands here.
view FlattenButton() {
  <button
    class="primary"
    autofocus
    on.keydown={if double_press.is_repeat(event) { event.prevent_default() }}
    on.click={game.flatten()}
  >
    "Flatten it!"
  </button>
}

view PeekButton() {
  if game.attempt.may_see_carton() { return }
  <button class="peek" on.click={game.peek()}>
    <Icon name={icons.eye}/>"Peek ({words.price_of_help})"
  </button>
}

view Buttons() {
  match game.stage {
    :looking => {
      <button on.click={tumbling.tumble(game.carton)}>
        <Icon name={icons.rotate_3d}/>
        "Tumble again"
      </button>
      <FlattenButton/>
    }
    :rolling => {}
    :choosing if game.attempt.is_solved => <NextButton/>
    :choosing => <PeekButton/>
    :at_bench(at) => {
      <button on.click={bench.close()}>"Back to the road"</button>
      <PeekButton/>
      <button class="primary" disabled={bench.is_crossed_off(at)} on.click={game.choose(at)}>
        "Fold this one"
      </button>
    }
    :comparing(_) if not refolding.has_closed => {}
    :comparing(_) if game.attempt.is_solved => {
      <button on.click={game.return_to_patterns()}>"Fold another"</button>
      <NextButton/>
    }
    :comparing(_) => {
      <button class="primary" autofocus on.click={game.return_to_patterns()}>"Try again"</button>
    }
  }
}
