// The week's lunches, with the stars that each has earned.
import widgets/dialog
import ../rules/dealer { deal }
import ../rules/levels { Day, LevelNumber, helping, level_count }
import ../scene/model { Model }
import ../scene/tumble { push, tour }
import ../state/game
import ../state/scores
import ../state/week_menu
import ./parts/cardboard { Carton, view_box_around_carton }
import ./parts/dialog_header { DialogHeader }
import ./parts/stars { StarRow }

pub view Menu() {
  is_finished = scores.progress.first_unsolved() is none

  <dialog.Dialog class="light" aria-label="This week's lunches" on.close={week_menu.close()}>
    <DialogHeader on.close={week_menu.close()}>
      <hgroup>
        <h2>
          if is_finished { "A whole week, flattened!" } else { "This week's lunches" }
        </h2>
        <p>
          "{scores.progress.total()} of {level_count * 3} stars. Pick any lunch for a fresh carton."
        </p>
      </hgroup>
    </DialogHeader>
    <ol>
      for day in Day.all {
        <li>
          <Sample day={day}/>
          <p><strong>{day.title}</strong><small>{day.shape.title}</small></p>
          <div>
            for number in day.levels() { <LunchButton number={number}/> }
          </div>
        </li>
      }
    </ol>
  </dialog.Dialog>
}

// A day's carton, for show. Any edition would do, and it names one in place of `latest` so that
// these pictures never change.
view Sample(day: Day) {
  carton = Model(day.shape)
  prints = deal(:first, levels.level(day.levels()[0]), Int(day)).prints

  <svg viewBox={view_box_around_carton(5.0)} aria-hidden="true">
    <Carton carton={carton} prints={prints} spin={push(0.25, 0.2).times(tour(carton)[0])}/>
  </svg>
}

view LunchButton(number: LevelNumber) {
  stars = scores.progress.stars(number)
  is_current = number == game.level_number

  <button
    aria-label="{levels.level(number).day.title} {helping(number)}, {stars.with_noun("star", "stars")}"
    aria-current={if is_current { "true" }}
    autofocus={is_current}
    on.click={game.start(number)}
  >
    "{helping(number)}"
    <StarRow earned={stars}/>
  </button>
}
