// The puzzle that's being played, and the moves that a player can make.
import ../rules/attempt { Attempt }
import ../rules/dealer { deal }
import ../rules/levels { LevelNumber }
import ../scene/model { Model }
import ./motion { animate }
import ./refolding
import ./tumbling

const seed_limit = 1_000_000

pub type Stage = looking | rolling | choosing | comparing(Size)

pub var level_number: LevelNumber = 1
var seed = Random.below(seed_limit)
pub var stage = Stage.looking
pub var attempt = Attempt()

// How far the steamroller has driven, from 0 to 1.
pub var rolled = 0.0

pub live level = levels.level(@level_number)
pub live puzzle = deal(@level, @seed)
pub live carton = Model(@level.day.shape)

task open_lunch_box { tumbling.tumble(@carton, true) }

pub action flatten() {
  skip if running

  tumbling.settle()
  @stage = :rolling
  await animate(3s, progress => @rolled = progress.pow(1.25))
  @stage = :choosing
}

pub fn peek() { @attempt.peek() }

pub fn choose(choice: Size) {
  @attempt.choose(choice, @puzzle.answer)
  @stage = :comparing(choice)
  refolding.refold()
}

pub fn return_to_patterns() {
  refolding.refold.stop()
  @stage = :choosing
}

// What the page calls a choice.
pub fn letter(choice: Size) -> Text { "{Char('A' + choice)}" }
