// The stage that the puzzle in the road has reached, and the moves that a player can make.
import storage
import ../rules/dealer { deal }
import ../rules/levels { LevelNumber }
import ../scene/model { Model }
import ./bench
import ./double_press
import ./kept
import ./link
import ./motion { animate }
import ./refolding
import ./scores
import ./tumbling
import ./week_menu

pub type Stage = looking | rolling | choosing | at_bench(Size) | comparing(Size)

var local = kept.opening_round(link.requested(), scores.progress.first_unsolved() else 1)

pub var stage = Stage.looking

// How far the steamroller has driven, from 0 to 1.
pub var rolled = 0.0

pub live origin = @local.origin
pub live order = @local.round.order
pub live attempt = @local.round.attempt
pub live has_scissors = @local.round.has_scissors
pub live is_flattened = @local.round.is_flattened
pub live level_number = @order.number
pub live level = levels.level(@level_number)
pub live puzzle = deal(@order.edition, @level, @order.seed)
pub live carton = Model(@level.day.shape)

// Once its patterns have been seen, the carton is only shown to someone who has paid for the look.
tested claim @stage != :looking or not @is_flattened or @attempt.may_see_carton()

task open_lunch_box { unpack() }

fn unpack() {
  @local.begin()
  bench.start_afresh()
  tumbling.tumble(@carton, is_new: true)
}

// Drops whatever was going on, and throws a fresh carton into the road.
pub fn start(number: LevelNumber) {
  flatten.stop()
  refolding.refold.stop()
  link.forget()
  @local = kept.fresh_round(number)
  (@stage, @rolled) = (Stage.looking, 0.0)
  week_menu.close()
  unpack()
  double_press.start_guarding()
}

// After Friday's last carton, the menu sums up the week.
pub fn go_on() {
  if LevelNumber.of(@level_number + 1) is some(next) { start(next) } else { week_menu.open() }
}

live other_pages = storage.watch(kept.storage_key, on.outside_change: show_news(@local.catch_up()))

// Shows what other pages have done. If one has flattened the carton, no steamroller comes here,
// since it would leave the carton on show a little longer.
fn show_news(news: kept.News) {
  bench.mark_folded()
  if news.was_flattened_elsewhere {
    tumbling.settle()
    @stage = :choosing
  }
}

pub action flatten() {
  skip if running

  news = @local.make_move(round => round.flatten())
  show_news(news)
  if news.was_flattened_elsewhere { return }
  tumbling.settle()
  @stage = :rolling
  await animate(3s, elapsed => @rolled = elapsed.pow(1.25))
  @stage = :choosing
}

pub fn go_to_bench(at: Size) { @stage = :at_bench(at) }

pub fn peek() { show_news(@local.make_move(round => round.peek())) }

pub fn take_scissors() { show_news(@local.make_move(round => round.take_scissors())) }

pub fn choose(choice: Size) {
  if not bench.mark_chosen(choice) { return }
  answer = @puzzle.answer
  show_news(@local.make_move(round => round.choose(choice, answer)))
  if choice == answer { scores.keep_stars(@local.round) }
  @stage = :comparing(choice)
  refolding.refold()
}

pub fn return_to_patterns() {
  refolding.refold.stop()
  @stage = :choosing
}
