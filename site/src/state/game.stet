// The puzzle that's being played, and the moves that a player can make.
import storage
import ../rules/dealer { deal, latest }
import ../rules/levels { LevelNumber }
import ../rules/round { Order, Round }
import ../scene/model { Model }
import ./bench
import ./double_press
import ./kept
import ./link
import ./motion { animate }
import ./refolding
import ./scores
import ./tumbling
import ./week_menu

const seed_limit = 1_000_000

pub type Stage = looking | rolling | choosing | at_bench(Size) | comparing(Size)

// Where the carton in the road came from.
pub type Origin = linked | dealt | brought_back

data Lunch { origin: Origin, round: Round }

var lunch = first_lunch()

fn first_lunch() -> Lunch {
  if link.requested() is some(shared) { return Lunch { origin: :linked, round: Round(shared) } }
  if kept.unfinished() is some(round) { return Lunch { origin: :brought_back, round } }
  fresh_lunch(scores.progress.first_unsolved() else 1)
}

pub var stage = Stage.looking

// How far the steamroller has driven, from 0 to 1.
pub var rolled = 0.0

pub live origin = @lunch.origin
pub live order = @lunch.round.order
pub live attempt = @lunch.round.attempt
pub live has_scissors = @lunch.round.has_scissors
pub live is_flattened = @lunch.round.is_flattened
pub live level_number = @order.number
pub live level = levels.level(@level_number)
pub live puzzle = deal(@order.edition, @level, @order.seed)
pub live carton = Model(@level.day.shape)

// Once its patterns have been seen, the carton is only shown to someone who has paid for the look.
tested claim @stage != :looking or not @is_flattened or @attempt.may_see_carton()

task open_lunch_box { unpack() }

fn unpack() {
  match @origin {
    :linked => {}
    :dealt => kept.write(@lunch.round)
    :brought_back => make_move(round => round.look_again())
  }

  bench.start_afresh()
  tumbling.tumble(@carton, is_new: true)
}

fn fresh_lunch(number: LevelNumber) -> Lunch {
  round = Round(Order { edition: latest, number, seed: Random.below(seed_limit) })
  Lunch { origin: :dealt, round }
}

// Makes a move in the round, and saves it if this is the carton that's kept.
fn make_move(move: fn(edit Round)) {
  // A tab that was asleep hasn't heard of the others' moves.
  catch_up()
  move(edit @lunch.round)
  as_kept = kept_round() else return
  if as_kept != @lunch.round { kept.write(@lunch.round) }
}

live other_tabs = storage.watch(kept.storage_key, on.outside_change: catch_up())

// Pages that have the kept carton are all playing one round.
fn catch_up() {
  was_flattened = @is_flattened
  @lunch.round.catch_up(kept_round() else return)
  bench.mark_folded()

  // No steamroller comes, since it would leave the carton on show a little longer.
  if @is_flattened and not was_flattened {
    tumbling.settle()
    @stage = :choosing
  }
}

// What's saved of this round. It's none for a link, and once a later deal is kept.
fn kept_round() -> Round? {
  if @origin == :linked { return none }
  round = try kept.read()
  if round.order == @order { round } else { none }
}

// Drops whatever was going on, and throws a fresh carton into the road.
pub fn start(number: LevelNumber) {
  flatten.stop()
  refolding.refold.stop()
  link.forget()
  @lunch = fresh_lunch(number)
  (@stage, @rolled) = (Stage.looking, 0.0)
  week_menu.close()
  unpack()
  double_press.start_guarding()
}

// After Friday's last carton, the menu sums up the week.
pub fn go_on() {
  if LevelNumber.of(@level_number + 1) is some(next) { start(next) } else { week_menu.open() }
}

pub action flatten() {
  skip if running

  make_move(round => round.flatten())

  // Another page may turn out to have flattened it first.
  if @stage != :looking { return }
  tumbling.settle()
  @stage = :rolling
  await animate(3s, elapsed => @rolled = elapsed.pow(1.25))
  @stage = :choosing
}

pub fn go_to_bench(at: Size) { @stage = :at_bench(at) }

pub fn peek() { make_move(round => round.peek()) }

pub fn take_scissors() { make_move(round => round.take_scissors()) }

pub fn choose(choice: Size) {
  if not bench.mark_chosen(choice) { return }
  answer = @puzzle.answer
  make_move(round => round.choose(choice, answer))
  if choice == answer { scores.keep_stars(@lunch.round) }
  @stage = :comparing(choice)
  refolding.refold()
}

pub fn return_to_patterns() {
  refolding.refold.stop()
  @stage = :choosing
}
