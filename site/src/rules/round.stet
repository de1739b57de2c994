// One puzzle's turn in the road: which carton it is, and how the player has got on with it.
import json { Json }
import ./attempt { Attempt }
import ./dealer { Edition }
import ./levels { LevelNumber }

// These settle the puzzle that's dealt.
pub data Order is Json { edition: Edition, number: LevelNumber, seed: Int }

pub type Round {
  pub readonly order: Order,
  pub readonly attempt: Attempt,
  // The scissors are in the player's hand. Until the round is solved, that's the same as
  // `attempt.was_helped_by_scissors`. After it, the attempt is settled, and taking them up sets
  // only this.
  pub readonly has_scissors: Bool,
  pub readonly is_flattened: Bool,
}
  // Nobody holds the scissors while three stars are still to be won.
  claim if @has_scissors { @attempt.is_solved or @attempt.stars() < 3 }
  // Once they're taken up, they stay for the whole round.
  claim every method {
    if old @has_scissors { @has_scissors }
  }
  // Nor can the patterns go back to being unseen.
  claim every method {
    if old @is_flattened { @is_flattened }
  }
  // An attempt is never carried over to another carton, and a solved one's stars are settled.
  claim every method {
    @order == old @order and if old @attempt.is_solved { @attempt == old @attempt }
  }
  // A peek, the scissors or a miss can't be taken back.
  claim every method { @attempt.stars() <= old @attempt.stars() }

pub Round is Json { is_saved = true }

pub fn Round.new(order: Order) -> Round {
  claim result.order == order and not result.attempt.is_solved and result.attempt.stars() == 3
  claim not result.has_scissors and not result.is_flattened

  Round { order, attempt: Attempt(), has_scissors: false, is_flattened: false }
}

pub fn Round.flatten(edit self) {
  claim identical(self, Round { ..old self, is_flattened: true })

  @is_flattened = true
}

// The carton is studied once more. For someone who has seen its patterns, that's a peek.
pub fn Round.look_again(edit self) {
  claim if not @is_flattened { identical(self, old self) }
  claim if @is_flattened { @attempt.stars() == old @attempt.stars_after_help() }
  claim @attempt.misses == old @attempt.misses and @attempt.is_solved == old @attempt.is_solved
  claim @has_scissors == old @has_scissors and @is_flattened == old @is_flattened

  if @is_flattened { @attempt.peek() }
}

// Takes on all that's been done in this round on another page. Solving it there settles it here.
pub fn Round.catch_up(edit self, other: Round) {
  require other.order == @order
  claim @attempt.is_solved == (old @attempt.is_solved or other.attempt.is_solved)
  claim if not old @attempt.is_solved {
    @attempt.stars() == min(old @attempt.stars(), other.attempt.stars())
  }

  claim @has_scissors == (old @has_scissors or other.has_scissors)
  claim @is_flattened == (old @is_flattened or other.is_flattened)

  @attempt.catch_up(other.attempt)
  @has_scissors = @has_scissors or other.has_scissors
  @is_flattened = @is_flattened or other.is_flattened
}

pub fn Round.peek(edit self) {
  claim @attempt.stars() == old @attempt.stars_after_help()
  claim @attempt.is_solved == old @attempt.is_solved

  // It doesn't bring the scissors.
  claim @has_scissors == old @has_scissors

  @attempt.peek()
}

pub fn Round.take_scissors(edit self) {
  claim @attempt.stars() == old @attempt.stars_after_help()
  claim @has_scissors and @attempt.is_solved == old @attempt.is_solved

  // They don't bring out the spare.
  claim @attempt.may_see_carton() == old @attempt.may_see_carton()

  @attempt.take_scissors()
  @has_scissors = true
}

pub fn Round.choose(edit self, choice: Size, answer: Size) {
  claim @attempt.is_solved == (old @attempt.is_solved or choice == answer)

  // A wrong choice leaves one star on offer, and the right one earns all that were.
  claim if not @attempt.is_solved { @attempt.stars() == 1 }
  claim if choice == answer { @attempt.stars() == old @attempt.stars() }
  claim @has_scissors == old @has_scissors

  @attempt.choose(choice, answer)
}
