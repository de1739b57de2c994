// One puzzle's turn in the road: which carton it is, and how the player has got on with it.
import ./attempt { Attempt }
import ./dealer { Edition }
import ./levels { LevelNumber }

// These settle the puzzle that's dealt.
pub data Order { edition: Edition, number: LevelNumber, seed: Int }

pub type Round { pub readonly order: Order, pub readonly attempt: Attempt }
  // An attempt is never carried over to another carton, and a solved one's stars are settled.
  claim every method {
    @order == old @order and if old @attempt.is_solved { @attempt == old @attempt }
  }
  // A peek or a miss can't be taken back.
  claim every method { @attempt.stars() <= old @attempt.stars() }

pub fn Round.new(order: Order) -> Round {
  claim result.order == order and not result.attempt.is_solved and result.attempt.stars() == 3

  Round { order, attempt: Attempt() }
}

pub fn Round.peek(edit self) {
  // It leaves two stars on offer at most, and costs nothing more.
  claim if not old @attempt.is_solved {
    not @attempt.is_solved and @attempt.stars() == min(old @attempt.stars(), 2)
  }

  @attempt.peek()
}

pub fn Round.choose(edit self, choice: Size, answer: Size) {
  claim @attempt.is_solved == (old @attempt.is_solved or choice == answer)

  // A wrong choice leaves one star on offer, and the right one earns all that were.
  claim if not @attempt.is_solved { @attempt.stars() == 1 }
  claim if choice == answer { @attempt.stars() == old @attempt.stars() }

  @attempt.choose(choice, answer)
}
