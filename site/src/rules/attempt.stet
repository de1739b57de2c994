// How a player has got on with one puzzle.
import json { Json }

pub type Stars = Int where 0 <= it <= 3

// No field has a default, so a saved attempt that has lost one can't pass for a clean one.
pub type Attempt {
  pub readonly misses: List<Size>,
  pub readonly has_peeked: Bool,
  pub readonly has_used_scissors: Bool,
  pub readonly is_solved: Bool,
}
  // Once a puzzle is solved, folding, cutting or looking at the carton costs nothing.
  claim every method {
    if old @is_solved { identical(self, old self) }
  }

pub Attempt is Json

pub fn Attempt.new() -> Attempt {
  Attempt { misses: [], has_peeked: false, has_used_scissors: false, is_solved: false }
}

pub fn Attempt.choose(edit self, choice: Size, answer: Size) {
  claim @is_solved == (old @is_solved or choice == answer)
  claim if not @is_solved { @misses.has(choice) }
  claim if choice == answer { @misses == old @misses }
  claim @has_peeked == old @has_peeked and @has_used_scissors == old @has_used_scissors

  if @is_solved { return }
  if choice == answer { @is_solved = true } else { @misses.push_unique(choice) }
}

pub fn Attempt.peek(edit self) {
  claim @is_solved or @has_peeked
  claim @misses == old @misses and @is_solved == old @is_solved
  claim @has_used_scissors == old @has_used_scissors

  if not @is_solved { @has_peeked = true }
}

pub fn Attempt.use_scissors(edit self) {
  claim @is_solved or @has_used_scissors
  claim @misses == old @misses and @is_solved == old @is_solved and @has_peeked == old @has_peeked

  if not @is_solved { @has_used_scissors = true }
}

// Takes on the misses, the help and the answer that the same puzzle has had elsewhere.
pub fn Attempt.catch_up(edit self, other: Attempt) {
  claim @is_solved == (old @is_solved or other.is_solved)
  claim if not old @is_solved { @stars() == min(old @stars(), other.stars()) }

  if @is_solved { return }
  @misses.append(other.misses.filter(miss => not @misses.has(miss)))
  @has_peeked = @has_peeked or other.has_peeked
  @has_used_scissors = @has_used_scissors or other.has_used_scissors
  @is_solved = other.is_solved
}

// The stars that solving the puzzle earns, or has earned.
pub fn Attempt.stars(self) -> Stars {
  claim result >= 1
  claim (result == 3) == (@misses.is_empty() and not @has_peeked and not @has_used_scissors)
  claim (result == 1) == not @misses.is_empty()

  if not @misses.is_empty() { 1 } else if @has_peeked or @has_used_scissors { 2 } else { 3 }
}

// A peek and the scissors cost the same star, so only the first of them is paid for.
pub fn Attempt.is_help_free(self) -> Bool { @is_solved or @stars() < 3 }

// Someone who has missed has seen the carton again beside their mistake, so it stays out for free.
pub fn Attempt.may_see_carton(self) -> Bool {
  // Nobody gets a second look while three stars are still to be won.
  claim if result { @is_solved or @stars() < 3 }

  @has_peeked or @is_solved or not @misses.is_empty()
}
