// How a player has got on with one puzzle.
import json { Json }

pub type Stars = Int where 0 <= it <= 3

// No field has a default, so a saved attempt that has lost one can't pass for a clean one.
pub type Attempt {
  pub readonly misses: List<Size>,
  pub readonly has_peeked: Bool,
  // The scissors were taken up before the puzzle was solved, so they count against its stars.
  pub readonly was_helped_by_scissors: Bool,
  pub readonly is_solved: Bool,
}
  // Once a puzzle is solved, folding, cutting or looking at the carton costs nothing.
  claim every method {
    if old @is_solved { identical(self, old self) }
  }

// Players' saved cartons have this field under its old name.
pub Attempt is Json { was_helped_by_scissors as "has_used_scissors" }

pub fn Attempt.new() -> Attempt {
  Attempt { misses: [], has_peeked: false, was_helped_by_scissors: false, is_solved: false }
}

pub fn Attempt.choose(edit self, choice: Size, answer: Size) {
  claim @is_solved == (old @is_solved or choice == answer)
  claim if not @is_solved { @misses.has(choice) }
  claim if choice == answer { @misses == old @misses }
  claim @has_peeked == old @has_peeked and @was_helped_by_scissors == old @was_helped_by_scissors

  if @is_solved { return }
  if choice == answer { @is_solved = true } else { @misses.push_unique(choice) }
}

pub fn Attempt.peek(edit self) {
  claim @is_solved or @has_peeked
  claim @misses == old @misses and @is_solved == old @is_solved
  claim @was_helped_by_scissors == old @was_helped_by_scissors

  if not @is_solved { @has_peeked = true }
}

pub fn Attempt.take_scissors(edit self) {
  claim @is_solved or @was_helped_by_scissors
  claim @misses == old @misses and @is_solved == old @is_solved and @has_peeked == old @has_peeked

  if not @is_solved { @was_helped_by_scissors = true }
}

// Takes on the misses, the help and the answer that the same puzzle has had elsewhere.
pub fn Attempt.catch_up(edit self, other: Attempt) {
  claim @is_solved == (old @is_solved or other.is_solved)
  claim if not old @is_solved { @stars() == min(old @stars(), other.stars()) }

  if @is_solved { return }
  @misses.append(other.misses.filter(miss => not @misses.has(miss)))
  @has_peeked = @has_peeked or other.has_peeked
  @was_helped_by_scissors = @was_helped_by_scissors or other.was_helped_by_scissors
  @is_solved = other.is_solved
}

// The stars that solving the puzzle earns, or has earned.
pub fn Attempt.stars(self) -> Stars {
  claim result >= 1
  claim (result == 3) == (@misses.is_empty() and not @has_peeked and not @was_helped_by_scissors)
  claim (result == 1) == not @misses.is_empty()

  if not @misses.is_empty() { 1 } else if @has_peeked or @was_helped_by_scissors { 2 } else { 3 }
}

// The price of help: a peek or the scissors leave two stars at most, unless the puzzle is solved.
pub spec fn Attempt.stars_after_help(self) -> Int {
  if @is_solved { @stars() } else { min(@stars(), 2) }
}

// A peek and the scissors cost the same star, so only the first of them is paid for.
pub fn Attempt.is_help_free(self) -> Bool {
  // Their buttons say "free" or "costs a star" by this, and that's just what they cost.
  claim @stars_after_help() == @stars() - if result { 0 } else { 1 }

  @is_solved or @stars() < 3
}

// Someone who has missed has seen the carton again beside their mistake, so it stays out for free.
pub fn Attempt.may_see_carton(self) -> Bool {
  // Nobody gets a second look while three stars are still to be won.
  claim if result { @is_solved or @stars() < 3 }

  @has_peeked or @is_solved or not @misses.is_empty()
}
