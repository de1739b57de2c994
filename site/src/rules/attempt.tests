// Each letter is a move: p peeks, s takes the scissors, r chooses the right pattern, and w chooses
// a wrong one.
fn stars_after(moves: Str) -> Int {
  var attempt = Attempt()
  for move in moves.chars {
    match move {
      'p' => attempt.peek()
      's' => attempt.take_scissors()
      else => attempt.choose(if move == 'r' { 2 } else { 0 }, 2)
    }
  }

  if attempt.is_solved { attempt.stars() } else { 0 }
}

test stars_after {
  "r"    => 3
  "ppr"  => 2
  "wr"   => 1
  "pwwr" => 1
  "rwp"  => 3
  "pw"   => 0
  "sr"   => 2
  "spr"  => 2
  "psr"  => 2
  "wsr"  => 1
  "swr"  => 1
  "rs"   => 3
}
