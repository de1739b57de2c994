// Each letter is a move: p peeks, r chooses the right pattern, and w chooses a wrong one.
fn stars_after(moves: Str) -> Int {
  var attempt = Attempt()
  for move in moves.chars {
    if move == 'p' {
      attempt.peek()
    } else {
      attempt.choose(if move == 'r' { 2 } else { 0 }, 2)
    }
  }

  if attempt.is_solved { attempt.stars() } else { 0 }
}

test stars_after {
  "r"    => 3
  "ppr"  => 2
  "wr"   => 1
  "pwwr" => 1
  "rwp"  => 3
  "pw"   => 0
}
