// A pattern's letter and name, which show what the player knows of it.
import icons { Icon }
import ../../state/bench
import ../../state/game
import ../../state/words

// What a player knows of a pattern.
pub table Standing | remark: Str {
  unknown          | ""
  crossed_off      | ", crossed off"
  right            | ", right"
  wrong            | ", wrong"
}

pub fn standing(at: Size) -> Standing {
  if bench.is_crossed_off(at) { return :crossed_off }
  if game.attempt.is_solved and at == game.puzzle.answer { return :right }
  if game.attempt.misses.has(at) { :wrong } else { :unknown }
}

pub fn name_of(at: Size) -> Text { "Pattern {words.letter(at)}{standing(at).remark}" }

pub view Letter(at: Size) {
  if standing(at) == :crossed_off { <s>{words.letter(at)}</s> } else { {words.letter(at)} }
  if standing(at) == :right { <Icon name={icons.check}/> }
  if standing(at) == :wrong { <Icon name={icons.x}/> }
}
