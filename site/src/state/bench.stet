// The cardboard of each pattern, and what a player can do with it on the bench.
import ../rules/sheet { Sheet }
import ./game

pub var sheets = List<Sheet>()

pub fn start_afresh() {
  @sheets = game.puzzle.choices.map(choice => Sheet(choice.pattern.net))
}

pub fn is_crossed_off(at: Size) -> Bool { @sheets[at].mark == :crossed_off }

pub fn open() {
  in_play = List
    .filled_by(@sheets.size, at => Size(at))
    .filter(at => not game.attempt.misses.has(at) and not is_crossed_off(at))
  show(in_play.first() else 0)
}

pub fn show(at: Size) { game.go_to_bench(at) }

pub fn close() {
  game.return_to_patterns()
  Window.focus("look-closer")
}

// Hours go counterclockwise.
pub fn turn(at: Size, hours: Int) { @sheets[at].turn_by(hours) }

pub fn lay_as_it_fell(at: Size) { @sheets[at].lay_as_it_fell() }

pub fn cross_off_or_restore(at: Size) { @sheets[at].cross_off_or_restore() }

// Returns false for a pattern that's crossed off, which is only restored.
pub fn mark_chosen(at: Size) -> Bool { @sheets[at].choose() }
