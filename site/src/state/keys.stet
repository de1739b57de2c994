// Playing by keyboard. Only the keys that make sense at the present stage are listed.
import math { pi }
import widgets/shortcuts { Command }
import ../scene/tumble { push }
import ./bench
import ./game
import ./refolding
import ./tumbling
import ./words

pub type Move =
  | turn(across: F64, down: F64)
  | tumble
  | flatten
  | peek
  | choose(Size)
  | open_bench
  | show(Size)
  | turn_sheet(at: Size, hours: Int)
  | take_scissors
  | select_next(at: Size, steps: Int)
  | join(Size)
  | undo(Size)
  | lay_as_it_fell(Size)
  | cross_off_or_restore(Size)
  | close_bench
  | go_back
  | go_on

const nudge = pi / 8.0

const turns: List<Command<Move>> = [
  Command { id: :turn(-nudge, 0.0), label: "Turn left", keys: "left" },
  Command { id: :turn(nudge, 0.0), label: "Turn right", keys: "right" },
  Command { id: :turn(0.0, -nudge), label: "Turn up", keys: "up" },
  Command { id: :turn(0.0, nudge), label: "Turn down", keys: "down" },
]

const looking: List<Command<Move>> = [
  Command { id: :tumble, label: "Tumble again", keys: "t" },
  Command { id: :flatten, label: "Flatten it", keys: "f" },
]

const open_bench = Command { id: Move.open_bench, label: "Look closer", keys: "l" }
const go_back = Command { id: Move.go_back, label: "Back to the patterns", keys: "escape" }
const go_on = Command { id: Move.go_on, label: "Next carton", keys: "n" }

var listener = shortcuts.Listener()

pub live commands = {
  var found: List<Command<Move>> = match game.stage {
    :looking => looking + turns
    :rolling => []
    :choosing => choices() + [open_bench] + for_spare()
    :at_bench(at) => on_bench(at) + for_spare()
    :comparing(_) => turns + [go_back]
  }

  if game.attempt.is_solved { found.push(go_on) }
  found
}

fn choices() -> List<Command<Move>> {
  List.filled_by(game.puzzle.choices.size, at => Command {
    id: Move.choose(at),
    label: "{if bench.is_crossed_off(at) { "Restore" } else { "Fold" }} pattern {words.letter(at)}",
    keys: words.letter(at).lower_ascii(),
  })
}

fn for_spare() -> List<Command<Move>> {
  peek = Command { id: Move.peek, label: "Peek ({words.price_of_help})", keys: "p" }
  if game.attempt.may_see_carton() { turns } else { [peek] }
}

fn on_bench(at: Size) -> List<Command<Move>> {
  var found = List.filled_by(bench.sheets.size, other => Command {
    id: Move.show(other),
    label: "Show pattern {words.letter(other)}",
    keys: words.letter(other).lower_ascii(),
  })

  found.extend([
    Command { id: :turn_sheet(at, -1), label: "Turn clockwise", keys: "r" },
    Command { id: :turn_sheet(at, 1), label: "Turn counterclockwise", keys: "shift+r" },
    Command { id: :lay_as_it_fell(at), label: "As it fell", keys: "i" },
  ])

  found.append(for_scissors(at))
  match bench.sheets[at].mark {
    :blank => found.push(Command { id: :cross_off_or_restore(at), label: "Cross off", keys: "x" })
    :crossed_off =>
      found.push(Command { id: :cross_off_or_restore(at), label: "Restore", keys: "x" })
    :folded => {}
  }

  if not bench.is_crossed_off(at) {
    found.push(Command { id: :choose(at), label: "Fold this one", keys: "f" })
  }

  found.push(Command { id: :close_bench, label: "Back to the road", keys: "escape" })
  found
}

fn for_scissors(at: Size) -> List<Command<Move>> {
  if not game.has_scissors {
    label = "Scissors and tape ({words.price_of_help})"
    return [Command { id: :take_scissors, label, keys: "s" }]
  }

  var found: List<Command<Move>> = [
    Command { id: :select_next(at, 1), label: "Next edge", keys: "e" },
    Command { id: :select_next(at, -1), label: "Previous edge", keys: "shift+e" },
  ]

  if bench.selected is not none {
    found.push(Command { id: :join(at), label: "Join", keys: "j" })
  }

  if not bench.sheets[at].joins.is_empty() {
    found.push(Command { id: :undo(at), label: "Undo", keys: "u" })
  }

  found
}

pub fn press(key: KeyEvent) {
  move = @listener.press(key, @commands) else return
  match move {
    // A key that's held a little too long mustn't fold the pattern that it has just restored.
    :choose(_) | :cross_off_or_restore(_) if key.repeat => {}
    :turn(across, down) if game.stage is :comparing(_) => refolding.turn(push(across, down))
    :turn(across, down) => tumbling.turn(push(across, down))
    :tumble => tumbling.tumble(game.carton)
    :flatten => game.flatten()
    :peek => game.peek()
    :choose(at) => game.choose(at)
    :open_bench => bench.open()
    :show(at) => bench.show(at)
    :turn_sheet(at, hours) => bench.turn(at, hours)
    :take_scissors => game.take_scissors()
    :select_next(at, steps) => bench.select_next(at, steps)
    :join(at) => bench.join(at)
    :undo(at) => bench.undo(at)
    :lay_as_it_fell(at) => bench.lay_as_it_fell(at)
    :cross_off_or_restore(at) => bench.cross_off_or_restore(at)
    :close_bench => bench.close()
    :go_back => game.return_to_patterns()
    :go_on => game.go_on()
  }
}
