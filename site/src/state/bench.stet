// The cardboard of each pattern, and what a player can do with it on the bench.
import ../rules/cutting { cut_edges }
import ../rules/net { Net }
import ../rules/sheet { Cut, Sheet }
import ../scene/spreading { Flap }
import ./game
import ./motion { animate, ease }

pub var sheets = List<Sheet>()

// The cut edge that's selected, on the pattern that's on the bench.
pub var selected: Size? = none

// This is only for show. The sheet has its new cut from the moment that the flap sets off.
pub var flap: Flap? = none

pub fn start_afresh() {
  put_down()
  @sheets = game.puzzle.choices.map(choice => Sheet(choice.pattern.net))
  mark_folded()
}

// A pattern that was folded before a reload, or in another tab, can't be crossed off either.
pub fn mark_folded() {
  for at in 0..@sheets.size {
    if game.attempt.misses.has(at) { @sheets[at].mark_folded() }
  }

  if game.attempt.is_solved { @sheets[game.puzzle.answer].mark_folded() }
}

// A pattern's net, as it's cut now.
pub fn net(at: Size) -> Net { @sheets[at].cut().net }

pub fn is_crossed_off(at: Size) -> Bool { @sheets[at].mark == :crossed_off }

pub fn open() {
  in_play = List
    .filled_by(@sheets.size, at => Size(at))
    .filter(at => not game.attempt.misses.has(at) and not is_crossed_off(at))
  show(in_play.first() else 0)
}

pub fn show(at: Size) {
  if game.stage != :at_bench(at) { put_down() }
  game.go_to_bench(at)
}

// No edge is marked or joined unless the scissors have been taken up.
tested claim game.has_scissors
  or (@selected is none and @sheets.all(sheet => sheet.joins.is_empty()))

fn put_down() {
  move_flap.stop()
  (@selected, @flap) = (none, none)
}

action move_flap(from: Cut, edge: Size) {
  restart if running

  await animate(700ms, progress => @flap = Flap { from, edge, progress: ease(progress) })
  @flap = none
}

pub fn close() {
  game.return_to_patterns()
  Window.focus("look-closer")
}

// Hours go counterclockwise.
pub fn turn(at: Size, hours: Int) { @sheets[at].turn_by(hours) }

pub fn select(edge: Size?) {
  if game.has_scissors { @selected = edge }
}

// Steps go clockwise round the pattern.
pub fn select_next(at: Size, steps: Int) {
  edges = cut_edges(net(at))
  place = edges.find_where(edge => edge == @selected).map(it => it + steps) else 0
  select(edges[place.floor_mod(edges.size)])
}

pub fn join(at: Size) {
  edge = @selected else return
  put_down()
  before = @sheets[at].cut()
  @sheets[at].join(edge)
  move_flap(before, edge)
}

pub fn undo(at: Size) {
  put_down()
  before = @sheets[at].cut()
  if @sheets[at].undo() is some(edge) { move_flap(before, edge) }
}

pub fn lay_as_it_fell(at: Size) {
  put_down()
  @sheets[at].lay_as_it_fell()
}

pub fn cross_off_or_restore(at: Size) { @sheets[at].cross_off_or_restore() }

// Returns false for a pattern that's crossed off, which is only restored.
pub fn mark_chosen(at: Size) -> Bool { @sheets[at].choose() }
