import random
import ./cutting { cut_edges }
import ./dealer { Edition, deal }
import ./levels { level }
import ./samples { cross, lunch }

// Each letter is a move: x crosses off or restores, and c chooses.
fn mark_after(moves: Str) -> Mark {
  var sheet = Sheet(cross(lunch).net)
  for move in moves.chars {
    if move == 'x' { sheet.cross_off_or_restore() } else { _ = sheet.choose() }
  }

  sheet.mark
}

test mark_after {
  "x"   => :crossed_off
  "xx"  => :blank
  "xc"  => :blank
  "xcc" => :folded
  "cx"  => :folded
}

pub fn join_at_random(edit sheet: Sheet, edit rng: random.Rng) {
  edges = cut_edges(sheet.cut().net)
  sheet.join(edges[rng.below(edges.size)])
}

test "after fifty joins, Undo goes back through each, and As it fell to the deal" (seed: Int) {
  var rng = random.new(seed)
  for choice in deal(each(Edition.all), level(each(1..=15)), seed).choices {
    var sheet = Sheet(choice.pattern.net), cuts = List<Cut>()
    for _ in 0..50 {
      cuts.push(sheet.cut())
      join_at_random(edit sheet, edit rng)
      sheet.turn_by(-1)
    }

    var fallen = copy sheet
    fallen.lay_as_it_fell()
    expect fallen == Sheet(choice.pattern.net) and fallen.undo() is none
    for cut in reverse cuts { expect sheet.undo() is not none and sheet.cut() == cut }
    expect sheet.undo() is none and sheet.cut().net == choice.pattern.net and sheet.turn == 10
  }
}
