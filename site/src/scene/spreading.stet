// Spreads a sheet out on the bench.
import math { tau }
import ../rules/pictures { full_turn }
import ../rules/sheet { Cut, Sheet }
import ./folding { fold, lay_out }
import ./model { Facet, Flat, Model, Spin, forward, spin_about }
import ./tiles { Tile }

// A sheet starts the way up that it fell on the road. Each of its cuts has the same first face, so
// this spin turns them all face up.
pub fn spin_on_bench(carton: Model, sheet: Sheet, frame: Flat) -> Spin {
  turn = spin_about(forward, tau * F64(sheet.turn) / F64(full_turn))
  turn.times(lay_out(carton, sheet.dealt, frame).spin)
}

pub fn spread(carton: Model, cut: Cut, spin: Spin) -> List<Facet> {
  leaning = spin_about(forward, cut.lean).times(spin)
  fold(carton, cut.net, 0.0).map(facet => facet.spun(leaning))
}

// A box on the screen.
pub data Extent { low: Flat, high: Flat }

pub fn Extent.around(tiles: [Tile], margin: F64) -> Extent {
  corners = tiles.flat_map(tile => tile.corners)
  var low = corners[0], high = corners[0]
  for corner in corners { (low, high) = (low.min(corner), high.max(corner)) }
  Extent { low: low.map(it => it - margin), high: high.map(it => it + margin) }
}

pub fn Extent.view_box(self) -> Text { "{@low.x} {@low.y} {@high.x - @low.x} {@high.y - @low.y}" }
