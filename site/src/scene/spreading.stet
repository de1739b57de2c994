// Spreads a sheet out on the bench.
import math { tau }
import ../rules/panel { ends }
import ../rules/pictures { full_turn }
import ../rules/rotations { Side }
import ../rules/sheet { Cut, Sheet }
import ./folding { fold, lay_out }
import ./model { Facet, Flat, Model, Spin, forward, spin_about }
import ./tiles { Tile }

// A sheet starts the way up that it fell on the road. Each of its cuts has the same first face, so
// this spin turns them all face up.
pub fn spin_on_bench(carton: Model, sheet: Sheet, frame: Flat) -> Spin {
  turn = spin_about(forward, tau * F64(sheet.turn) / F64(full_turn))
  turn.times(lay_out(carton, sheet.dealt, frame).spin)
}

pub fn spread(carton: Model, cut: Cut, spin: Spin) -> List<Facet> {
  leaning = spin_about(forward, cut.lean).times(spin)
  fold(carton, cut.net, 0.0).map(facet => facet.spun(leaning))
}

// A box on the screen.
pub data Extent { low: Flat, high: Flat }

pub fn Extent.around(tiles: [Tile], margin: F64) -> Extent {
  corners = tiles.flat_map(tile => tile.corners)
  var low = corners[0], high = corners[0]
  for corner in corners { (low, high) = (low.min(corner), high.max(corner)) }
  Extent { low: low.map(it => it - margin), high: high.map(it => it + margin) }
}

pub fn Extent.view_box(self) -> Text { "{@low.x} {@low.y} {@high.x - @low.x} {@high.y - @low.y}" }

// An extent is drawn as large as it will go in the middle of its element, whose size is in pixels.
pub fn Extent.pixels_per_unit(self, element: Flat) -> F64 {
  min(element.x / (@high.x - @low.x), element.y / (@high.y - @low.y))
}

pub fn Extent.spot_under(self, pixel: Flat, element: Flat) -> Flat {
  (@low + @high) / 2.0 + (pixel - element / 2.0) / @pixels_per_unit(element)
}

// Where a side is drawn.
pub fn line_of(side: Side, tiles: [Tile]) -> (Flat, Flat) {
  tile = tiles.first_where(tile => tile.face == side.face) else panic("a face isn't drawn")
  ends(tile.corners, side.number)
}

// This measures to a line just inside the face, so that of two cut edges that lie together, the
// nearer is the one on the spot's side.
pub fn distance_to(side: Side, tiles: [Tile], spot: Flat) -> F64 {
  (from, to) = line_of(side, tiles)
  along = to - from
  offset = spot - from + along.perpendicular() * 0.01
  (offset - along * (offset.dot(along) / along.length_squared()).clamp(0.01, 0.99)).length()
}
