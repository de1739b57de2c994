// Spreads a sheet out on the bench.
import math { tau }
import extra/space
import ../rules/cutting { partner }
import ../rules/panel { ends }
import ../rules/pictures { Print, full_turn }
import ../rules/rotations { Side }
import ../rules/sheet { Cut, Sheet }
import ./folding { fold, lay_out }
import ./model { Facet, Flat, Model, Spin, forward, spin_about }
import ./tiles { Tile, project }

// A sheet starts the way up that it fell on the road. Each of its cuts has the same first face, so
// this spin turns them all face up.
pub fn spin_on_bench(carton: Model, sheet: Sheet, frame: Flat) -> Spin {
  turn = spin_about(forward, tau * F64(sheet.turn) / F64(full_turn))
  turn.times(lay_out(carton, sheet.dealt, frame).spin)
}

fn spread(carton: Model, cut: Cut, spin: Spin) -> List<Facet> {
  leaning = spin_about(forward, cut.lean).times(spin)
  fold(carton, cut.net, 0.0).map(facet => facet.spun(leaning))
}

// The faces that a join or its undoing moves, on their way from an earlier cut. Progress goes from
// 0 to 1.
pub data Flap { from: Cut, edge: Size, progress: F64 }

// A flap is lifted this far off the bench, so that it passes over the other faces.
const lift = 0.01

pub fn is_lifted(tile: Tile) -> Bool { tile.depth > lift / 2.0 }

// The flap turns about the end of the edge that has least far to go, so it swings round a corner
// that it shares with the other face.
fn swing(carton: Model, cut: Cut, flap: Flap, spin: Spin) -> List<Facet> {
  (side, still) = (carton.solid.sides[flap.edge], partner(carton.solid, flap.edge).face)
  after = spread(carton, cut, spin)
  var facets = spread(carton, flap.from, spin)
  shift = after[still].pose.at - facets[still].pose.at
  for edit facet in facets { facet.pose.at += shift }

  (was, will_be) =
    (ends(facets[side.face].corners(), side.number), ends(after[side.face].corners(), side.number))
  (pivot, goal) = if (was.0 - will_be.0).length() < (was.1 - will_be.1).length() {
    (was.0, will_be.0)
  } else {
    (was.1, will_be.1)
  }

  angle = space.signed_angle_between((was.1 - was.0).xy(), (will_be.1 - will_be.0).xy())
  turn = spin_about(forward, angle * flap.progress)
  at = pivot.mix(goal, flap.progress) - turn.rotate(pivot) + forward * lift
  for face, edit facet in facets {
    if not lies_on(facet, after[face]) { facet.pose = space.Pose { turn, at }.times(facet.pose) }
  }

  facets
}

fn lies_on(facet: Facet, other: Facet) -> Bool {
  facet.outline.all(corner => (facet.place(corner) - other.place(corner)).length() < 1e-6)
}

// The tiles to paint, and a box that holds them all.
pub data CloseUp { tiles: List<Tile>, extent: Extent }

pub fn close_up(
  carton: Model,
  cut: Cut,
  flap: Flap?,
  spin: Spin,
  prints: [Print],
  zoom: F64,
) -> CloseUp {
  at_rest = project(spread(carton, cut, spin), prints, zoom)
  moving = flap else return CloseUp { extent: Extent.around(at_rest), tiles: at_rest }

  // The box glides from the old cut's to the new one's, and only grows for a flap that swings out.
  tiles = project(swing(carton, cut, moving, spin), prints, zoom)
  at_start = project(swing(carton, cut, Flap { ..moving, progress: 0.0 }, spin), prints, zoom)
  (first, now, last) = (Extent.around(at_start), Extent.around(tiles), Extent.around(at_rest))
  low = first.low.mix(last.low, moving.progress).min(now.low)
  high = first.high.mix(last.high, moving.progress).max(now.high)
  CloseUp { tiles, extent: Extent { low, high } }
}

// This leaves room for the marks on an edge.
const margin = 8.0

// A box on the screen.
pub data Extent { low: Flat, high: Flat }

fn Extent.around(tiles: [Tile]) -> Extent {
  corners = tiles.flat_map(tile => tile.corners)
  var low = corners[0], high = corners[0]
  for corner in corners { (low, high) = (low.min(corner), high.max(corner)) }
  Extent { low: low.map(it => it - margin), high: high.map(it => it + margin) }
}

pub fn Extent.view_box(self) -> Text { "{@low.x} {@low.y} {@high.x - @low.x} {@high.y - @low.y}" }

// An extent is drawn as large as it will go in the middle of its element, whose size is in pixels.
pub fn Extent.pixels_per_unit(self, element: Flat) -> F64 {
  min(element.x / (@high.x - @low.x), element.y / (@high.y - @low.y))
}

pub fn Extent.spot_under(self, pixel: Flat, element: Flat) -> Flat {
  (@low + @high) / 2.0 + (pixel - element / 2.0) / @pixels_per_unit(element)
}

// Where a side is drawn.
pub fn line_of(side: Side, tiles: [Tile]) -> (Flat, Flat) {
  tile = tiles.first_where(tile => tile.face == side.face) else panic("a face isn't drawn")
  ends(tile.corners, side.number)
}

// This measures to a line just inside the face, so that of two cut edges that lie together, the
// nearer is the one on the spot's side.
pub fn distance_to(side: Side, tiles: [Tile], spot: Flat) -> F64 {
  (from, to) = line_of(side, tiles)
  along = to - from
  offset = spot - from + along.perpendicular() * 0.01
  (offset - along * (offset.dot(along) / along.length_squared()).clamp(0.01, 0.99)).length()
}
