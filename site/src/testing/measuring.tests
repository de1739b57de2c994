// Checks where the style sheets put things on the screen. It uses none of the game's own code.
import test_tabs { BoundingBox, BrowserTab, css }
import vectors { Vec2, vec2 }
import ./reading { DrawnFace, faces_in }

pub fn is_inside(inner: BoundingBox, outer: BoundingBox) -> Bool {
  inner.x >= outer.x
    and inner.x + inner.width <= outer.x + outer.width
    and inner.y >= outer.y
    and inner.y + inner.height <= outer.y + outer.height
}

type Spot = Vec2<F64>

fn middle_of(box: BoundingBox) -> Spot { vec2(box.x + box.width / 2.0, box.y + box.height / 2.0) }

fn box_around(face: DrawnFace) -> BoundingBox {
  corners = face.corners.chunks(2).map(pair => vec2(pair[0], pair[1]))
  var low = corners[0], high = corners[0]
  for corner in corners { (low, high) = (low.min(corner), high.max(corner)) }
  BoundingBox { x: low.x, y: low.y, width: high.x - low.x, height: high.y - low.y }
}

// A slide, a turn and a zoom, but never a reflection. `across` is what becomes of a step right.
data Placement { from: Spot, to: Spot, across: Spot }

// The placement that comes nearest to taking each of the first spots to its partner.
fn Placement.new(from: [Spot], to: [Spot]) -> Placement {
  (start, end) = (mean(from), mean(to))
  var across = vec2(0.0, 0.0), spread = 0.0
  for at in 0..from.size {
    (before, after) = (from[at] - start, to[at] - end)
    across += vec2(before.dot(after), before.cross(after))
    spread += before.dot(before)
  }

  Placement { from: start, to: end, across: across / spread }
}

fn mean(spots: [Spot]) -> Spot {
  vec2(spots.sum(spot => spot.x), spots.sum(spot => spot.y)) / F64(spots.size)
}

// How far something is from where it should be on the screen, in the SVG's units.
fn Placement.error(self, spot: Spot, seen: BoundingBox) -> F64 {
  offset = spot - @from
  wanted = @to + @across * offset.x + vec2(-@across.y, @across.x) * offset.y
  (middle_of(seen) - wanted).length() / @across.length()
}

// Returns the boxes that the drawing's faces take up on the screen.
pub fn expect_shown_as_drawn(tab: BrowserTab, selector: Str) -> List<BoundingBox> {
  faces = faces_in(tab, selector)
  boards = tab.bounding_boxes(css("{selector} .board"))
  pictures = tab.bounding_boxes(css("{selector} use"))

  // It takes three faces to tell a drawing from its mirror image.
  expect faces.size >= 3 and boards.size == faces.size and pictures.size == faces.size
  middles = faces.map(face => middle_of(box_around(face)))
  placement = Placement(middles, boards.map(middle_of))
  for at, face in faces {
    expect placement.error(middles[at], boards[at]) < 3.0

    // A picture reaches 50 of its own units from its origin, and isn't quite centered on that.
    unit = max(face.matrix[0].hypot(face.matrix[1]), face.matrix[2].hypot(face.matrix[3]))
    expect placement.error(vec2(face.matrix[4], face.matrix[5]), pictures[at]) < 15.0 * unit
  }

  road = tab.bounding_box(css(".road"))
  expect boards.all(board => is_inside(board, road))
  boards
}

pub fn expect_side_by_side(tab: BrowserTab, selectors: [Str]) {
  drawings = selectors.map(selector => expect_shown_as_drawn(tab, selector))
  for at, drawing in drawings {
    expect not drawings[..at].flatten().any(a => drawing.any(b => a.overlaps(b)))
  }
}

// This goes by the box round each face, so it asks for a little more room than is needed.
pub fn expect_faces_clear(tab: BrowserTab) {
  faces = tab.bounding_boxes(css(".board"))
  for tag in tab.bounding_boxes(css(".tag")) { expect not faces.any(face => face.overlaps(tag)) }
}

fn gap(a: BoundingBox, b: BoundingBox) -> F64 {
  across = max(a.x, b.x) - min(a.x + a.width, b.x + b.width)
  down = max(a.y, b.y) - min(a.y + a.height, b.y + b.height)
  max(across, 0.0).hypot(max(down, 0.0))
}

// Each letter is on the road, clear of the others, and twice as far from any other drawing as from
// its own pattern.
pub fn expect_letters_at_home(tab: BrowserTab) {
  (tags, road) = (tab.bounding_boxes(css(".tag")), tab.bounding_box(css(".road")))
  all_faces = tab.bounding_boxes(css(".board"))
  flat_faces = tab.bounding_boxes(css(".pattern .board"))
  for at, own in flat_faces.chunks(flat_faces.size / tags.size) {
    tag = tags[at]
    reach = own.map(face => gap(tag, face)).min() else panic("a pattern has no face")
    expect all_faces.all(face => own.has(face) or gap(tag, face) > 2.0 * reach)
    expect is_inside(tag, road) and tags.count(other => other.overlaps(tag)) == 1
  }
}
