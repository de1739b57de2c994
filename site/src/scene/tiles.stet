// Projects faces in space onto the screen. There's no perspective, so each picture needs only an
// SVG matrix.
import math { tau }
import vectors { vec2, vec3 }
import ../rules/pictures { Picture, Print, full_turn }
import ./model { Facet, Flat, Vector }

// Every picture is drawn within this distance of its origin.
const art_radius = 50.0

// Without this margin, rounding would decide whether a face that's exactly edge on is drawn.
const edge_on = 1e-6

const toward_sun = vec3(-0.3, 0.5, 0.81)

// One face as it appears on the screen, where y points down.
pub data Tile {
  key face: Size,
  corners: List<Flat>,
  picture: Picture,
  picture_transform: Text,
  is_face_up: Bool,  // If not, the bare cardboard shows.
  shade: F64,
  depth: F64,
}

// Both lists go by face. The tiles are in the order in which to paint them.
pub fn project(facets: [Facet], prints: [Print], zoom: F64) -> List<Tile> {
  // A carton only ever folds away from its print, so a printed side is in front of any bare one.
  List
    .filled_by(facets.size, face => tile(face, facets[face], prints[face], zoom))
    .sorted_by(tile => (tile.is_face_up, tile.depth))
}

fn tile(face: Size, facet: Facet, print: Print, zoom: F64) -> Tile {
  normal = facet.normal()
  (middle, _) = facet.inner_circle()
  Tile {
    face,
    corners: facet.corners().map(corner => on_screen(corner, zoom)),
    picture: print.picture,
    picture_transform: picture_transform(facet, print, zoom),
    is_face_up: normal.z > edge_on,
    shade: 0.22 * (0.8 - (normal * normal.z.sign()).dot(toward_sun)).clamp(0.0, 1.0),
    depth: facet.place(middle).z,
  }
}

fn picture_transform(facet: Facet, print: Print, zoom: F64) -> Text {
  (middle, radius) = facet.inner_circle()
  angle = F64(print.turn) * tau / F64(full_turn)

  // A triangle has room to spare in its corners, so its picture needs no margin.
  size = radius * (if facet.outline.size == 3 { 1.0 } else { 0.88 }) / art_radius
  origin = on_screen(facet.place(middle), zoom)
  right = on_screen(facet.place(middle + vec2(angle.cos(), angle.sin()) * size), zoom) - origin
  down = on_screen(facet.place(middle + vec2(angle.sin(), -angle.cos()) * size), zoom) - origin
  "matrix({[right, down, origin].map(column => pair(column, 4)).join(" ")})"
}

pub fn on_screen(point: Vector, zoom: F64) -> Flat { vec2(point.x, -point.y) * zoom }

// For a polygon's `points`.
pub fn points(corners: [Flat]) -> Text { corners.map(corner => pair(corner, 2)).join(" ") }

fn pair(point: Flat, places: Int) -> Text {
  "{point.x.to_fixed(places)},{point.y.to_fixed(places)}"
}
