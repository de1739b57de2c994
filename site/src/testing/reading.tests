// Reads the page's drawings back. It presses nothing, and uses none of the game's own code.
import math { tau }
import test_tabs { BrowserTab, css, role }
import vectors { Vec2, vec2 }

// A printed face as it's drawn: its corners as x and y in turn, and its picture's SVG matrix.
pub data DrawnFace { picture: Text, corners: List<F64>, matrix: List<F64> }

// The printed faces inside an element, from the farthest to the nearest.
pub fn faces_in(tab: BrowserTab, selector: Str) -> List<DrawnFace> {
  List.filled_by(tab.count(css("{selector} .face use")), index => {
    face = nth_face(selector, index)
    DrawnFace {
      picture: picture_on(tab, face),
      corners: numbers(attribute_of(tab, "{face} .board", "points")),
      matrix: numbers(attribute_of(tab, "{face} use", "transform")),
    }
  })
}

pub fn pictures_in(tab: BrowserTab, selector: Str) -> List<Text> {
  List.filled_by(
    tab.count(css("{selector} .face use")),
    index => picture_on(tab, nth_face(selector, index)),
  )
}

fn nth_face(selector: Str, index: Int) -> Text {
  "{selector} .face:nth-child({index + 1} of .face:not(.bare))"
}

fn picture_on(tab: BrowserTab, face: Str) -> Text {
  name = attribute_of(tab, "{face} use", "href").replace("#art-", "").replace("_", " ")
  if name == "orange" { "orange slice" } else { name }
}

pub fn attribute_of(tab: BrowserTab, selector: Str, attribute: Str) -> Text {
  tab.attribute(css(selector), attribute) else panic("{selector} has no {attribute}")
}

pub fn numbers(text: Str) -> List<F64> {
  text
    .replace("(", " ")
    .replace(")", " ")
    .replace(",", " ")
    .words()
    .filter_map(word => word.to_float())
}

pub fn are_near(a: [F64], b: [F64]) -> Bool {
  a.size == b.size and every i in 0..a.size { a[i].is_near(b[i], 0.02) }
}

// The pictures inside one element that aren't drawn in just the same way inside another.
pub fn unmatched(tab: BrowserTab, selector: Str, other: Str) -> List<Text> {
  others = faces_in(tab, other)
  faces_in(tab, selector)
    .filter(
      face => not others.any(it => it.picture == face.picture and are_near(it.matrix, face.matrix))
    )
    .map(face => face.picture)
}

// What the page should call a wrong picture, given all of those at its corner.
pub fn name_among(picture: Str, at_corner: [DrawnFace]) -> Text {
  if at_corner.count(face => face.picture == picture) > 1 { "outlined {picture}" } else { picture }
}

pub fn corner(face: DrawnFace, number: Int) -> Vec2<F64> {
  at = 2 * number % face.corners.size
  vec2(face.corners[at], face.corners[at + 1])
}

pub table period(picture: Str) -> Int {
  "toffee"       => 6
  "blueberries"  => 4
  "waffle"       => 3
  "orange slice" => 1
  else           => 12
}

// The picture, and the hour on its own clock face toward which a side runs.
pub fn bearing(face: DrawnFace, side: Int) -> Text {
  along = corner(face, side + 1) - corner(face, side)
  (right, down) = (vec2(face.matrix[0], face.matrix[1]), vec2(face.matrix[2], face.matrix[3]))
  hour = (right.cross(along).atan2(along.cross(down)) * 12.0 / tau).round().to_int_clamped()
  "{face.picture} {hour.floor_mod(period(face.picture))}"
}

// Each edge that two faces share, described from both of them.
pub fn meetings(faces: [DrawnFace]) -> List<Text> {
  // A face that's almost edge on can't be measured.
  clear =
    faces.filter(face => face.matrix[0] * face.matrix[3] - face.matrix[1] * face.matrix[2] > 0.01)
  sides = clear.flat_map(face => List.filled_by(face.corners.size / 2, side => (copy face, side)))
  var found = List<Text>()
  for (a, i) in sides {
    for (b, j) in sides {
      gap = (corner(a, i) - corner(b, j + 1)).length() + (corner(a, i + 1) - corner(b, j)).length()
      if gap < 0.1 { found.push("{bearing(a, i)} meets {bearing(b, j)}") }
    }
  }

  found
}

// The meetings in a flat pattern, in an order that lets two drawings of it be compared.
pub fn creases(tab: BrowserTab, selector: Str) -> List<Text> {
  meetings(faces_in(tab, selector)).sorted()
}

pub const letters: List<Text> = ["A", "B", "C", "D"]

pub fn face_with(tab: BrowserTab, selector: Str, picture: Str) -> DrawnFace {
  faces_in(tab, selector).first_where(face => face.picture == picture)
    else panic("{selector} has no {picture}")
}

// How far a picture is turned clockwise from the way that it was drawn, in degrees.
pub fn angle(face: DrawnFace) -> Int {
  (face.matrix[1].atan2(face.matrix[0]) * 360.0 / tau).round().to_int_clamped().floor_mod(360)
}

pub type Way = up | down | left | right

pub fn middle_of_side(face: DrawnFace, side: Int) -> Vec2<F64> {
  (corner(face, side) + corner(face, side + 1)) / 2.0
}

pub fn sides_of(face: DrawnFace) -> List<Int> {
  List.filled_by(face.corners.size / 2, side => side)
}

// The ends of the bench's "selected" or "partner" mark.
pub fn line_of(tab: BrowserTab, mark: Str) -> List<F64> {
  numbers(attribute_of(tab, ".mark.{mark} polyline:last-child", "points"))
}

// The face and the side that a mark is drawn on.
pub fn marked(tab: BrowserTab, faces: [DrawnFace], mark: Str) -> (DrawnFace, Int) {
  line = line_of(tab, mark)
  for face in faces {
    for side in sides_of(face) {
      (from, to) = (corner(face, side), corner(face, side + 1))
      if are_near(line, [from.x, from.y, to.x, to.y]) { return (face, side) }
    }
  }

  panic("the mark is on no face's side")
}

pub fn corners_under(tab: BrowserTab, mark: Str) -> Int {
  marked(tab, faces_in(tab, ".work"), mark).0.corners.size / 2
}

// The picture with this mark, and which way the marked edge is from it.
pub fn where_marked(tab: BrowserTab, mark: Str) -> (Text, Way) {
  (face, side) = marked(tab, faces_in(tab, ".work"), mark)
  offset = middle_of_side(face, side) - vec2(face.matrix[4], face.matrix[5])
  way = if offset.x.abs() > offset.y.abs() {
    if offset.x > 0.0 { Way.right } else { :left }
  } else {
    if offset.y > 0.0 { Way.down } else { :up }
  }

  (face.picture, way)
}

pub fn is_on_bench(tab: BrowserTab, letter: Str) -> Bool {
  tab.is_visible(role(:img, "Pattern {letter} on the bench"))
}
