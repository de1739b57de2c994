import test_tabs { BrowserTab, css, open_blank_tab, open_tab }
import vectors { Vec2, vec2 }
import ../reading {
  DrawnFace, are_near, attribute_of, bearing, corner, face_with, faces_in, numbers, open_after,
  press_all,
}
import ./bench { cube, has_stars }
import ./road { study }

with test_tabs

const drawing = css(".work svg")

pub type Way = up | down | left | right

fn middle_of(face: DrawnFace, side: Int) -> Vec2<F64> {
  (corner(face, side) + corner(face, side + 1)) / 2.0
}

fn sides_of(face: DrawnFace) -> List<Int> { List.filled_by(face.corners.size / 2, side => side) }

// Clicks the edge of a face that's farthest one way.
pub fn click_edge(tab: BrowserTab, picture: Str, way: Way) {
  face = face_with(tab, ".work", picture)
  spot = sides_of(face).map(side => middle_of(face, side)).max_by(it => match way {
    :up => -it.y
    :down => it.y
    :left => -it.x
    :right => it.x
  }) else panic("the face has no side")

  click_at(tab, spot.x, spot.y)
}

fn click_at(tab: BrowserTab, x: F64, y: F64) {
  tab.point_at(drawing, x, y)
  tab.pointer_down()
  tab.pointer_up()
}

fn line_of(tab: BrowserTab, mark: Str) -> List<F64> {
  numbers(attribute_of(tab, ".mark.{mark} polyline:last-child", "points"))
}

// The face and the side that a mark is drawn on.
fn marked(tab: BrowserTab, faces: [DrawnFace], mark: Str) -> (DrawnFace, Int) {
  line = line_of(tab, mark)
  for face in faces {
    for side in sides_of(face) {
      (from, to) = (corner(face, side), corner(face, side + 1))
      if are_near(line, [from.x, from.y, to.x, to.y]) { return (face, side) }
    }
  }

  panic("the mark is on no face's side")
}

pub fn corners_under(tab: BrowserTab, mark: Str) -> Int {
  marked(tab, faces_in(tab, ".work"), mark).0.corners.size / 2
}

// The picture with this mark, and which way the marked edge is from it.
pub fn where_marked(tab: BrowserTab, mark: Str) -> (Text, Way) {
  (face, side) = marked(tab, faces_in(tab, ".work"), mark)
  offset = middle_of(face, side) - vec2(face.matrix[4], face.matrix[5])
  way = if offset.x.abs() > offset.y.abs() {
    if offset.x > 0.0 { Way.right } else { :left }
  } else {
    if offset.y > 0.0 { Way.down } else { :up }
  }

  (face.picture, way)
}

test "without the scissors, nothing shows which edges meet" {
  tab = open_after(cube, "f l d e shift+e")
  click_edge(tab, "fish", :up)
  expect tab.count(css(".mark, .cut")) == 0 and not tab.has_text(css("footer"), "meet")
  expect not tab.is_visible("Next edge")
}

test "the scissors bring no spare, and mark the fish's nose with the pear's stalk" {
  tab = open_after(cube, "f l d")
  tab.click("Scissors and tape (costs a star)")
  expect tab.count(css(".spare, .mark")) == 0 and tab.count(css(".cut")) == 14
  expect tab.is_focused("Next edge")
  click_edge(tab, "fish", :up)
  expect where_marked(tab, "selected") == ("fish", :up)
  expect where_marked(tab, "partner") == ("pear", :down)
  expect tab.texts(css("footer p")) == ["The fish and the pear meet at the marked edges."]

  // The marks turn with the pattern, and don't follow to another.
  press_all(tab, "r r r d")
  expect where_marked(tab, "selected") == ("fish", :right)
  press_all(tab, each("a", "a d", "i", "escape l d"))
  expect tab.count(css(".mark")) == 0 and tab.is_visible("Next edge")
}

test "a press far from any edge selects none" {
  tab = open_after(cube, "f l s e")
  face = face_with(tab, ".work", "cherries")
  expect tab.count(css(".mark")) == 2
  click_at(tab, face.matrix[4] - 150.0, face.matrix[5])
  expect tab.count(css(".mark")) == 0
}

test "the scissors and a peek cost one star between them, and each button says what it costs" {
  set_time_limit(120s)
  (keys, price, stars) = each(
    ("l", "costs a star", 3),
    ("l s", "free", 2),
    ("l p", "free", 2),
    ("l s p", "free", 2),
    ("p l s", "free", 2),
    ("l s i escape l", "free", 2),
    ("a escape l", "free", 1),
    ("a escape l s", "free", 1),
    ("l s f escape l", "free", 1),
    ("d escape l", "free", 3),
    ("d escape l s", "free", 3),
  )
  tab = open_after(cube, "f {keys}")
  has_spare = keys.words().any(key => key is "p" | "a" | "d" | "f")
  expect tab.count(css(".spare")) == if has_spare { 1 } else { 0 }
  expect tab.is_visible("Peek ({price})") == not has_spare
  expect tab.is_visible("Scissors and tape ({price})") == not keys.words().any(key => key == "s")
  press_all(tab, "d f")
  expect has_stars(tab, stars)
}

test "the scissors can't be taken up on the road" { expect has_stars(open_after(cube, "f s d"), 3) }

test "each pair of marked edges was seen to meet on the carton, and the words name them" {
  set_time_limit(5m)
  (lunch, edge_count, cut_count) =
    each((3, 12, 14), (6, 9, 10), (9, 12, 14), (11, 12, 10), (14, 18, 22))
  tab = open_tab("/?lunch={lunch}&deal=5")
  seen = study(tab, edge_count)
  tab.set_reduced_motion(true)

  // Trying each pattern finds the right one.
  press_all(tab, "f a escape b escape c escape d escape")
  press_all(tab, "l s {tab.texts(css(".pattern.right"))[0].lower_ascii()}")
  faces = faces_in(tab, ".work")
  found = List.filled_by(cut_count, _ => {
    tab.press("e")
    (here, there) = (marked(tab, faces, "selected"), marked(tab, faces, "partner"))
    expect tab.has_text(css("footer p"), "The {here.0.picture} and the {there.0.picture} meet")
    "{bearing(here.0, here.1)} meets {bearing(there.0, there.1)}"
  })

  expect Set.of(found).size == cut_count and found.all(meeting => seen.has(meeting))
}

test "each of a tube's 22 cut edges can be selected by keys alone, and by a tap on a phone" {
  set_time_limit(120s)
  tab = open_blank_tab()
  tab.add_touch_screen()
  tab.set_reduced_motion(true)
  (width, height) = each((390, 750), (320, 260))
  tab.resize(width, height)
  tab.visit("/?lunch=14&deal=5")
  press_all(tab, "f l s")
  lines = List.filled_by(22, _ => {
    tab.press("e")
    line_of(tab, "selected")
  })

  expect Set.of(lines.map(line => "{line[0]} {line[1]}")).size == 22
  press_all(tab, "e shift+e shift+e")
  expect line_of(tab, "selected") == lines[20]
  for line in lines {
    tab.finger_down(drawing, (line[0] + line[2]) / 2.0, (line[1] + line[3]) / 2.0)
    tab.finger_up()
    expect line_of(tab, "selected") == line
  }
}
