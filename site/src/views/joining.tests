import test_tabs { BrowserTab, css, wait }
import vectors { Vec2, vec2 }
import ../testing/driving { click_edge, cube, menu_has, open_after, pick_lunch, press_all }
import ../testing/measuring { expect_faces_clear, expect_letters_at_home, expect_side_by_side }
import ../testing/reading {
  Way, angle, corners_under, creases, face_with, faces_in, is_on_bench, where_marked,
}
import ../testing/scoring { stars_shown }

with test_tabs

fn are_creased(tab: BrowserTab, selector: Str, a: Str, b: Str) -> Bool {
  creases(tab, selector).any(it => it.starts_with(a) and it.contains("meets {b}"))
}

// Where each picture is on the bench, measured from one of them, and its angle.
data Place { picture: Text, at: Vec2<F64>, angle: Int }

fn places(tab: BrowserTab, from: Str) -> List<Place> {
  origin = face_with(tab, ".work", from).matrix
  faces_in(tab, ".work").map(face => Place {
    picture: face.picture,
    at: vec2(face.matrix[4] - origin[4], face.matrix[5] - origin[5]),
    angle: angle(face),
  })
}

fn moved(before: [Place], after: [Place]) -> List<Text> {
  after
    .filter(place => not before.any(it => {
      it.picture == place.picture and it.angle == place.angle and (it.at - place.at).length() < 0.1
    }))
    .map(place => place.picture)
    .sorted()
}

// These pictures come one after another, at even steps along a straight line.
fn is_line(found: [Place], pictures: [Str]) -> Bool {
  found.any(
    first => found.any(
      second => first != second and every step, picture in pictures {
        wanted = first.at + (second.at - first.at) * F64(step)
        found.any(it => it.picture == picture and (it.at - wanted).length() < 0.1)
      }
    )
  )
}

fn join_edge(tab: BrowserTab, picture: Str, way: Way) {
  click_edge(tab, picture, way)
  tab.click("Join")
}

test "the fish's nose is joined to the pear, and D lies and folds with that cut for two stars" {
  tab = open_after(cube, "f l s d")
  before = places(tab, "pear")
  expect tab.is_disabled("Join") and tab.is_disabled("Undo")
  expect are_creased(tab, ".work", "fish", "watermelon")
  join_edge(tab, "fish", :up)
  after = places(tab, "pear")
  expect moved(before, after) == ["fish"] and tab.count(css(".mark")) == 0
  expect is_line(after, ["watermelon", "ice cream", "pear", "fish"])
  expect not are_creased(tab, ".work", "fish", "watermelon")
  cut = creases(tab, ".work")
  tab.press("escape")
  expect creases(tab, ".pattern-3") == cut
  tab.click("Peek (free)")
  tab.click("Pattern D")
  expect stars_shown(tab) == 2
}

test "which end is selected decides what moves, and the verdict is the untouched pattern's" {
  set_time_limit(120s)
  tab = open_after(cube, "f")
  dealt = creases(tab, ".pattern-0")
  press_all(tab, "l s")
  before = places(tab, "ice cream")
  click_edge(tab, "cupcake", :left)
  expect where_marked(tab, "partner") == ("watermelon", :up)
  tab.click("Join")
  expect moved(before, places(tab, "ice cream")) == ["cupcake", "pear"]
  expect is_line(places(tab, "ice cream"), ["pear", "cupcake", "watermelon"])
  expect not are_creased(tab, ".work", "cupcake", "ice cream")
  tab.click("Undo")
  expect moved(before, places(tab, "ice cream")).is_empty() and tab.is_disabled("Undo")
  join_edge(tab, "watermelon", :up)
  expect moved(before, places(tab, "ice cream")) == ["watermelon"]
  expect not are_creased(tab, ".work", "watermelon", "ice cream")

  cut = creases(tab, ".work")
  tab.click("Fold this one")
  expect tab.texts(css("footer p")) == [
    "Look at the ringed corner, next to the fish and the watermelon. "
      + "The cupcake should be where you see the ice cream.",
  ]
  tab.type("Fold", "0")
  expect creases(tab, ".refolded") == cut and cut != dealt
  press_all(tab, "escape d")
  expect stars_shown(tab) == 1

  tab.click("Next carton")
  press_all(tab, "f l")
  expect is_on_bench(tab, "A") and tab.is_disabled("Undo") and tab.is_disabled("As it fell")
  expect tab.is_visible("Scissors and tape (costs a star)")
    and tab.is_visible("Peek (costs a star)")
}

test "cuts, angles and crossings last through a peek and a miss, but not a new carton" {
  set_time_limit(120s)
  tab = open_after(cube, "f l s d e j r x")
  worked = faces_in(tab, ".work")
  press_all(tab, "p b f escape l d")
  expect faces_in(tab, ".work") == worked and tab.is_visible("Restore")
  tab.press("e")
  pick_lunch(tab, "Monday 3")
  press_all(tab, "f l d")
  expect tab.is_disabled("As it fell") and tab.is_visible("Cross off")
  expect tab.is_visible("Scissors and tape (costs a star)") and tab.count(css(".mark, .spare")) == 0
}

test "Undo takes back only this pattern's joins, and As it fell all of them and its angle" {
  set_time_limit(120s)
  tab = open_after("lunch={each(3, 6, 14)}&deal=5", "f l s")
  dealt = faces_in(tab, ".work")
  press_all(tab, "r e e j")
  once = faces_in(tab, ".work")
  press_all(tab, "shift+e j b e j")
  other = faces_in(tab, ".work")
  press_all(tab, "a e u")
  expect faces_in(tab, ".work") == once and tab.count(css(".mark")) == 0
  press_all(tab, "e j i u")
  expect faces_in(tab, ".work") == dealt and tab.is_disabled("Undo")
  tab.press("b")
  expect faces_in(tab, ".work") == other
}

// Goes round the edges until one on this picture meets a wall with the other.
fn join_pictures(tab: BrowserTab, picture: Str, other: Str) {
  for _ in 0..22 {
    tab.press("e")
    if tab.has_text(css("footer p"), "The {picture} and the {other} meet")
        and corners_under(tab, "partner") == 4 {
      return tab.press("j")
    }
  }

  panic("they don't meet at a cut edge")
}

test "two joins lay a tube's six walls in a line, which fits the road and leaves the link alone" {
  set_time_limit(120s)
  tab = open_after("lunch=15&deal=5", "f l s d")
  join_pictures(tab, "pear", "pizza")
  join_pictures(tab, "ice cream", "pear")
  expect is_line(places(tab, "fish"), [
    "mushroom", "cherries", "toffee", "pizza", "pear", "ice cream",
  ])
  expect are_creased(tab, ".work", "pizza", "cherries")
    and are_creased(tab, ".work", "fish", "toffee")
  cut = creases(tab, ".work")
  tab.press("escape")
  expect creases(tab, ".pattern-3") == cut
  for (width, height) in [(390, 750), (568, 320)] {
    tab.resize(width, height)
    expect_side_by_side(tab, [".pattern-0", ".pattern-1", ".pattern-2", ".pattern-3"])
    expect_faces_clear(tab)
    expect_letters_at_home(tab)
  }

  tab.click("Copy a link to this carton")
  expect (tab.copied() else "").ends_with("/?lunch=15&deal=5")
}

test "a join after the puzzle is solved leaves its three stars" {
  tab = open_after(cube, "f d")
  tab.click("Fold another")
  tab.click("Look closer")
  tab.click("Scissors and tape (free)")
  join_edge(tab, "cupcake", :left)
  expect tab.is_enabled("Undo")
  press_all(tab, "d f")
  expect stars_shown(tab) == 3
  expect menu_has(tab, "Monday 3, 3 stars")
}

// On D, the fish slides down over the other faces.
test "a flap is seen to move, there and back" {
  tab = open_after(cube, "f l s d")
  tab.set_reduced_motion(false)
  click_edge(tab, "fish", :up)
  for key in ["j", "u"] {
    start = places(tab, "pear")
    tab.press(key)
    wait(350ms)
    midway = places(tab, "pear")
    expect midway.last()?.picture == "fish" and moved(start, midway) == ["fish"]
    wait(500ms)
    expect moved(midway, places(tab, "pear")) == ["fish"]
    expect moved(start, places(tab, "pear")) == ["fish"]
  }
}

test "whatever interrupts a flap, the page ends as if it had waited" {
  set_time_limit(120s)
  keys = each("u", "i", "r", "e j", "b", "b d", "escape l d", "f escape l d", "p")
  hasty = open_after(cube, "f l s d")
  hasty.set_reduced_motion(false)
  press_all(hasty, "e j")
  wait(200ms)
  press_all(hasty, keys)
  wait(1s)
  patient = open_after(cube, "f l s d e j {keys}")
  expect faces_in(hasty, ".work") == faces_in(patient, ".work")
}
