import test_tabs { BoundingBox, BrowserTab, css, role }
import ../testing/driving { cube, open_after, press_all }
import ../testing/measuring { expect_shown_as_drawn }
import ../testing/reading { angle, face_with, faces_in, is_on_bench, letters, meetings }
import ../testing/scoring { stars_shown }

with test_tabs

fn fish_angle(tab: BrowserTab, selector: Str) -> Int { angle(face_with(tab, selector, "fish")) }

test "the bench shows each pattern as it lies on the road, and a letter chooses nothing" {
  set_time_limit(120s)
  tab = open_after("lunch={each(3, 5, 11, 15)}&deal=5", "f")
  on_the_road = [0, 1, 2, 3].map(at => faces_in(tab, ".pattern-{at}"))
  tab.click("Look closer")
  expect is_on_bench(tab, "A") and tab.count(css(".pattern, .spare")) == 0
  for at in reverse 0..4 {
    tab.click("Pattern {letters[at]}")
    faces = faces_in(tab, ".work")
    expect is_on_bench(tab, letters[at])
      and meetings(faces).sorted() == meetings(on_the_road[at]).sorted()
    expect faces.map(angle).sorted() == on_the_road[at].map(angle).sorted()
  }

  tab.click("Back to the road")
  expect tab.count(css(".pattern")) == 4 and tab.count(css(".right, .wrong, .spare")) == 0
  expect tab.is_focused("Look closer")
}

test "each pattern keeps its own angle on the bench, and the bench is free" {
  tab = open_after(cube, "f l")
  expect fish_angle(tab, ".work") == 0 and tab.is_disabled("As it fell")
  for _ in 0..3 { tab.click("Turn clockwise") }
  expect fish_angle(tab, ".work") == 90
  tab.press("b")
  expect is_on_bench(tab, "B") and fish_angle(tab, ".work") == 270
  tab.click("Turn counterclockwise")
  press_all(tab, "shift+r shift+r r")
  expect fish_angle(tab, ".work") == 210
  tab.press("a")
  expect fish_angle(tab, ".work") == 90
  tab.press("escape")
  expect fish_angle(tab, ".pattern-0") == 0
  tab.press("l")
  expect fish_angle(tab, ".work") == 90
  tab.click("As it fell")
  expect fish_angle(tab, ".work") == 0
  tab.press("b")
  expect fish_angle(tab, ".work") == 210
  tab.press("d")
  tab.click("Fold this one")
  expect stars_shown(tab) == 3
}

test "the bench opens past a miss, and has the spare once that's out" {
  tab = open_after(cube, "f l f escape l")
  expect is_on_bench(tab, "B") and tab.is_visible("Pattern A, wrong")
  (spare, work) = (faces_in(tab, ".spare"), faces_in(tab, ".work"))
  tab.press("right")
  expect faces_in(tab, ".spare") != spare and faces_in(tab, ".work") == work

  // On the letters, the same key goes to the next pattern.
  turned = faces_in(tab, ".spare")
  tab.press_in("Pattern B", "right")
  expect is_on_bench(tab, "C") and faces_in(tab, ".spare") == turned
}

test "the bench only opens while the patterns lie on the road" {
  tab = open_after(cube, each("", "f a"))
  tab.press("l")
  expect not tab.is_visible("Look closer") and tab.count(css(".bench")) == 0
}

fn width_of(boxes: [BoundingBox]) -> F64 {
  left = boxes.map(box => box.x).min() else panic("there's no box")
  right = boxes.map(box => box.x + box.width).max() else panic("there's no box")
  right - left
}

test "on a phone, a pattern is half as wide again, and whole and clear at each angle" {
  set_time_limit(120s)
  tab = open_after("lunch=14&deal=5", each("f", "f p"))
  tab.resize(390, 750)
  on_the_road = width_of(tab.bounding_boxes(css(".pattern-0 .board")))
  tab.click("Look closer")
  expect width_of(tab.bounding_boxes(css(".work .board"))) >= 1.5 * on_the_road
  first = fish_angle(tab, ".work")
  for step in 1..=12 {
    tab.click("Turn clockwise")
    expect fish_angle(tab, ".work") == (first + 30 * step) % 360
    faces = expect_shown_as_drawn(tab, ".work")
    controls = tab.bounding_boxes(css("button, .spare"))
    expect faces.size == 8 and not faces.any(face => controls.any(it => it.overlaps(face)))
  }
}

test "a pattern that's crossed off is only restored on the road, and the bench opens past it" {
  tab = open_after(cube, "f l r r r b a")
  tab.click("Cross off")
  press_all(tab, "d x escape")
  expect tab.is_visible("Pattern A, crossed off") and tab.is_visible("Pattern D, crossed off")
  expect tab.count(css(".pattern.crossed-off")) == 2 and tab.count(css(".wrong, .tag svg")) == 0
  if each(true, false) { tab.press("d") } else { tab.click("Pattern D, crossed off") }
  expect tab.is_visible("Pattern D") and tab.is_visible("Which one was your lunch?")
  tab.press("l")
  expect is_on_bench(tab, "B")
  tab.press("d")
  tab.click("Fold this one")
  expect stars_shown(tab) == 3
}

test "on the bench, a pattern that's crossed off can't be folded until it's restored" {
  tab = open_after(cube, "f l d x f")
  expect tab.is_disabled("Fold this one") and tab.count(css(".work.crossed-off")) == 1
  expect tab.texts(css("h2")) == ["Pattern D, crossed off"]
  tab.click("Restore")
  tab.press("f")
  expect stars_shown(tab) == 3
}

test "the bench opens on A when every pattern is missed or crossed off" {
  tab = open_after(cube, "f a escape l")
  expect is_on_bench(tab, "B")
  press_all(tab, "x c x d x escape l")
  expect is_on_bench(tab, "A")
}

test "a pattern that's been folded can't be crossed off, even if that cost nothing" {
  tab = open_after(cube, "f a escape d escape b escape l")
  for key in ["a", "b", "d"] {
    press_all(tab, "{key} x")
    expect tab.is_disabled("Cross off")
  }

  press_all(tab, "c x escape")
  expect tab.texts(css(".pattern.crossed-off")) == ["C"]
}

test "a double click or a held key restores a pattern, and doesn't go on to fold it" {
  tab = open_after(cube, "f l x escape")
  if each(true, false) {
    tab.double_click("Pattern A, crossed off")
  } else {
    tab.key_down("a")
    tab.key_repeat("a")
  }

  expect tab.is_visible("Pattern A") and tab.is_visible("Which one was your lunch?")
}

test "a double click on another button doesn't reach Fold this one" {
  tab = open_after(cube, "f p")
  tab.double_click("Look closer")
  expect is_on_bench(tab, "A")
}

test "the bench says and offers the same for the right pattern as for the others" {
  set_time_limit(120s)
  tab = open_after(cube, "f l")
  for keys in ["", "r", "s", "e j", "x", "x", "u", "p", "i"] {
    seen = letters.map(letter => {
      press_all(tab, "{letter.lower_ascii()} {keys}")
      screen = tab.screen().replace(", on]", "]").replace(", crossed off]", "]")
      (
        screen.replace("Pattern {letter} on", "It on").replace("\nPattern {letter}", "\nIt"),
        tab.count(css(".bench *")) - tab.count(css(".bench s")),
      )
    })

    expect seen.all(it => it == seen[0])
  }
}

test "the help explains the bench, and lists its keys there" {
  tab = open_after(cube, "f l")
  tab.click("How to play")
  for words in [
    "cut edge",
    "Show pattern B",
    "Turn clockwise",
    "Scissors and tape (costs a star)",
  ] {
    expect tab.has_text(role(:dialog), words)
  }

  tab.press("escape")
  expect not tab.is_visible(role(:dialog)) and is_on_bench(tab, "A")
}
