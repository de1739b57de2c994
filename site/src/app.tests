import test_tabs { BrowserTab, css, open_blank_tab, open_tab, role, wait }
import ./testing/driving { choose_pattern, flatten }
import ./testing/reading { are_near, attribute_of, faces_in, numbers, pictures_in }
import ./testing/scoring { stars_shown }
import ./testing/watching { pictures_seen_in, watch_and_flatten }

with test_tabs

test "the round in README.md plays as it's shown there" {
  set_time_limit(120s)
  tab = open_tab("/?lunch=3&deal=5")
  tab.set_frame_rate(5)
  flatten(tab)
  expect tab.texts(css(".pattern")) == ["A", "B", "C", "D"]
  choose_pattern(tab, "A")
  expect tab.has_text(role(:status), "The cupcake should be where you see the ice cream.")
  expect tab.is_enabled("Fold")
  tab.click("Try again")
  choose_pattern(tab, "D")
  expect stars_shown(tab) == 1
  tab.click("Next carton")
  expect tab.is_visible("Tuesday 1")
}

test "the carton tumbles until it has shown all six sides, and can tumble again" {
  tab = open_tab("/")
  expect pictures_seen_in(tab, 10).size == 6
  expect pictures_seen_in(tab, 3).size == 1
  tab.click("Tumble again")
  expect pictures_seen_in(tab, 9).size == 6
}

test "someone who wants less motion is still shown every side" {
  tab = open_blank_tab()
  tab.set_reduced_motion(true)
  tab.visit("/")
  expect pictures_seen_in(tab, 6).size == 6
}

test "dragging the carton turns it and ends the tumble" {
  tab = open_tab("/")
  wait(1500ms)
  before = pictures_in(tab, ".carton")
  tab.point_at(role(:img, "The carton"), 20.0, 100.0)
  tab.pointer_down()
  tab.point_at(role(:img, "The carton"), 170.0, 100.0)
  tab.pointer_up()
  expect pictures_in(tab, ".carton").last() != before.last()
  expect pictures_seen_in(tab, 3).size == 1
}

test "flattening takes the carton away, and leaves patterns of six faces and five creases" {
  set_time_limit(120s)
  tab = open_tab("/")
  expect tab.is_visible(role(:img, "The carton")) and tab.count(css(".pattern")) == 0
  tab.click("Flatten it!")
  wait(1s)
  expect tab.is_visible(css(".steamroller")) and tab.is_disabled("Pattern A")
  wait(2500ms)
  expect not tab.is_visible(css(".steamroller")) and tab.is_enabled("Pattern A")
  expect not tab.is_visible(role(:img, "The carton"))
    and not tab.is_visible(role(:img, "The spare carton"))
  expect tab.texts(css(".pattern")) == ["A", "B", "C"]
  for at in 0..3 {
    expect Set.of(pictures_in(tab, ".pattern-{at}")).size == 6
    expect tab.count(css(".pattern-{at} .crease")) == 5
  }

  tab.click("Peek (costs a star)")
  expect tab.is_visible(role(:img, "The spare carton"))
    and not tab.is_visible("Peek (costs a star)")
}

test "the carton still lands if it's told to tumble while it's falling" {
  tab = open_tab("/")
  wait(200ms)
  tab.click("Tumble again")
  wait(2s)
  carton = tab.bounding_box(role(:img, "The carton"))
  expect (carton.x + carton.width / 2.0).is_near(tab.bounding_box(css(".road")).width / 2.0, 1.0)
}

test "a double click on Next carton doesn't flatten it unseen" {
  tab = open_tab("/")
  choose_pattern(tab, watch_and_flatten(tab).0)
  tab.double_click("Next carton")
  expect tab.is_visible("Monday 2") and tab.texts(css("h2")) == ["Study this snack cube"]
}

test "a touch that's interrupted leaves the carton free to be turned again" {
  tab = open_blank_tab()
  tab.add_touch_screen()
  tab.visit("/")
  wait(1500ms)
  tab.finger_down(role(:img, "The carton"), 20.0, 100.0)
  tab.cancel_touch()
  before = pictures_in(tab, ".carton")
  tab.finger_down(role(:img, "The carton"), 20.0, 100.0)
  tab.finger_move(role(:img, "The carton"), 170.0, 100.0)
  tab.finger_up()
  expect pictures_in(tab, ".carton").last() != before.last()
}

test "the spare is the very carton that was flattened" {
  tab = open_tab("/")
  tab.set_frame_rate(5)
  before = List.filled_by(8, _ => turn_and_look(tab, ".carton"))
  flatten(tab)
  tab.click("Peek (costs a star)")
  after = List.filled_by(8, _ => turn_and_look(tab, ".spare"))
  expect after == before and Set.of(after.flatten()).size == 6
}

// Eight of these bring the carton back to where it was.
fn turn_and_look(tab: BrowserTab, selector: Str) -> List<Text> {
  tab.press("right")
  tab.press("right")
  pictures_in(tab, selector).sorted()
}

test "each crease is drawn where two faces meet" {
  tab = open_tab("/")
  tab.set_frame_rate(5)
  flatten(tab)
  faces = faces_in(tab, ".pattern-0")
  for number in 1..=5 {
    ends = numbers(attribute_of(tab, ".pattern-0 .crease:nth-of-type({number})", "points"))
    touching = faces.count(face => {
      ends.chunks(2).all(end => face.corners.chunks(2).any(corner => are_near(corner, end)))
    })

    expect touching == 2
  }
}
