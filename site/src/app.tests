import test_tabs { css, open_blank_tab, open_tab, role, wait }
import ./reading { pictures_in, pictures_seen_in }

with test_tabs

test "the carton tumbles until it has shown all six sides, and can tumble again" {
  tab = open_tab("/")
  expect pictures_seen_in(tab, 10).size == 6
  expect pictures_seen_in(tab, 3).size == 1
  tab.click("Tumble again")
  expect pictures_seen_in(tab, 9).size == 6
}

test "someone who wants less motion is still shown every side" {
  tab = open_blank_tab()
  tab.set_reduced_motion(true)
  tab.visit("/")
  expect pictures_seen_in(tab, 6).size == 6
}

test "dragging the carton turns it and ends the tumble" {
  tab = open_tab("/")
  wait(1500ms)
  before = pictures_in(tab, ".carton")
  tab.point_at(role(:img, "The carton"), 20.0, 100.0)
  tab.pointer_down()
  tab.point_at(role(:img, "The carton"), 170.0, 100.0)
  tab.pointer_up()
  expect pictures_in(tab, ".carton").last() != before.last()
  expect pictures_seen_in(tab, 3).size == 1
}

test "flattening takes the carton away, and leaves patterns of six faces and five creases" {
  tab = open_tab("/")
  expect tab.is_visible(role(:img, "The carton")) and tab.count(css(".pattern")) == 0
  tab.click("Flatten it!")
  wait(1s)
  expect tab.is_visible(css(".steamroller")) and tab.is_disabled("Pattern A")
  wait(2500ms)
  expect not tab.is_visible(css(".steamroller")) and tab.is_enabled("Pattern A")
  expect not tab.is_visible(role(:img, "The carton"))
    and not tab.is_visible(role(:img, "The spare carton"))
  expect tab.texts(css(".pattern")) == ["A", "B", "C"]
  for at in 0..3 {
    expect Set.of(pictures_in(tab, ".pattern-{at}")).size == 6
    expect tab.count(css(".pattern-{at} .crease")) == 5
  }

  tab.click("Peek (costs a star)")
  expect tab.is_visible(role(:img, "The spare carton"))
    and not tab.is_visible("Peek (costs a star)")
}
