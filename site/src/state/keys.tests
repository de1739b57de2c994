import test_tabs { BrowserTab, css, open_blank_tab, open_tab, role, wait }
import ../reading { faces_in, watch_and_flatten }

with test_tabs

test "a puzzle can be played by keyboard, and keys for other stages do nothing" {
  tab = open_tab("/")
  for key in ["a", "p", "n", "escape"] { tab.press(key) }
  (right, wrong) = watch_and_flatten(tab)
  for key in ["d", "f", "t", "n"] { tab.press(key) }
  expect tab.is_visible("Peek (costs a star)") and tab.is_visible("Monday 1")

  // Leaving in the middle of a fold doesn't take the guess back.
  tab.press(wrong.lower_ascii())
  tab.press("escape")
  expect tab.is_visible("Pattern {wrong}, wrong")
  tab.press(right.lower_ascii())
  wait(3s)
  expect tab.is_visible(role(:img, "1 of 3 stars"))
  tab.press("n")
  tab.press("f")
  tab.press("f")
  wait(4s)
  expect tab.is_visible("Monday 2") and tab.is_enabled("Pattern A")
}

test "a held arrow key keeps turning the carton" {
  tab = open_tab("/")
  tab.key_down("right")
  before = faces_in(tab, ".carton")
  tab.key_repeat("right")
  expect faces_in(tab, ".carton") != before
}

test "on the slider, the arrow keys fold and don't turn" {
  tab = open_tab("/")
  (right, _) = watch_and_flatten(tab)
  tab.click("Pattern {right}")
  wait(3s)
  tab.press_in("Fold", "left")
  expect tab.value("Fold") == "99" and tab.is_disabled("Turn back")
  tab.press_in("Next carton", "left")
  expect tab.value("Fold") == "99" and tab.is_enabled("Turn back")
}

test "the help lists the keys, which wait until it's closed" {
  tab = open_tab("/")
  tab.click("How to play")
  expect tab.has_text(role(:dialog), "Flatten it")
  tab.press("f")
  tab.press("escape")
  expect not tab.is_visible(role(:dialog)) and tab.is_visible("Flatten it!")
}

// This is a window of 1280 by 800, zoomed to 200%.
test "the help lists the keys in a narrow window too" {
  tab = open_tab("/")
  tab.resize(640, 400)
  tab.click("How to play")
  expect tab.is_visible("Keys that work now") and tab.is_visible("Turn left")
}

test "the help leaves the keys out on a phone" {
  tab = open_blank_tab()
  tab.add_touch_screen()
  tab.resize(360, 700)
  tab.visit("/")
  tab.click("How to play")
  expect tab.is_visible(role(:dialog)) and not tab.is_visible("Keys that work now")
}

fn open_solved() -> BrowserTab {
  tab = open_tab("/?lunch=3&carton=5")
  tab.set_frame_rate(4)
  for key in ["f", "c"] {
    tab.press(key)
    wait(4s)
  }

  tab
}

test "Enter pressed twice on Next carton doesn't flatten it unseen" {
  tab = open_solved()
  tab.press_in("Next carton", "enter")
  wait(150ms)
  tab.press("enter")
  expect tab.texts(css("h2")) == ["Study this cheese wedge"]
  wait(2s)
  tab.press("enter")
  expect tab.texts(css("h2")) == ["Stand well back…"]
}
