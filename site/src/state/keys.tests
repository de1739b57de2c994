import test_tabs { BrowserTab, css, open_blank_tab, open_tab, role, wait }
import ../testing/driving { choose_pattern, flatten, menu_button, press_all }
import ../testing/reading { faces_in }
import ../testing/scoring { stars_shown }
import ../testing/watching { watch_and_flatten }

with test_tabs

test "a puzzle can be played by keyboard, and keys for other stages do nothing" {
  tab = open_tab("/")
  press_all(tab, "a p n escape")
  (right, wrong) = watch_and_flatten(tab)
  press_all(tab, "d f t n")
  expect tab.is_visible("Peek (costs a star)") and tab.is_visible("Monday 1")

  // Leaving in the middle of a fold doesn't take the guess back.
  tab.press(wrong.lower_ascii())
  tab.press("escape")
  expect tab.is_visible("Pattern {wrong}, wrong")
  tab.press(right.lower_ascii())
  wait(3s)
  expect stars_shown(tab) == 1
  tab.press("n")
  tab.press("f")
  tab.press("f")
  wait(4s)
  expect tab.is_visible("Monday 2") and tab.is_enabled("Pattern A")
}

test "a held arrow key keeps turning the carton" {
  tab = open_tab("/")
  tab.key_down("right")
  before = faces_in(tab, ".carton")
  tab.key_repeat("right")
  expect faces_in(tab, ".carton") != before
}

test "on the slider, the arrow keys fold and don't turn" {
  tab = open_tab("/")
  (right, _) = watch_and_flatten(tab)
  choose_pattern(tab, right)
  tab.press_in("Fold", "left")
  expect tab.value("Fold") == "99" and tab.is_disabled("Turn back")
  tab.press_in("Next carton", "left")
  expect tab.value("Fold") == "99" and tab.is_enabled("Turn back")
}

test "the help lists the keys, which wait until it's closed" {
  tab = open_tab("/")
  tab.click("How to play")
  expect tab.has_text(role(:dialog), "Flatten it")
  tab.press("f")
  tab.press("escape")
  expect not tab.is_visible(role(:dialog)) and tab.is_visible("Flatten it!")
}

// This is a window of 1280 by 800, zoomed to 200%.
test "the help lists the keys in a narrow window too" {
  tab = open_tab("/")
  tab.resize(640, 400)
  tab.click("How to play")
  expect tab.is_visible("Keys that work now") and tab.is_visible("Turn left")
}

test "the help leaves the keys out on a phone" {
  tab = open_blank_tab()
  tab.add_touch_screen()
  tab.resize(360, 700)
  tab.visit("/")
  tab.click("How to play")
  expect tab.is_visible(role(:dialog)) and not tab.is_visible("Keys that work now")
}

fn open_solved() -> BrowserTab {
  tab = open_tab("/?lunch=3&carton=5")
  tab.set_frame_rate(4)
  flatten(tab)
  choose_pattern(tab, "C")
  tab
}

test "Enter pressed twice on Next carton doesn't flatten it unseen" {
  tab = open_solved()
  tab.press_in("Next carton", "enter")
  wait(150ms)
  tab.press("enter")
  expect tab.texts(css("h2")) == ["Study this cheese wedge"]
  wait(2s)
  tab.press("enter")
  expect tab.texts(css("h2")) == ["Stand well back…"]
}

type Request = button | shortcut | menu | menu_twice

// Each of these ends just as a new wedge has been asked for.
fn ask_for_carton(request: Request) -> BrowserTab {
  tab = open_solved()
  match request {
    :button => tab.press_in("Next carton", "space")
    :shortcut => tab.press("n")
    :menu => pick_by_keys(tab)
    :menu_twice => {
      pick_by_keys(tab)
      wait(300ms)
      pick_by_keys(tab)
    }
  }

  tab
}

fn pick_by_keys(tab: BrowserTab) {
  tab.press_in(menu_button, "enter")
  tab.press_in("Tuesday 1, 0 stars", "enter")
}

test "however a carton is asked for, Enter and Space flatten it only after half a second" {
  set_time_limit(120s)
  (tab, key) = (ask_for_carton(each(Request.all)), each("enter", "shift+enter", "space"))
  for pause in [0ms, 150ms, 330ms] {
    wait(pause)
    tab.press_in("Flatten it!", key)
    expect tab.texts(css("h2")) == ["Study this cheese wedge"]
  }

  wait(40ms)
  tab.press_in("Flatten it!", key)
  expect tab.texts(css("h2")) == ["Stand well back…"]
}

test "the F key or a click flattens a new carton at once" {
  set_time_limit(120s)
  tab = ask_for_carton(each(Request.all))
  if each(true, false) { tab.press("f") } else { tab.click("Flatten it!") }
  expect tab.texts(css("h2")) == ["Stand well back…"]
}

test "Enter flattens the page's first carton at once" {
  tab = open_tab("/")
  tab.press("enter")
  expect tab.texts(css("h2")) == ["Stand well back…"]
}
