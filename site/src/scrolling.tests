// On a short screen the page is taller than the window, so what's on the road can be out of view.
import test_tabs { BoundingBox, BrowserTab, css, open_blank_tab, wait }
import ./testing/answers { right_and_wrong }
import ./testing/driving { open_still, pick_lunch, press_all }
import ./testing/measuring { is_inside }

with test_tabs

fn open_at(size: (Int, Int), address: Str) -> BrowserTab {
  tab = open_blank_tab()
  tab.resize(size.0, size.1)
  tab.set_frame_rate(10)
  tab.visit(address)
  tab
}

// There's something to see, and neither the window nor the road's edge cuts any of it off.
fn expect_in_view(tab: BrowserTab, size: (Int, Int), selector: Str) {
  window = BoundingBox { x: 0.0, y: 0.0, width: F64(size.0), height: F64(size.1) }
  road = tab.bounding_box(css(".road"))
  for box in tab.bounding_boxes(css(selector)) {
    expect is_inside(box, window) and is_inside(box, road)
  }
}

fn watch_tumble(tab: BrowserTab, size: (Int, Int)) {
  for _ in 0..30 {
    expect_in_view(tab, size, ".carton .board")
    wait(100ms)
  }
}

fn scroll_down(tab: BrowserTab) { tab.scroll_by(css("footer"), 0.0, 2000.0) }

test "on a short screen the carton, the patterns and the ringed corners are each in view" {
  set_time_limit(120s)
  size = (each(320, 480, 568), 260)
  tab = open_at(size, "/?lunch={each(1, 13)}&deal=7")
  watch_tumble(tab, size)
  tab.press("enter")
  wait(3500ms)
  expect_in_view(tab, size, ".pattern .board, .tag")
  tab.press("a")
  for _ in 0..2 {
    wait(3s)
    expect tab.is_focused("Try again")
    for side in [".original", ".refolded"] { expect_in_view(tab, size, "{side} .ring") }
  }
}

test "they come back into view after a button that had to be scrolled to" {
  set_time_limit(120s)
  size = (320, 260)
  tab = open_at(size, "/?lunch=1&deal=7")
  scroll_down(tab)
  tab.click("Flatten it!")
  wait(3500ms)
  expect_in_view(tab, size, ".pattern .board, .tag")
  tab.click("Pattern B")
  wait(3500ms)
  scroll_down(tab)
  tab.click("Next carton")
  watch_tumble(tab, size)
}

const drawings = ".road .board, .ring, .tag"

// Every button that changes what's on the road, in an order in which they can be pressed.
const tour: List<Text> = [
  "Tumble again", "Flatten it!", "Look closer", "Back to the road", "Peek (costs a star)",
  "Pattern A", "Try again", "Look closer", "Fold this one", "Fold another", "Pattern C",
  "Fold another", "Next carton",
]

test "whatever button is pressed, the whole road is in view, and stays there" {
  set_time_limit(120s)
  size = each((320, 260), (320, 400), (480, 300), (568, 260), (1400, 260))
  tab = open_at(size, "/?lunch=1&deal=7")
  tab.set_reduced_motion(each(false, true))
  tab.set_frame_rate(4)
  for button in tour {
    scroll_down(tab)
    tab.click(button)
    for time in [250ms, 4s] {
      wait(time)
      expect_in_view(tab, size, ".lane")
    }

    expect_in_view(tab, size, drawings)
  }
}

test "so it is after the menu deals a carton, and after a reload" {
  set_time_limit(120s)
  size = (320, 260)
  tab = open_at(size, "/")
  for _ in 0..2 {
    pick_lunch(tab, "Friday 2")
    wait(2s)
    expect_in_view(tab, size, drawings)
  }

  scroll_down(tab)
  tab.reload()
  wait(2s)
  expect_in_view(tab, size, drawings)
}

test "and after another tab has flattened the carton, or solved it" {
  set_time_limit(120s)
  size = (320, 260)
  (tab, other) = (open_at(size, "/"), open_still("/"))
  for keys in ["f", right_and_wrong(other).0] {
    scroll_down(tab)
    press_all(other, keys)
    wait(1s)
    expect_in_view(tab, size, drawings)
  }
}

test "someone who scrolls down to read the verdict is left there" {
  set_time_limit(120s)
  tab = open_at((320, 260), "/?lunch=1&deal=7")
  for key in ["f", "a"] {
    tab.press(key)
    wait(3500ms)
  }

  scroll_down(tab)
  wait(10s)
  button = tab.bounding_box("Try again")
  expect button.y + button.height <= 260.0
}
