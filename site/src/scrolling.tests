// On a short screen the page is taller than the window, so what's on the road can be out of view.
import test_tabs { BoundingBox, BrowserTab, css, open_blank_tab, wait }
import ./reading { is_inside }

with test_tabs

fn open_at(size: (Int, Int), address: Str) -> BrowserTab {
  tab = open_blank_tab()
  tab.resize(size.0, size.1)
  tab.set_frame_rate(10)
  tab.visit(address)
  tab
}

// There's something to see, and neither the window nor the road's edge cuts any of it off.
fn expect_in_view(tab: BrowserTab, size: (Int, Int), selector: Str) {
  window = BoundingBox { x: 0.0, y: 0.0, width: F64(size.0), height: F64(size.1) }
  road = tab.bounding_box(css(".road"))
  for box in tab.bounding_boxes(css(selector)) {
    expect is_inside(box, window) and is_inside(box, road)
  }
}

fn watch_tumble(tab: BrowserTab, size: (Int, Int)) {
  for _ in 0..30 {
    expect_in_view(tab, size, ".carton .board")
    wait(100ms)
  }
}

fn scroll_down(tab: BrowserTab) { tab.scroll_by(css("footer"), 0.0, 2000.0) }

test "on a short screen the carton, the patterns and the ringed corners are each in view" {
  set_time_limit(120s)
  size = (each(320, 480, 568), 260)
  tab = open_at(size, "/?lunch={each(1, 13)}&deal=7")
  watch_tumble(tab, size)
  tab.press("enter")
  wait(3500ms)
  expect_in_view(tab, size, ".pattern .board, .tag")
  tab.press("a")
  for _ in 0..2 {
    wait(3s)
    expect tab.is_focused("Try again")
    for side in [".original", ".refolded"] { expect_in_view(tab, size, "{side} .ring") }
  }
}

test "they come back into view after a button that had to be scrolled to" {
  set_time_limit(120s)
  size = (320, 260)
  tab = open_at(size, "/?lunch=1&deal=7")
  scroll_down(tab)
  tab.click("Flatten it!")
  wait(3500ms)
  expect_in_view(tab, size, ".pattern .board, .tag")
  tab.click("Pattern B")
  wait(3500ms)
  scroll_down(tab)
  tab.click("Next carton")
  watch_tumble(tab, size)
}
