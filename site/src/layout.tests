import test_tabs { css }
import ./reading { open_still }

with test_tabs

test "the two cartons' captions can be read on a short phone" {
  tab = open_still("/?lunch=15&carton=3")
  tab.resize(375, 553)
  for key in ["f", "a"] { tab.press(key) }
  [left, right] = tab.bounding_boxes(css("figcaption")) else panic("a caption is missing")
  expect left.x >= 0.0 and right.x + right.width <= 375.0
}

test "Flatten it! fits on a narrow phone" {
  tab = open_still("/")
  tab.resize(320, 568)
  button = tab.bounding_box("Flatten it!")
  expect button.x + button.width <= 320.0
}
