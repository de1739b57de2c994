import test_tabs { BoundingBox, BrowserTab, css }
import ./testing/driving { open_after, open_still, pick_lunch, press_all }
import ./testing/measuring { is_inside }

with test_tabs

test "the two cartons' captions can be read on a short phone" {
  tab = open_still("/?lunch=15&carton=3")
  tab.resize(375, 553)
  press_all(tab, "f a")
  [left, right] = tab.bounding_boxes(css("figcaption")) else panic("a caption is missing")
  expect left.x >= 0.0 and right.x + right.width <= 375.0
}

test "Flatten it! fits on a narrow phone" {
  tab = open_still("/")
  tab.resize(320, 568)
  button = tab.bounding_box("Flatten it!")
  expect button.x + button.width <= 320.0
}

// What's drawn on the road, which cuts off anything that doesn't fit.
const on_the_road =
  "figure svg, figcaption, .controls > *, .tag, .spare > *, .work .board, .tools button"

// Any two of these would hide each other.
const kept_apart = "figure svg, figcaption, .controls > *, h1, header button, footer p, "
  + ".actions > *, .work, .tools button, .spare"

fn boxes_of(tab: BrowserTab, selector: Str) -> List<BoundingBox> {
  if tab.count(css(selector)) == 0 { [] } else { tab.bounding_boxes(css(selector)) }
}

fn expect_all_in_sight(tab: BrowserTab, width: Int) {
  road = tab.bounding_box(css(".road"))
  expect boxes_of(tab, on_the_road).all(box => is_inside(box, road))

  // The page may scroll down, but never sideways.
  page = BoundingBox { ..tab.bounding_box(css("main")), x: 0.0, width: F64(width) }
  expect boxes_of(tab, "h1, h2, p, button").all(box => is_inside(box, page))

  boxes = boxes_of(tab, kept_apart)
  for at, box in boxes { expect not boxes[..at].any(other => other.overlaps(box)) }
  expect boxes_of(tab, "figure svg").all(box => box.width >= 100.0)

  // The bench has room for its pattern, its spare, and the words on its buttons.
  expect boxes_of(tab, ".work").all(box => min(box.width, box.height) >= 125.0)
  expect boxes_of(tab, ".bench .spare svg").all(box => min(box.width, box.height) >= 60.0)
  if tab.count(css(".bench")) > 0 {
    expect not tab.overflows_horizontally(css(".tools button, .actions button"))
  }
}

// Wednesday has the longest name, and pattern B is right.
const juice_box = "lunch=9&carton=6"

// The keys that lead to each stage: looking, choosing, a miss, the spare, a win and what's after,
// and the bench with none of its extras and with all.
const stages: List<Text> = [
  "", "f", "f a", "f a escape", "f b", "f b escape", "f l", "f a escape l x s e",
]

test "at every stage and size, each word and control is in sight" {
  set_time_limit(5m)
  expect_in_sight_at_every_size(open_after(juice_box, each(stages)))
}

fn expect_in_sight_at_every_size(tab: BrowserTab) {
  for width in [320, 360, 420, 480, 570, 640, 730, 800, 1000, 1400] {
    for height in [260, 360, 470, 550, 620, 900] {
      tab.resize(width, height)
      expect_all_in_sight(tab, width)
    }
  }
}

// Wednesday 2 has the longest advice.
test "so is all that's said of a carton that comes back" {
  set_time_limit(120s)
  tab = open_still("/")
  pick_lunch(tab, "Wednesday 2")
  tab.press("f")
  tab.reload()
  expect tab.has_text(css("footer"), "This second look counts as a peek.")
  expect_in_sight_at_every_size(tab)
}

test "a small or zoomed window says all that a large one does" {
  set_time_limit(120s)
  tab = open_after(juice_box, each(stages))
  for dialog in ["How to play", "Wednesday 3"] {
    tab.resize(1400, 900)
    tab.click(dialog)
    in_full = tab.screen()
    for (width, height) in [(320, 260), (360, 900), (640, 400), (1400, 260)] {
      tab.resize(width, height)
      expect tab.screen() == in_full
    }

    tab.click("Close")
  }
}
