import test_tabs { BrowserTab, css, open_tab, role, wait }
import ../testing/driving { choose_pattern }
import ../testing/reading { are_near, attribute_of, faces_in, numbers, pictures_in, unmatched }
import ../testing/watching { watch_and_flatten }

with test_tabs

fn drag_across(tab: BrowserTab) {
  tab.point_at(role(:img, "The chosen pattern"), 20.0, 50.0)
  tab.pointer_down()
  tab.point_at(role(:img, "The chosen pattern"), 150.0, 130.0)
  tab.pointer_up()
}

test "the right pattern folds into a copy of the original, and the two turn together" {
  tab = open_tab("/")
  (right, _) = watch_and_flatten(tab)
  tab.click("Pattern {right}")
  expect tab.texts(css("h2")) == ["Folding pattern {right}…"]
  expect pictures_in(tab, ".refolded").size == 6
  wait(3s)
  expect tab.texts(css("h2")) == ["That's your lunch!"] and tab.count(css(".ring, .fault")) == 0
  expect tab.count(css(".confetti")) == 1 and tab.texts(css(".sign")) == ["="]
  before = pictures_in(tab, ".refolded").sorted()
  expect before.size == 3 and unmatched(tab, ".refolded", ".original").is_empty()

  drag_across(tab)
  expect pictures_in(tab, ".refolded").sorted() != before
  expect unmatched(tab, ".refolded", ".original").is_empty()
  tab.click("Turn back")
  expect pictures_in(tab, ".refolded").sorted() == before
}

test "a wrong pattern is shown at the corner where it differs, and the words agree" {
  tab = open_tab("/")
  (_, wrong) = watch_and_flatten(tab)
  choose_pattern(tab, wrong)
  expect tab.count(css(".confetti")) == 0 and tab.texts(css(".sign")) == ["≠"]
  [found] = unmatched(tab, ".refolded", ".original") else panic("one picture should differ")
  [wanted] = unmatched(tab, ".original", ".refolded") else panic("one picture should differ")
  expect tab.has_text(role(:status), "The {wanted} should be where you see the {found}.")
  for (side, picture) in [(".original", wanted), (".refolded", found)] {
    outline = numbers(attribute_of(tab, "{side} .fault", "points"))
    expect faces_in(tab, side).any(face => face.picture == picture and face.corners == outline)
    ring = attribute_of(tab, "{side} .ring:last-child", "transform")
    expect are_near(numbers(ring), [0.0, 0.0]) and tab.count(css("{side} .fault")) == 1
  }

  tab.type("Fold", "0")
  expect pictures_in(tab, ".refolded").size == 6 and tab.count(css(".refolded .ring")) == 3
}

test "a miss is crossed off and brings out the spare, and a solved puzzle can still be explored" {
  tab = open_tab("/")
  (right, wrong) = watch_and_flatten(tab)
  choose_pattern(tab, wrong)
  expect tab.is_focused("Try again")
  tab.click("Try again")
  expect tab.is_visible("Pattern {wrong}, wrong") and tab.is_visible(role(:img, "The spare carton"))
  choose_pattern(tab, right)
  tab.click("Fold another")
  expect tab.is_visible("Pattern {right}, right") and tab.is_visible("It was pattern {right}")
  tab.click("Pattern {wrong}, wrong")
  wait(3s)
  expect tab.texts(css("h2")) == ["Pattern {wrong} is someone else's lunch"]
}
