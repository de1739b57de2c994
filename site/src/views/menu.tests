import test_tabs { BrowserTab, css, open_blank_tab, open_tab, role, wait }
import ../testing/reading { pictures_in }
import ../testing/scoring { stars_shown }
import ../testing/watching { watch_and_flatten }

with test_tabs

fn choose(tab: BrowserTab, letter: Str) {
  tab.click("Pattern {letter}")
  wait(3s)
}

test "a clean solve earns three stars, which outlast a reload and a worse replay" {
  set_time_limit(120s)
  tab = open_tab("/")
  choose(tab, watch_and_flatten(tab).0)
  expect stars_shown(tab) == 3
  tab.reload()
  tab.click("Monday 2")
  expect tab.has_text(role(:dialog), "3 of 45 stars")
  tab.click("Monday 1, 3 stars")

  (right, wrong) = watch_and_flatten(tab)
  choose(tab, wrong)
  tab.click("Try again")
  choose(tab, right)
  expect stars_shown(tab) == 1
  tab.click("Monday 1")
  expect tab.is_visible("Monday 1, 3 stars") and tab.is_visible("Monday 2, 0 stars")
}

test "a peek costs a star, and the next carton starts afresh" {
  tab = open_tab("/")
  (right, _) = watch_and_flatten(tab)
  tab.click("Peek (costs a star)")
  choose(tab, right)
  expect stars_shown(tab) == 2
  tab.click("Next carton")
  expect tab.is_visible("Monday 2")
  tab.click("Flatten it!")
  wait(4s)
  expect tab.is_visible("Peek (costs a star)") and tab.count(css(".spare, .right, .wrong")) == 0
}

test "a wrong pattern earns nothing" {
  tab = open_tab("/")
  choose(tab, watch_and_flatten(tab).1)
  tab.click("Monday 1")
  expect tab.is_visible("Monday 1, 0 stars")
}

test "picking another lunch calls off the steamroller, or a fold" {
  tab = open_tab("/")
  tab.set_frame_rate(10)
  tab.click("Flatten it!")
  wait(1s)
  tab.click("Monday 1")
  tab.click("Thursday 1, 0 stars")
  wait(4s)
  expect tab.texts(css("h2")) == ["Study this sweets packet"]
  tab.click("Flatten it!")
  wait(4s)
  expect pictures_in(tab, ".pattern-3").size == 8

  // The first level has no pattern D to go on folding.
  tab.click("Pattern D")
  tab.click("Thursday 1")
  tab.click("Monday 1, 0 stars")
  wait(4s)
  expect tab.texts(css("h2")) == ["Study this snack cube"]
}

test "saved progress that makes no sense is set aside" {
  tab = open_blank_tab()
  tab.store(:local, "lunch-progress", each(`{"best":[3,3]}`, `{"best":[9]}`, "sandwich"))
  tab.visit("/")
  expect tab.is_visible("Monday 1")
}

test "stars from two tabs are both kept" {
  (first, second) = (open_tab("/"), open_tab("/"))
  (right, _) = watch_and_flatten(first)
  second.store(:local, "lunch-progress", `{"best":[0,0,0,0,2,0,0,0,0,0,0,0,0,0,0]}`)
  choose(first, right)
  second.click("Monday 1")
  expect second.is_visible("Monday 1, 3 stars") and second.is_visible("Tuesday 2, 2 stars")
}

test "stars that were saved before the dealer's second edition still count" {
  tab = open_blank_tab()
  tab.store(:local, "lunch-progress", `{"best":[3,0,0,0,0,0,0,0,0,0,0,0,0,0,0]}`)
  tab.visit("/")
  tab.click("Monday 2")
  expect tab.is_visible("Monday 1, 3 stars")
}
