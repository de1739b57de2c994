import test_tabs { css, open_blank_tab, open_tab, wait }
import ../testing/answers { solve }
import ../testing/driving { choose_pattern, flatten, menu_has, pick_lunch }
import ../testing/reading { pictures_in }
import ../testing/scoring { stars_shown }
import ../testing/watching { watch_and_flatten }

with test_tabs

test "a clean solve earns three stars, which outlast a reload and a worse replay" {
  set_time_limit(120s)
  tab = open_tab("/")
  choose_pattern(tab, watch_and_flatten(tab).0)
  expect stars_shown(tab) == 3
  tab.reload()
  expect tab.is_visible("Monday 2")
  expect menu_has(tab, "3 of 45 stars. Pick any lunch for a fresh carton.")
  pick_lunch(tab, "Monday 1", stars: 3)

  (right, wrong) = watch_and_flatten(tab)
  choose_pattern(tab, wrong)
  tab.click("Try again")
  choose_pattern(tab, right)
  expect stars_shown(tab) == 1
  expect menu_has(tab, "Monday 1, 3 stars") and menu_has(tab, "Monday 2, 0 stars")
}

test "a peek costs a star, and the next carton starts afresh" {
  tab = open_tab("/")
  (right, _) = watch_and_flatten(tab)
  tab.click("Peek (costs a star)")
  choose_pattern(tab, right)
  expect stars_shown(tab) == 2
  tab.click("Next carton")
  expect tab.is_visible("Monday 2")
  flatten(tab)
  expect tab.is_visible("Peek (costs a star)") and tab.count(css(".spare, .right, .wrong")) == 0
}

test "a wrong pattern earns nothing" {
  tab = open_tab("/")
  choose_pattern(tab, watch_and_flatten(tab).1)
  expect menu_has(tab, "Monday 1, 0 stars")
}

test "picking another lunch calls off the steamroller, or a fold" {
  tab = open_tab("/")
  tab.set_frame_rate(10)
  tab.click("Flatten it!")
  wait(1s)
  pick_lunch(tab, "Thursday 1")
  wait(4s)
  expect tab.texts(css("h2")) == ["Study this sweets packet"]
  flatten(tab)
  expect pictures_in(tab, ".pattern-3").size == 8

  // The first level has no pattern D to go on folding.
  tab.click("Pattern D")
  pick_lunch(tab, "Monday 1")
  wait(4s)
  expect tab.texts(css("h2")) == ["Study this snack cube"]
}

test "saved progress that makes no sense is set aside" {
  tab = open_blank_tab()
  tab.store(:local, "lunch-progress", each(`{"best":[3,3]}`, `{"best":[9]}`, "sandwich"))
  tab.visit("/")
  expect tab.is_visible("Monday 1")
}

test "stars from two tabs are both kept" {
  (first, second) = (open_tab("/"), open_tab("/"))
  (right, _) = watch_and_flatten(first)
  second.store(:local, "lunch-progress", `{"best":[0,0,0,0,2,0,0,0,0,0,0,0,0,0,0]}`)
  choose_pattern(first, right)
  expect menu_has(second, "Monday 1, 3 stars") and menu_has(second, "Tuesday 2, 2 stars")
}

test "stars that were saved before the dealer's second edition still count" {
  tab = open_blank_tab()
  tab.store(:local, "lunch-progress", `{"best":[3,0,0,0,0,0,0,0,0,0,0,0,0,0,0]}`)
  tab.visit("/")
  expect tab.is_visible("Monday 2") and menu_has(tab, "Monday 1, 3 stars")
}

test "the last lunch finishes the week, and then the page opens on Monday again" {
  set_time_limit(120s)
  tab = open_blank_tab()
  tab.set_reduced_motion(true)
  tab.store(:local, "lunch-progress", `{"best":[3,3,3,3,3,3,3,3,3,3,3,3,3,3,0]}`)
  tab.visit("/")
  expect tab.is_visible("Friday 3") and solve(tab) == 3
  tab.click("See the week")
  expect tab.is_visible("A whole week, flattened!")
  expect tab.is_visible("45 of 45 stars. Pick any lunch for a fresh carton.")
  tab.reload()
  expect tab.is_visible("Monday 1") and tab.texts(css("h2")) == ["Study this snack cube"]
}
