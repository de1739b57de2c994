import test_tabs { BrowserTab, becomes_true, css, open_blank_tab, open_tab, role, wait }
import ../testing/answers { right_and_wrong, solve }
import ../testing/driving { copy_query, menu_has, open_still, pick_lunch, press_all }
import ../testing/reading { faces_in, is_on_bench }
import ../testing/scoring { saved_stars, saved_with, stars_shown }
import ../testing/watching { play_through }

with test_tabs

const still_here = "Your lunch is still here"

fn heading(tab: BrowserTab) -> Text { tab.texts(css("footer h2")).join("") }

fn is_back(tab: BrowserTab, query: Str) -> Bool {
  heading(tab) == still_here and copy_query(tab) == query
}

test "an unflattened carton comes back as the same puzzle, and still earns three stars" {
  set_time_limit(120s)
  tab = open_still("/")
  expect tab.is_visible("Monday 1") and heading(tab) == "Study this snack cube"
  query = copy_query(tab)
  for _ in 0..2 {
    tab.reload()
    expect is_back(tab, query) and tab.address() == "/"
  }

  expect solve(tab) == 3
}

test "a carton that comes back is drawn just as its link is in another browser" {
  set_time_limit(120s)
  tab = open_tab("/")
  if each(false, true) { pick_lunch(tab, "Friday 3") }
  query = copy_query(tab)
  tab.reload()
  expect play_through(tab) == play_through(open_tab("/?{query}", browser: "friend"))
}

test "a carton outlasts its tab, until the menu deals another" {
  closed = open_tab("/")
  pick_lunch(closed, "Friday 2")
  query = copy_query(closed)
  wait(500ms)
  closed.close()
  wait(48h)
  tab = open_tab("/")
  expect tab.is_visible("Friday 2") and is_back(tab, query)
  pick_lunch(tab, "Friday 2")
  another = copy_query(tab)
  expect another != query and heading(tab) == "Study this sweets tube"
  tab.reload()
  expect is_back(tab, another)
}

test "once the kept carton is solved, the page opens on a fresh one" {
  tab = open_still("/")
  if each(false, true) { tab.reload() }
  expect solve(tab) == 3
  press_all(tab, "escape l s")
  tab.reload()
  expect tab.is_visible("Monday 2") and heading(tab) == "Study this snack cube"
  expect menu_has(tab, "Monday 1, 3 stars")
}

test "a link leaves the kept carton alone, until Next carton deals afresh" {
  set_time_limit(120s)
  tab = open_still("/")
  pick_lunch(tab, "Friday 2")
  query = copy_query(tab)
  tab.visit("/?lunch=3&deal=5")
  expect heading(tab) == "Study this snack cube"
  press_all(tab, "f d")
  expect tab.has_text(role(:status), "That's your lunch!")
  for address in ["/", "/?lunch=99&deal=5"] {
    tab.visit(address)
    expect is_back(tab, query) and tab.address() == address
  }

  tab.visit("/?lunch=3&deal=5")
  press_all(tab, "f d")
  tab.click("Next carton")
  next = copy_query(tab)
  tab.reload()
  expect tab.is_visible("Tuesday 1") and is_back(tab, next)
}

test "so does the kept carton's own link" {
  tab = open_still("/")
  query = copy_query(tab)
  tab.visit("/?{query}")
  expect heading(tab) == "Study this snack cube"
  (right, wrong) = right_and_wrong(tab)
  press_all(tab, "f {wrong} escape {right}")
  tab.visit("/")
  expect is_back(tab, query) and solve(tab) == 3
}

test "the latest deal in any tab is kept, whatever is played in the others" {
  set_time_limit(120s)
  (first, second) = (open_still("/"), open_still("/"))
  pick_lunch(first, "Tuesday 1")
  pick_lunch(second, "Wednesday 1")
  query = copy_query(second)
  expect solve(first) == 3
  third = open_still("/")
  expect third.is_visible("Wednesday 1") and is_back(third, query)
  expect menu_has(third, "Tuesday 1, 3 stars")
}

test "once another carton is dealt, a tab with the old one plays on alone" {
  set_time_limit(120s)
  (first, second) = (open_still("/"), open_still("/"))
  first.press("f")
  pick_lunch(second, "Tuesday 1")
  query = copy_query(second)
  press_all(second, "f p")
  wait(1s)
  expect first.is_visible("Peek (costs a star)")
  expect solve(first) == 3 and saved_stars(first) == saved_with(1, 3)
  first.reload()
  expect first.is_visible("Tuesday 1") and is_back(first, query)
}

test "an address that names no puzzle deals a carton that's kept" {
  address = "/?lunch=3&carton=pie&deal=5"
  tab = open_still(address)
  expect tab.is_visible("Monday 1") and heading(tab) == "Study this snack cube"
  query = copy_query(tab)
  tab.visit(address)
  expect is_back(tab, query)
}

test "a damaged carton is dealt afresh, and the stars from before cartons were kept stay" {
  set_time_limit(120s)
  stars = `{"best":[3,2,1,0,0,0,0,0,0,0,0,0,0,0,0]}`
  tab = open_blank_tab()
  tab.store(:local, "lunch-progress", stars)
  tab.visit("/")
  expect tab.is_visible("Tuesday 1") and heading(tab) == "Study this cheese wedge"
  whole = tab.stored(:local, "lunch-carton") else panic("no carton was kept")
  for damaged in [
    "",
    "sandwich",
    "\{}",
    "null",
    whole[..whole.size - 1],
    whole.replace(`"number":4`, `"number":16`),
    whole.replace("second", "third"),
    whole.replace("seed", "weed"),
    whole.replace("misses", "kisses"),
    whole.replace(`"has_scissors":false`, `"has_scissors":true`),
    whole.replace(`"is_solved":false`, `"is_solved":true`),
  ] {
    tab.store(:local, "lunch-carton", damaged)
    tab.reload()
    expect tab.is_visible("Tuesday 1") and heading(tab) == "Study this cheese wedge"
    expect saved_stars(tab) == stars
  }

  expect menu_has(tab, "6 of 45 stars. Pick any lunch for a fresh carton.")
  query = copy_query(tab)
  tab.reload()
  expect is_back(tab, query)
}

test "a carton's return is free until it's flattened, and then it's a peek, however often" {
  set_time_limit(120s)
  (keys, is_peek) = each(("t", false), ("f", true), ("f p", true), ("f l s", true))
  tab = open_still("/")
  query = copy_query(tab)
  press_all(tab, keys)
  for _ in 0..2 {
    tab.reload()
    expect is_back(tab, query) and tab.is_visible(role(:img, "The carton"))
    expect tab.has_text(role(:status), "This second look counts as a peek.") == is_peek
  }

  tab.press("f")
  expect tab.is_visible(role(:img, "The spare carton")) == is_peek
  expect tab.is_visible("Peek (costs a star)") != is_peek
  tab.press("l")
  expect tab.is_visible("Next edge") == keys.ends_with("s")
  expect tab.is_visible("Scissors and tape (free)") == (is_peek and not keys.ends_with("s"))
  tab.press("escape")
  expect solve(tab) == if is_peek { 2 } else { 3 }
}

test "a reload while the steamroller is uncovering the patterns is a peek too" {
  tab = open_tab("/")
  tab.press("f")
  wait(2s)
  expect heading(tab) == "Stand well back…"
  tab.reload()
  expect tab.has_text(role(:status), "This second look counts as a peek.")
}

test "a miss comes back with its carton, can't be crossed off, and leaves one star" {
  tab = open_still("/")
  (_, wrong) = right_and_wrong(tab)
  press_all(tab, "f {wrong}")
  tab.reload()
  tab.press("f")
  expect tab.is_visible("Pattern {wrong.upper_ascii()}, wrong") and tab.count(css(".wrong")) == 1
  press_all(tab, "l {wrong}")
  expect tab.is_disabled("Cross off")
  tab.press("escape")
  expect solve(tab) == 1 and menu_has(tab, "Monday 1, 1 star")
}

// Players' browsers hold cartons in just this form, so it has to go on being read.
const saved_by_a_player = `{"order":{"edition":"second","number":3,"seed":5},`
  + `"attempt":{"misses":[0],"has_peeked":false,"has_used_scissors":true,"is_solved":false},`
  + `"has_scissors":true,"is_flattened":true}`

test "a carton that a player has saved comes back with its scissors and misses" {
  set_time_limit(120s)
  (misses, first_in_play, stars) = each(("[0]", "B", 1), ("[]", "A", 2))
  saved = saved_by_a_player.replace("[0]", misses)
  tab = open_blank_tab()
  tab.set_reduced_motion(true)
  tab.store(:local, "lunch-carton", saved)
  tab.visit("/")
  expect tab.is_visible("Monday 3") and heading(tab) == still_here
  expect tab.has_text(role(:status), "This second look counts as a peek.")
  expect tab.stored(:local, "lunch-carton")
    == saved.replace(`"has_peeked":false`, `"has_peeked":true`)
  tab.press("f")
  expect tab.is_visible("Pattern A, wrong") == (stars == 1)
  expect tab.count(css(".wrong, .right")) == 2 - stars
  expect tab.is_visible(role(:img, "The spare carton"))
  tab.press("l")
  expect is_on_bench(tab, first_in_play) and tab.is_visible("Next edge")
  press_all(tab, "d f")
  expect stars_shown(tab) == stars
}

test "cuts, angles and crossings don't come back" {
  tab = open_still("/")
  press_all(tab, "f p")
  on_road = faces_in(tab, ".pattern-0")
  tab.press("l")
  on_bench = faces_in(tab, ".work")
  press_all(tab, "s e j r x")
  expect faces_in(tab, ".work") != on_bench and heading(tab) == "Pattern A, crossed off"
  tab.reload()
  tab.press("f")
  expect faces_in(tab, ".pattern-0") == on_road
  tab.press("l")
  expect faces_in(tab, ".work") == on_bench and heading(tab) == "Pattern A"
}

test "a miss that couldn't be kept isn't undone by a reload" {
  tab = open_still("/")
  query = copy_query(tab)
  tab.set_storage_full(true)
  press_all(tab, "f {right_and_wrong(tab).1}")
  tab.reload()
  expect heading(tab) == "Study this snack cube" and copy_query(tab) != query
}

test "flattening in one tab shows the patterns in the other, for free" {
  set_time_limit(120s)
  (first, second) = (open_still("/"), open_still("/"))
  first.press("f")
  expect becomes_true(2s, () => heading(second) == "Which one was your lunch?")
  expect second.count(css(".carton, .spare")) == 0
    and not second.has_text(css("body"), "second look")
  for at in 0..3 {
    expect faces_in(second, ".pattern-{at}") == faces_in(first, ".pattern-{at}")
  }

  expect first.is_visible("Peek (costs a star)") and second.is_visible("Peek (costs a star)")
  for tab in each([first, second], [second, first]) { expect solve(tab) == 3 }
}

test "the other tab's patterns can be chosen at once, though its carton was still tumbling" {
  (first, second) = (open_tab("/"), open_tab("/"))
  first.press("f")
  expect becomes_true(500ms, () => second.count(css(".carton, .steamroller")) == 0)
  expect second.is_enabled("Pattern A")
}

test "reloading the other tab after that is a peek in both" {
  set_time_limit(120s)
  (first, second) = (open_still("/"), open_still("/"))
  first.press("f")
  second.reload()
  expect second.is_visible(role(:img, "The carton"))
  expect second.has_text(role(:status), "This second look counts as a peek.")
  for tab in each([first, second], [second, first]) { expect solve(tab) == 2 }
}

test "two tabs on the kept carton share its peek, scissors and misses" {
  set_time_limit(120s)
  (first, second) = (open_still("/"), open_still("/"))
  (right, wrong) = right_and_wrong(first)
  first.press("f")
  expect first.is_visible("Peek (costs a star)")
  expect becomes_true(2s, () => second.is_visible("Peek (costs a star)"))
  second.press("p")
  expect becomes_true(2s, () => first.is_visible(role(:img, "The spare carton")))
  press_all(first, "l {wrong} x")
  press_all(second, "l s escape {wrong}")
  expect becomes_true(2s, () => heading(first) == "Pattern {wrong.upper_ascii()}, wrong")
  expect first.is_disabled("Cross off") and first.is_visible("Next edge")
  press_all(first, "escape {right}")
  expect stars_shown(first) == 1

  // The tab that's left behind neither brings the carton back nor earns more for it.
  press_all(second, "escape {wrong}")
  expect open_still("/").is_visible("Monday 2")
  press_all(second, "escape {right}")
  expect menu_has(second, "Monday 1, 1 star")
}

test "a round that's solved in another tab is finished here too, even if its answer was crossed off" {
  (first, second) = (open_still("/"), open_still("/"))
  (right, wrong) = right_and_wrong(first)
  press_all(first, "f l {right} x escape")
  press_all(second, "f {wrong} escape {right}")
  expect becomes_true(2s, () => heading(first) == "It was pattern {right.upper_ascii()}")
  expect first.is_visible("Pattern {right.upper_ascii()}, right")
    and first.is_visible("Next carton")
  expect solve(first) == 1
}

test "scissors that are taken up after the answer are free in both tabs, for that round alone" {
  set_time_limit(120s)
  (first, second) = (open_still("/"), open_still("/"))
  (right, _) = right_and_wrong(first)
  press_all(first, "f {right} escape l")
  first.click("Scissors and tape (free)")
  expect becomes_true(2s, () => heading(second) == "It was pattern {right.upper_ascii()}")
  second.press("l")
  expect becomes_true(2s, () => second.is_visible("Next edge"))
  press_all(second, "{right} f")
  expect stars_shown(second) == 3
  second.reload()
  press_all(second, "f l")
  expect second.is_visible("Monday 2") and second.is_visible("Scissors and tape (costs a star)")
}

test "opening another tab on a flattened carton is a peek in the first too" {
  first = open_still("/")
  first.press("f")
  open_still("/").close()
  expect solve(first) == 2
}

test "a tab that slept through a miss neither saves over it nor earns more than a star" {
  tab = open_still("/")
  (_, wrong) = right_and_wrong(tab)
  clean = tab.stored(:local, "lunch-carton") else panic("no carton was kept")
  missed = clean.replace(`"misses":[]`, "\"misses\":[{wrong[0] - 'a'}]")
  tab.store(:local, "lunch-carton", missed, is_heard: false)
  if each(false, true) {
    press_all(tab, "f p")
    tab.reload()
  }

  expect solve(tab) == 1
}

test "the help says that a carton waits" {
  tab = open_tab("/")
  tab.click("How to play")
  expect tab.has_text(role(:dialog), "An unfinished carton waits for you")
}

// The page has always said this when it couldn't save stars.
const not_saved = "Your changes couldn't be saved on this device."

test "with storage full, play goes on, and only unsaved stars are remarked on" {
  tab = open_blank_tab()
  tab.set_reduced_motion(true)
  tab.set_storage_full(true)
  tab.visit("/")
  (right, _) = right_and_wrong(tab)
  press_all(tab, "f p")
  expect not tab.is_visible(not_saved)
  tab.press(right)
  expect stars_shown(tab) == 2 and tab.is_visible(not_saved)
  tab.click("Next carton")
  expect tab.is_visible("Monday 2") and heading(tab) == "Study this snack cube"
}

test "if storage fills up, neither an older carton nor a solved one comes back, and stars stay" {
  tab = open_still("/")
  expect solve(tab) == 3
  pick_lunch(tab, "Friday 2")
  query = copy_query(tab)
  tab.set_storage_full(true)
  tab.reload()
  expect is_back(tab, query)
  if each(false, true) { _ = solve(tab) } else { pick_lunch(tab, "Tuesday 1") }
  tab.reload()
  expect tab.is_visible("Monday 2") and heading(tab) == "Study this snack cube"
  expect menu_has(tab, "Monday 1, 3 stars")
}
