import test_tabs { BrowserTab, open_tab, role }
import ../testing/driving { choose_pattern, copy_query, flatten, pick_lunch, press_all }
import ../testing/reading { DrawnFace, faces_in }
import ../testing/watching { play_through }

with test_tabs

fn first_pattern(tab: BrowserTab) -> List<DrawnFace> {
  tab.set_frame_rate(5)
  flatten(tab)
  faces_in(tab, ".pattern-0")
}

test "a copied link gives a friend the same puzzle" {
  tab = open_tab("/")
  pick_lunch(tab, "Tuesday 2")
  query = copy_query(tab)
  expect tab.is_visible("Copied a link to this carton.")
  friend = open_tab("/?{query}", browser: "friend")
  expect friend.is_visible("Tuesday 2")
  expect first_pattern(friend) == first_pattern(tab)
}

test "a link is forgotten once the player moves on" {
  tab = open_tab("/?lunch=15&carton=1")
  expect tab.is_visible("Friday 3")
  pick_lunch(tab, "Monday 2")
  tab.reload()
  expect tab.is_visible("Monday 2")
}

test "a broken link starts an ordinary game" {
  query = each(
    "lunch=16&carton=1",
    "lunch=0&carton=1",
    "lunch=5",
    "lunch=5&carton=pie",
    "lunch=16&deal=1",
    "lunch=5&deal=pie",
    "deal=1",
  )
  expect open_tab("/?{query}").is_visible("Monday 1")
}

test "any whole number names a carton" {
  seed = each("-1", "9223372036854775807", "-9223372036854775808")
  expect open_tab("/?lunch=5&{each("carton", "deal")}={seed}").is_visible("Tuesday 2")
}

// rules/dealer.tests pins the deals themselves. This follows one from the address to the screen.
test "a link that was shared long ago still gives the same puzzle" {
  tab = open_tab("/?lunch=6&carton=123456")
  expect first_pattern(tab).map(face => face.picture).sorted()
    == ["carrot", "cupcake", "fish", "ice cream", "mushroom"]
  for (letter, turned) in [("A", "cupcake"), ("C", "carrot"), ("D", "mushroom")] {
    choose_pattern(tab, letter)
    expect tab.has_text(role(:status), "The {turned} would need")
    tab.click("Try again")
  }

  choose_pattern(tab, "B")
  expect tab.has_text(role(:status), "That's your lunch!")
}

test "a link in either form keeps its answer, and is copied as it is" {
  set_time_limit(120s)
  (query, right) =
    each(("lunch=15&carton=5", "A"), ("lunch=3&carton=5", "C"), ("lunch=3&deal=5", "D"))
  tab = open_tab("/?{query}")
  expect play_through(tab).right == [right]
  expect copy_query(tab) == query
}

test "a link in the first form takes no notice of a deal beside it" {
  expect copy_query(open_tab("/?lunch=3&deal=6&carton=5")) == "lunch=3&carton=5"
}

test "a fresh carton's link gives the same carton, patterns and answer with nothing saved" {
  set_time_limit(120s)
  tab = open_tab("/")
  pick_lunch(tab, "Wednesday 1")
  friend = open_tab("/?{copy_query(tab)}", browser: "friend")
  expect play_through(friend) == play_through(tab)
}

test "every fresh carton is of the latest edition, even after an old link" {
  expect copy_query(open_tab("/")).starts_with("lunch=1&deal=")
  tab = open_tab("/?lunch=3&carton=5")
  tab.set_frame_rate(5)
  flatten(tab)
  press_all(tab, "c n")
  expect copy_query(tab).starts_with("lunch=4&deal=")
  tab.visit("/?lunch=3&carton=5")
  pick_lunch(tab, "Friday 1")
  expect copy_query(tab).starts_with("lunch=13&deal=")
}
