import test_tabs { BrowserTab, open_tab, role, wait }
import ../reading { DrawnFace, faces_in }

with test_tabs

fn first_pattern(tab: BrowserTab) -> List<DrawnFace> {
  tab.set_frame_rate(5)
  tab.click("Flatten it!")
  wait(4s)
  faces_in(tab, ".pattern-0")
}

test "a copied link gives a friend the same puzzle" {
  tab = open_tab("/")
  tab.click("Monday 1")
  tab.click("Tuesday 2, 0 stars")
  tab.click("Copy a link to this carton")
  expect tab.is_visible("Copied a link to this carton.")
  (_, some(query)) = (tab.copied() else "").cut('?') else panic("the link has no query")
  friend = open_tab("/?{query}", browser: "friend")
  expect friend.is_visible("Tuesday 2")
  expect first_pattern(friend) == first_pattern(tab)
}

test "a link is forgotten once the player moves on" {
  tab = open_tab("/?lunch=15&carton=1")
  tab.click("Friday 3")
  tab.click("Monday 2, 0 stars")
  tab.reload()
  expect tab.is_visible("Monday 1")
}

test "a broken link starts an ordinary game" {
  query = each("lunch=16&carton=1", "lunch=0&carton=1", "lunch=5", "lunch=5&carton=pie")
  expect open_tab("/?{query}").is_visible("Monday 1")
}

test "any whole number names a carton" {
  seed = each("-1", "9223372036854775807", "-9223372036854775808")
  expect open_tab("/?lunch=5&carton={seed}").is_visible("Tuesday 2")
}

// rules/dealer.tests pins the deals themselves. This follows one from the address to the screen.
test "a link that was shared long ago still gives the same puzzle" {
  tab = open_tab("/?lunch=6&carton=123456")
  expect first_pattern(tab).map(face => face.picture).sorted()
    == ["carrot", "cupcake", "fish", "ice cream", "mushroom"]
  for (letter, turned) in [("A", "cupcake"), ("C", "carrot"), ("D", "mushroom")] {
    tab.click("Pattern {letter}")
    wait(4s)
    expect tab.has_text(role(:status), "The {turned} would need")
    tab.click("Try again")
  }

  tab.click("Pattern B")
  wait(4s)
  expect tab.has_text(role(:status), "That's your lunch!")
}
