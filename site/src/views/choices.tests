import test_tabs { BrowserTab, css }
import ../reading { open_still }

with test_tabs

fn open_after(query: Str, keys: Str) -> BrowserTab {
  tab = open_still("/?{query}")
  for key in keys.words() { tab.press(key) }
  tab
}

// This goes by the box round each face, so it asks for a little more room than is needed.
fn expect_faces_clear(tab: BrowserTab) {
  faces = tab.bounding_boxes(css(".board"))
  for tag in tab.bounding_boxes(css(".tag")) { expect not faces.any(face => face.overlaps(tag)) }
}

test "no letter lies on a face on a phone, before a miss or after" {
  (query, miss, width, height) =
    each(("lunch=3&carton=234", "a", 568, 320), ("lunch=2&carton=582", "b", 390, 750))
  tab = open_after(query, "f")
  tab.resize(width, height)
  expect_faces_clear(tab)
  for key in [miss, "escape"] { tab.press(key) }
  expect tab.count(css(".wrong")) == 1 and tab.count(css(".spare")) == 1
  expect_faces_clear(tab)
}
