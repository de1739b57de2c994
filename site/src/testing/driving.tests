// Opens the page and works its controls.
//
// The page tests' shared helpers are all in this folder, so no feature's tests import another's.
// - reading.tests reads the drawings' numbers back.
// - measuring.tests checks where the style sheets put things on the screen.
// - scoring.tests reads the stars.
// - watching.tests looks at a puzzle from all sides, as a player would.
// - answers.tests asks the dealer which pattern is right. It alone uses the game's own code.
import test_tabs { BrowserTab, css, open_blank_tab, wait }
import ./reading { Way, face_with, middle_of_side, sides_of }

// D is right, and on A the fish faces right, as it was drawn.
pub const cube = "lunch=3&deal=5"

// Opens a link with the animations skipped.
pub fn open_still(address: Str) -> BrowserTab {
  tab = open_blank_tab()
  tab.set_reduced_motion(true)
  tab.visit(address)
  tab
}

// Opens a link's query in the same way, and presses each of the keys.
pub fn open_after(query: Str, keys: Str) -> BrowserTab {
  tab = open_still("/?{query}")
  press_all(tab, keys)
  tab
}

pub fn press_all(tab: BrowserTab, keys: Str) {
  for key in keys.words() { tab.press(key) }
}

// Presses "Flatten it!", and waits until the steamroller has gone.
pub fn flatten(tab: BrowserTab) {
  tab.click("Flatten it!")
  wait(4s)
}

// Clicks a pattern on the road, and waits for its verdict.
pub fn choose_pattern(tab: BrowserTab, letter: Str) {
  tab.click("Pattern {letter}")
  wait(4s)
}

pub const menu_button = css("header [aria-haspopup]")

// Picks a lunch such as "Friday 2" from the menu, which has to show these stars for it.
pub fn pick_lunch(tab: BrowserTab, lunch: Str, stars: Int = 0) {
  tab.click(menu_button)
  tab.click("{lunch}, {stars.with_noun("star", "stars")}")
  expect tab.has_text(menu_button, lunch)
}

// Opens the menu to look for a label or a line, and closes it again.
pub fn menu_has(tab: BrowserTab, label: Str) -> Bool {
  tab.click(menu_button)
  is_there = tab.is_visible(label)
  tab.click("Close")
  is_there
}

// Presses the link button, and returns what follows the link's question mark.
pub fn copy_query(tab: BrowserTab) -> Text {
  tab.click("Copy a link to this carton")
  (_, some(query)) = (tab.copied() else "").cut('?') else panic("the link has no query")
  query
}

pub const bench_drawing = css(".work svg")

// Clicks the edge of a face that's farthest one way.
pub fn click_edge(tab: BrowserTab, picture: Str, way: Way) {
  face = face_with(tab, ".work", picture)
  spot = sides_of(face).map(side => middle_of_side(face, side)).max_by(it => match way {
    :up => -it.y
    :down => it.y
    :left => -it.x
    :right => it.x
  }) else panic("the face has no side")

  click_at(tab, spot.x, spot.y)
}

// Clicks a point of the bench, given in its drawing's own units.
pub fn click_at(tab: BrowserTab, x: F64, y: F64) {
  tab.point_at(bench_drawing, x, y)
  tab.pointer_down()
  tab.pointer_up()
}
