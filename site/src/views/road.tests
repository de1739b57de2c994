// A player who solves puzzles from the drawings alone, by noting which pictures meet at which
// edges.
import test_tabs { css, open_tab, role, wait }
import ../testing/driving { choose_pattern, flatten, open_after }
import ../testing/reading { faces_in, letters, meetings, name_among, unmatched }
import ../testing/scoring { stars_shown }
import ../testing/watching { study }

with test_tabs

// The pattern whose creases are all edges of the carton has to be the one that wins.
fn solve_from_drawings(level: Int, face_count: Int, edge_count: Int) {
  tab = open_tab("/?lunch={level}&carton=1")
  tab.set_frame_rate(5)
  edges = study(tab, edge_count)
  flatten(tab)
  right = [0, 1, 2, 3].filter(at => {
    faces = faces_in(tab, ".pattern-{at}")
    creases = meetings(faces)
    expect faces.size == face_count and creases.size == 2 * (face_count - 1)
    creases.all(crease => edges.has(crease))
  })

  expect right.size == 1
  choose_pattern(tab, letters[right[0]])
  expect stars_shown(tab) == 3
  expect unmatched(tab, ".refolded", ".original").is_empty()
}

test "a cube can be solved from its drawings" {
  set_time_limit(120s)
  solve_from_drawings(3, 6, 12)
}

test "a wedge can be solved from its drawings" {
  set_time_limit(120s)
  solve_from_drawings(6, 5, 9)
}

test "a juice box can be solved from its drawings" {
  set_time_limit(120s)
  solve_from_drawings(9, 6, 12)
}

test "a sweets packet can be solved from its drawings" {
  set_time_limit(120s)
  solve_from_drawings(11, 8, 12)
}

test "a sweets tube can be solved from its drawings" {
  set_time_limit(120s)
  solve_from_drawings(14, 8, 18)
}

test "on the last level each wrong pattern differs by one picture, and then the week ends" {
  set_time_limit(120s)
  tab = open_tab("/?lunch=15&carton=3")
  tab.set_frame_rate(5)
  flatten(tab)
  differing = letters.map(letter => {
    tab.press(letter.lower_ascii())
    wait(4s)
    turned = unmatched(tab, ".refolded", ".original")
    expect turned == unmatched(tab, ".original", ".refolded")
    names = turned.map(picture => name_among(picture, faces_in(tab, ".refolded")))
    expect names.all(name => tab.has_text(role(:status), "The {name} would need"))
    tab.press("escape")
    turned.size
  })

  expect differing.sorted() == [0, 1, 1, 1]
  tab.click("See the week")
  expect tab.is_visible(role(:dialog, "This week's lunches"))
}

test "nothing goes wrong when someone presses things at random" {
  set_time_limit(120s)
  tab = open_tab("/?lunch={each(2, 12)}&carton=5")
  tab.set_frame_rate(5)
  tab.run_random_steps(60)
  expect tab.count(css(".road")) == 1
}

test "nothing goes wrong when someone presses things at random on the bench" {
  set_time_limit(120s)
  tab = open_after("lunch={each(5, 15)}&deal=5", "f l s e j e")
  tab.run_random_steps(60)
  expect tab.count(css(".road")) == 1
}

test "nothing goes wrong when someone presses things at random on a carton that has come back" {
  set_time_limit(120s)
  tab = open_after("", "f p l s")
  tab.reload()
  tab.run_random_steps(60)
  expect tab.count(css(".road")) == 1
}

test "every stage fits on a phone without scrolling" {
  set_time_limit(120s)
  tab = open_tab("/?lunch=9&carton=5")
  (width, height) = each((360, 700), (800, 380))
  tab.resize(width, height)
  tab.set_frame_rate(5)
  for key in ["t", "f", "l", "s", "e", "escape", "p", "l", "escape", "a"] {
    tab.press(key)
    wait(4s)
    expect not tab.overflows_horizontally(css("html"))
    expect tab.bounding_box(css("main")).height <= F64(height)
  }
}
