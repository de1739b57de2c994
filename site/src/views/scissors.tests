import test_tabs { css, open_blank_tab, open_tab }
import ../testing/driving { bench_drawing, click_at, click_edge, cube, open_after, press_all }
import ../testing/reading { bearing, face_with, faces_in, line_of, marked, where_marked }
import ../testing/scoring { stars_shown }
import ../testing/watching { study }

with test_tabs

test "without the scissors, nothing shows which edges meet" {
  tab = open_after(cube, "f l d e shift+e")
  click_edge(tab, "fish", :up)
  expect tab.count(css(".mark, .cut")) == 0 and not tab.has_text(css("footer"), "meet")
  expect not tab.is_visible("Next edge")
}

test "the scissors bring no spare, and mark the fish's nose with the pear's stalk" {
  tab = open_after(cube, "f l d")
  tab.click("Scissors and tape (costs a star)")
  expect tab.count(css(".spare, .mark")) == 0 and tab.count(css(".cut")) == 14
  expect tab.is_focused("Next edge")
  click_edge(tab, "fish", :up)
  expect where_marked(tab, "selected") == ("fish", :up)
  expect where_marked(tab, "partner") == ("pear", :down)
  expect tab.texts(css("footer p")) == ["The fish and the pear meet at the marked edges."]

  // The marks turn with the pattern, and don't follow to another.
  press_all(tab, "r r r d")
  expect where_marked(tab, "selected") == ("fish", :right)
  press_all(tab, each("a", "a d", "i", "escape l d"))
  expect tab.count(css(".mark")) == 0 and tab.is_visible("Next edge")
}

test "where twins meet, the words tell them apart" {
  tab = open_after("lunch=12&deal=11", "f l s e")
  expect tab.texts(css("footer p")) == ["The carrot and the other carrot meet at the marked edges."]
}

test "a press far from any edge selects none" {
  tab = open_after(cube, "f l s e")
  face = face_with(tab, ".work", "cherries")
  expect tab.count(css(".mark")) == 2
  click_at(tab, face.matrix[4] - 150.0, face.matrix[5])
  expect tab.count(css(".mark")) == 0
}

test "the scissors and a peek cost one star between them, and each button says what it costs" {
  set_time_limit(120s)
  (keys, price, stars) = each(
    ("l", "costs a star", 3),
    ("l s", "free", 2),
    ("l p", "free", 2),
    ("l s p", "free", 2),
    ("p l s", "free", 2),
    ("l s i escape l", "free", 2),
    ("a escape l", "free", 1),
    ("a escape l s", "free", 1),
    ("l s f escape l", "free", 1),
    ("d escape l", "free", 3),
    ("d escape l s", "free", 3),
  )
  tab = open_after(cube, "f {keys}")
  has_spare = keys.words().any(key => key is "p" | "a" | "d" | "f")
  expect tab.count(css(".spare")) == if has_spare { 1 } else { 0 }
  expect tab.is_visible("Peek ({price})") == not has_spare
  expect tab.is_visible("Scissors and tape ({price})") == not keys.words().any(key => key == "s")
  press_all(tab, "d f")
  expect stars_shown(tab) == stars
}

test "the scissors can't be taken up on the road" {
  expect stars_shown(open_after(cube, "f s d")) == 3
}

test "each pair of marked edges was seen to meet on the carton, and the words name them" {
  set_time_limit(5m)
  (lunch, edge_count, cut_count) =
    each((3, 12, 14), (6, 9, 10), (9, 12, 14), (11, 12, 10), (14, 18, 22))
  tab = open_tab("/?lunch={lunch}&deal=5")
  seen = study(tab, edge_count)
  tab.set_reduced_motion(true)

  // Trying each pattern finds the right one.
  press_all(tab, "f a escape b escape c escape d escape")
  press_all(tab, "l s {tab.texts(css(".pattern.right"))[0].lower_ascii()}")
  faces = faces_in(tab, ".work")
  found = List.filled_by(cut_count, _ => {
    tab.press("e")
    (here, there) = (marked(tab, faces, "selected"), marked(tab, faces, "partner"))
    expect tab.has_text(css("footer p"), "The {here.0.picture} and the {there.0.picture} meet")
    "{bearing(here.0, here.1)} meets {bearing(there.0, there.1)}"
  })

  expect Set.of(found).size == cut_count and found.all(meeting => seen.has(meeting))
}

test "each of a tube's 22 cut edges can be selected by keys alone, and by a tap on a phone" {
  set_time_limit(120s)
  tab = open_blank_tab()
  tab.add_touch_screen()
  tab.set_reduced_motion(true)
  (width, height) = each((390, 750), (320, 260))
  tab.resize(width, height)
  tab.visit("/?lunch=14&deal=5")
  press_all(tab, "f l s")
  lines = List.filled_by(22, _ => {
    tab.press("e")
    line_of(tab, "selected")
  })

  expect Set.of(lines.map(line => "{line[0]} {line[1]}")).size == 22
  press_all(tab, "e shift+e shift+e")
  expect line_of(tab, "selected") == lines[20]
  for line in lines {
    tab.finger_down(bench_drawing, (line[0] + line[2]) / 2.0, (line[1] + line[3]) / 2.0)
    tab.finger_up()
    expect line_of(tab, "selected") == line
  }
}
