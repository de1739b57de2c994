// Looks at a puzzle from all sides, as a player would. It uses none of the game's own code.
import test_tabs { BrowserTab, css, role, wait }
import ./driving { choose_pattern, flatten }
import ./reading { DrawnFace, faces_in, letters, meetings, pictures_in }

// The pictures that come to the front of the carton in this time.
pub fn pictures_seen_in(tab: BrowserTab, seconds: Int) -> Set<Text> {
  var seen = Set<Text>()
  for _ in 0..seconds * 2 {
    wait(500ms)
    if pictures_in(tab, ".carton").last() is some(nearest) { seen.add(nearest) }
  }

  seen
}

// In the first puzzle, each wrong pattern has a picture that the carton lacks. This returns the
// letters of the right pattern and of a wrong one.
pub fn watch_and_flatten(tab: BrowserTab) -> (Text, Text) {
  tab.set_frame_rate(10)
  seen = pictures_seen_in(tab, 10)
  flatten(tab)
  right =
    [0, 1, 2].filter(at => pictures_in(tab, ".pattern-{at}").all(picture => seen.has(picture)))
  expect right.size == 1
  (letters[right[0]], letters[(right[0] + 1) % 3])
}

// Turns the carton until each of its edges has been seen.
pub fn study(tab: BrowserTab, edge_count: Int) -> Set<Text> {
  var seen = Set<Text>()
  for step in 0..80 {
    if seen.size == 2 * edge_count { return seen }
    for key in ["right", "right", if step % 8 < 5 { "right" } else { "up" }, "up"] {
      tab.press(key)
    }

    for meeting in meetings(faces_in(tab, ".carton")) { seen.add(meeting) }
  }

  panic("only {seen.size / 2} edges were seen")
}

// A puzzle as it's drawn: the carton from several sides, each pattern, and the letters that win.
pub data Seen { carton: List<List<DrawnFace>>, patterns: List<List<DrawnFace>>, right: List<Text> }

pub fn play_through(tab: BrowserTab) -> Seen {
  tab.set_frame_rate(4)
  wait(20s)
  carton = List.filled_by(8, step => {
    for _ in 0..4 {
      tab.press(if step < 4 { "right" } else { "up" })
    }

    faces_in(tab, ".carton")
  })

  flatten(tab)
  patterns = List.filled_by(tab.count(css(".pattern")), at => faces_in(tab, ".pattern-{at}"))
  right = letters[..patterns.size].filter(letter => {
    choose_pattern(tab, letter)
    is_right = tab.has_text(role(:status), "That's your lunch!")
    tab.press("escape")
    is_right
  })

  Seen { carton, patterns, right }
}
