import test_tabs { css }
import ../testing/driving { open_after, press_all }
import ../testing/measuring { expect_faces_clear, expect_letters_at_home, is_inside }

with test_tabs

test "no letter lies on a face on a phone, before a miss or after" {
  (query, miss, width, height) =
    each(("lunch=3&carton=234", "a", 568, 320), ("lunch=2&carton=582", "b", 390, 750))
  tab = open_after(query, "f")
  tab.resize(width, height)
  expect_faces_clear(tab)
  press_all(tab, "{miss} escape")
  expect tab.count(css(".wrong")) == 1 and tab.count(css(".spare")) == 1
  expect_faces_clear(tab)
}

// After these keys the answer has its tick, each letter before it has a cross, and the spare is
// out.
const try_all = "f a escape b escape c escape d escape"

const screens = [
  (320, 260), (320, 568), (360, 640), (390, 750), (480, 600), (568, 320), (640, 700), (800, 380),
  (768, 1024), (1280, 600), (1400, 260), (1400, 1900), (1920, 1080),
]

test "on every shape and screen, each letter is off the faces and plainly with its own pattern" {
  set_time_limit(5m)
  tab = open_after("lunch={each(2, 3, 5, 9, 11, 12, 15)}&deal=1", each("f", try_all))
  for (width, height) in screens {
    tab.resize(width, height)
    expect_faces_clear(tab)
    expect_letters_at_home(tab)
  }
}

test "patterns that have been cut anew are whole and apart, with their letters off the faces" {
  set_time_limit(5m)
  tab = open_after("lunch={each(3, 5, 9, 11, 15)}&deal=1", "f l s")
  for letter in ["a", "b", "c", "d"] {
    press_all(tab, "{letter} e j e e j shift+e shift+e j e e e e j")
  }

  press_all(tab, "escape {each("", try_all)}")
  for (width, height) in screens {
    tab.resize(width, height)
    expect_faces_clear(tab)
    expect_letters_at_home(tab)
    (faces, road) = (tab.bounding_boxes(css(".pattern .board")), tab.bounding_box(css(".road")))
    patterns = faces.chunks(faces.size / 4)
    for at, own in patterns {
      expect own.all(face => is_inside(face, road))
      expect not faces[..at * own.size].any(other => own.any(face => face.overlaps(other)))
    }
  }
}

// The widths of a face are those that it had when the letters took up no room.
test "making room for the letters shrinks a phone's patterns by a tenth at most" {
  set_time_limit(120s)
  (query, keys, on_its_side, upright) = each(
    ("lunch=3&carton=234", "f", 38.4, 52.3),
    ("lunch=3&carton=234", "f p", 27.8, 45.3),
    ("lunch=3&carton=234", try_all, 27.8, 40.0),
    ("lunch=2&carton=582", "f", 38.4, 52.3),
    ("lunch=2&carton=582", "f p", 38.4, 45.3),
    ("lunch=2&carton=582", try_all, 38.4, 40.0),
  )
  tab = open_after(query, keys)
  for (width, height, before) in [(568, 320, on_its_side), (390, 750, upright)] {
    tab.resize(width, height)
    expect tab.bounding_boxes(css(".pattern .board"))[0].width >= 0.9 * before
  }
}
