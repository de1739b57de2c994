import test_tabs { open_tab, wait }
import ../testing/driving { open_still }
import ../testing/reading { DrawnFace, faces_in, pictures_in }
import ../testing/watching { pictures_seen_in }

with test_tabs

// Seen head on, a picture's matrix only turns and zooms it. This allows it to lean by 40 degrees.
fn is_in_plain_view(face: DrawnFace) -> Bool {
  area = face.matrix[0] * face.matrix[3] - face.matrix[1] * face.matrix[2]
  2.0 * area > 0.965 * face.matrix[..4].sum(entry => entry * entry)
}

test "every shape of carton shows each of its sides plainly as it tumbles" {
  set_time_limit(120s)
  (level, face_count) = each((1, 6), (4, 5), (7, 6), (10, 8), (13, 8))
  tab = open_still("/?lunch={level}&carton=8")
  var seen = Set<Text>()
  for _ in 0..14 {
    for face in faces_in(tab, ".carton").filter(is_in_plain_view) { seen.add(face.picture) }
    wait(500ms)
  }

  expect seen.size == face_count
}

test "the carton bursts open with its own pictures, though it's cut like a wrong pattern" {
  tab = open_tab("/?lunch=1&carton=8")
  tab.set_frame_rate(10)
  seen = pictures_seen_in(tab, 10)
  tab.click("Flatten it!")
  wait(1500ms)
  expect Set.of(pictures_in(tab, ".carton")) == seen
  expect Set.of(pictures_in(tab, ".pattern-0")) != seen
}
