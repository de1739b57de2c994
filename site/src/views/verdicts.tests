// Folds every pattern of every level, and reads the verdict back from the drawings.
import math { tau }
import test_tabs { BrowserTab, css }
import ../rules/dealer { Edition, deal }
import ../rules/faults { pairings }
import ../rules/levels { LevelNumber, level }
import ../rules/puzzle { Choice, Puzzle }
import ../testing/driving { open_after, open_still, press_all }
import ../testing/reading {
  DrawnFace, are_near, attribute_of, creases, faces_in, letters, name_among, numbers, period,
}
import ../testing/scoring { saved_stars, saved_with }

with test_tabs

// An attribute's numbers, for each element of one class in a figure.
fn read_all(tab: BrowserTab, figure: Str, class: Str, attribute: Str) -> List<List<F64>> {
  List.filled_by(tab.count(css("{figure} {class}")), index => {
    numbers(attribute_of(tab, "{figure} :nth-child({index + 1} of {class})", attribute))
  })
}

fn touches(face: DrawnFace, point: [F64]) -> Bool {
  face.corners.chunks(2).any(corner => are_near(corner, point))
}

// What the page should say of two faces that are drawn in the same place, if they differ.
fn remark(found: DrawnFace, wanted: DrawnFace, at_corner: [DrawnFace]) -> Text? {
  name = name_among(found.picture, at_corner)
  if found.picture != wanted.picture {
    return "The {wanted.picture} should be where you see the {name}."
  }

  // This is the angle between the pictures' right-hand sides, in the face's own plane. The screen's
  // y points down, so it's clockwise.
  (have, want) = (found.matrix, wanted.matrix)
  angle = (have[0] * want[1] - have[1] * want[0]).atan2(want[0] * have[3] - want[1] * have[2])
  repeat = period(found.picture)
  clockwise = (angle * 12.0 / tau).round().to_int_clamped().floor_mod(repeat)
  if clockwise == 0 { return none }

  // Where it's as far one way as the other, the page says counterclockwise.
  shortest = if clockwise * 2 < repeat { clockwise } else { clockwise - repeat }
  "The {name} would need {turn_in_words(shortest)} to match."
}

table turn_in_words(clockwise_hours: Int) -> Str {
  2    => "a sixth of a turn clockwise"
  3    => "a quarter turn clockwise"
  4    => "a third of a turn clockwise"
  -6   => "a half turn"
  -4   => "a third of a turn counterclockwise"
  -3   => "a quarter turn counterclockwise"
  -2   => "a sixth of a turn counterclockwise"
  else => "a turn that's too small to be fair"
}

fn expect_match(tab: BrowserTab) {
  (folded, original) = (faces_in(tab, ".refolded"), faces_in(tab, ".original"))
  expect folded.size >= 3 and folded.size == original.size
  for face in folded { expect remark(face, beside(face, original), folded) is none }
  expect tab.count(css(".ring, .fault")) == 0 and tab.texts(css(".sign")) == ["="]
}

// The other carton's face that's drawn in the same place.
fn beside(face: DrawnFace, others: [DrawnFace]) -> DrawnFace {
  others.first_where(other => face.corners.chunks(2).all(corner => touches(other, corner)))
    else panic("the two cartons aren't lined up")
}

fn expect_giveaway(tab: BrowserTab, puzzle: Puzzle, choice: Choice) {
  // Each face at the corner carries a ring, on both cartons, and all of the rings are at one point.
  sides = puzzle.solid.sides.filter(side => side.corner == choice.giveaway)
  rings = [".refolded", ".original"].map(figure => read_all(tab, figure, ".ring", "transform"))
  expect rings.all(found => found.size == sides.size)
  point = rings[0][0]
  expect rings.flatten().all(ring => are_near(ring, point))

  // That's the corner that has been proved to be nowhere on the original.
  ringed = faces_in(tab, ".refolded").filter(face => touches(face, point))
  expect ringed.map(face => face.picture).sorted()
    == sides.map(side => Text(choice.pattern.prints[side.face].picture.noun)).sorted()

  // Just those of its faces that look different are outlined and spoken of.
  original = faces_in(tab, ".original")
  faults = ringed.filter(face => remark(face, beside(face, original), ringed) is not none)
  expect not faults.is_empty() and tab.texts(css(".sign")) == ["≠"]
  partners = faults.map(face => beside(face, original))
  for (figure, faces) in [(".refolded", faults), (".original", partners)] {
    outlines = read_all(tab, figure, ".fault", "points")
    expect outlines.size == faults.size
    expect faces.all(face => outlines.any(outline => are_near(outline, face.corners)))
  }

  said = tab.texts(css("footer p"))[0].replace(". ", ".\n").lines()[1..].map(line => Text(line))
  remarks = faults.filter_map(face => remark(face, beside(face, original), ringed))
  expect said.sorted() == remarks.sorted()
}

fn fold_every_pattern(edition: Edition, number: LevelNumber, seed: Int) {
  tab = open_still("/?lunch={number}&{if edition == :first { "carton" } else { "deal" }}={seed}")
  puzzle = deal(edition, level(number), seed)
  tab.press("f")
  for at, choice in puzzle.choices {
    on_the_road = creases(tab, ".pattern-{at}")
    tab.click("Pattern {letters[at]}")
    if at == puzzle.answer { expect_match(tab) } else { expect_giveaway(tab, puzzle, choice) }

    // Unfolded, it's the very pattern that was picked.
    tab.type("Fold", "0")
    expect creases(tab, ".refolded") == on_the_road
    tab.press("escape")
  }

  // The stars went to this level, and no other.
  stars = if puzzle.answer == 0 { 3 } else { 1 }
  expect saved_stars(tab) == saved_with(number, stars)
}

test "on every level, the rings, the outlines and the words show what really differs" {
  set_time_limit(5m)
  fold_every_pattern(each(Edition.all), each(1..=15), 8)
}

test "the words name both differences at a corner that has two" {
  set_time_limit(120s)
  (number, seed) = each((4, 4), (5, 4), (7, 0))
  puzzle = deal(:second, level(number), seed)
  expect puzzle.choices.any(choice => pairings(puzzle, choice).count(it => it.is_fault()) == 2)
  fold_every_pattern(:second, number, seed)
}

test "the original is turned to meet a pattern that's most like it another way up" {
  set_time_limit(120s)
  (number, seed) = each((3, 36), (5, 34), (8, 31))
  expect deal(:second, level(number), seed).choices.any(choice => choice.rotation[0] != 0)
  fold_every_pattern(:second, number, seed)
}

// The words, the rings and the faces of a pattern that has just folded up.
fn verdict_on(tab: BrowserTab, key: Str) -> (List<Text>, List<List<F64>>, List<DrawnFace>) {
  tab.press(key)
  (
    tab.texts(css("h2, footer p, .sign")),
    read_all(tab, ".refolded", ".ring", "transform"),
    faces_in(tab, ".refolded"),
  )
}

test "a pattern that's been cut anew gets the verdict that it would have had, and unfolds to its cut" {
  set_time_limit(5m)
  query = "lunch={each(3, 5, 9, 11, 15)}&{each("carton", "deal")}=8"
  (untouched, recut) = (open_after(query, "f"), open_after(query, "f"))
  for key in ["a", "b", "c"] {
    press_all(recut, "l s {key} e j e e j shift+e shift+e j r")
    cut = creases(recut, ".work")
    recut.press("escape")
    (wanted, found) = (verdict_on(untouched, key), verdict_on(recut, key))
    expect found.0 == wanted.0 and are_near(found.1.flatten(), wanted.1.flatten())
    expect found.2.size == wanted.2.size
    for face in found.2 { expect remark(face, beside(face, wanted.2), found.2) is none }
    recut.type("Fold", "0")
    expect creases(recut, ".refolded") == cut
    for tab in [untouched, recut] { tab.press("escape") }
  }
}
