// Says what's wrong at the corner that gives a pattern away.
import ./carton { looks_alike, seen_from }
import ./pictures { Print }
import ./puzzle { Choice, Puzzle }

// One face at that corner, and the carton's face that it's lined up with.
pub data Pairing { face: Size, print: Print, original_face: Size, original: Print }

pub fn Pairing.is_fault(self) -> Bool { not @print.looks_like(@original) }

// This is empty for the right choice.
pub fn pairings(puzzle: Puzzle, choice: Choice) -> List<Pairing> {
  // Nobody is told that their choice is wrong without being shown a face that differs.
  claim if puzzle.choices.has(choice) {
    result.any(pairing => pairing.is_fault()) == (choice.giveaway is not none)
  }

  var found = List<Pairing>()
  for at, side in puzzle.solid.sides {
    invariant if puzzle.choices.has(choice) {
      found.any(pairing => pairing.is_fault()) == any earlier in 0..at {
        puzzle.solid.sides[earlier].corner == choice.giveaway
          and not looks_alike(
            puzzle.solid, choice.pattern.prints, puzzle.prints, choice.rotation, earlier,
          )
      }
    }

    if side.corner != choice.giveaway { continue }
    found.push(Pairing {
      face: side.face,
      print: seen_from(puzzle.solid, choice.pattern.prints, at),
      original_face: puzzle.solid.sides[choice.rotation[at]].face,
      original: seen_from(puzzle.solid, puzzle.prints, choice.rotation[at]),
    })
  }

  found
}

// The corner of the carton that the giveaway is lined up with.
pub fn original_corner(puzzle: Puzzle, choice: Choice) -> Size? {
  side = try puzzle.solid.sides.find_where(side => side.corner == choice.giveaway)
  puzzle.solid.sides[choice.rotation[side]].corner
}

pub fn explain(pairings: [Pairing]) -> Text {
  var landmarks = List<Text>()
  for pairing in pairings {
    if not pairing.is_fault() { landmarks.push_unique("the {pairing.print.picture.noun}") }
  }

  faults = pairings.filter(pairing => pairing.is_fault()).map(fault => describe(fault, pairings))
  place = if landmarks.is_empty() { "" } else { ", next to {in_a_row(landmarks)}" }
  "Look at the ringed corner{place}. {faults.join(" ")}"
}

fn describe(fault: Pairing, at_corner: [Pairing]) -> Text {
  (found, wanted) = (fault.print.picture, fault.original.picture)
  has_twin = at_corner.count(pairing => pairing.print.picture == found) > 1
  name = if has_twin { "outlined {found.noun}" } else { Text(found.noun) }
  if found != wanted {
    return "The {wanted.noun} should be where you see the {name}."
  }

  hours = fault.print.turn_to(fault.original)
  direction = if hours.abs() == 6 {
    ""
  } else if hours < 0 {
    " clockwise"
  } else {
    " counterclockwise"
  }

  "The {name} would need {fraction(hours.abs())}{direction} to match."
}

table fraction(hours: Int) -> Str {
  2    => "a sixth of a turn"
  3    => "a quarter turn"
  4    => "a third of a turn"
  6    => "a half turn"
  else => "a slight turn"
}

fn in_a_row(names: [Text]) -> Text {
  last = names.size - 1
  if last == 0 { names[0] } else { "{names[..last].join(", ")} and {names[last]}" }
}
