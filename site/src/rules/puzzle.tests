import ./samples { cross, lunch, spun, upright, with_turn }
import ./shapes { Shape }

fn answer_among(patterns: [Pattern]) -> Int? {
  Puzzle.of(Shape.cube.solid(), lunch, patterns).map(puzzle => puzzle.answer)
}

const wrong = with_turn(lunch, 2, 3)

test "a puzzle's answer is the one pattern that folds into its carton" {
  expect answer_among([cross(lunch), cross(wrong)]) == 0
  expect answer_among([cross(wrong), cross(wrong), cross(spun)]) == 2
}

test "there's no puzzle with no right pattern, or with two" {
  expect answer_among([]) is none
  expect answer_among([cross(wrong)]) is none
  expect answer_among([cross(wrong), cross(wrong)]) is none
  expect answer_among([cross(lunch), cross(wrong), cross(spun)]) is none
}

test "there's no puzzle with a pattern that's missing a face" {
  scrap = Pattern { net: Net(Shape.cube.solid(), 0), prints: wrong }
  expect answer_among([cross(lunch), scrap]) is none
}

test "there's no puzzle without a wrong pattern" { expect answer_among([cross(lunch)]) is none }

test "there's no puzzle with a print too many or too few" {
  odd = each(lunch + [lunch[0]], lunch[..5].list())
  expect answer_among([cross(odd), cross(wrong)]) is none
  expect Puzzle.of(Shape.cube.solid(), odd, [cross(lunch), cross(wrong)]) is none
}

test "there's no puzzle with a pattern that was cut from another solid" {
  expect Puzzle.of(Shape.juice_box.solid(), lunch, [cross(lunch), cross(wrong)]) is none
}

test "the same patterns make a puzzle with each as the lunch" {
  puzzles = with_each_answer(Shape.cube.solid(), [cross(lunch), cross(wrong)]) else []
  expect puzzles.map(puzzle => (puzzle.prints, puzzle.answer)) == [(lunch, 0), (wrong, 1)]
}

test "patterns are refused if only some of them could be the lunch" {
  all_orange = upright([:orange, :orange, :orange, :orange, :orange, :orange])
  one_fish = upright([:orange, :orange, :orange, :orange, :orange, :fish])
  patterns = each([lunch, wrong, wrong].list(), [all_orange, one_fish].list()).map(cross)
  expect Puzzle.of(Shape.cube.solid(), patterns[0].prints, patterns) is not none
  expect with_each_answer(Shape.cube.solid(), patterns) is none
}
