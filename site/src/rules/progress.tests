test "progress keeps the best of each level, and finds the first gap" {
  var progress = Progress()
  expect progress.first_unsolved() == 1
  progress.record(1, 3)
  progress.record(1, 1)
  progress.record(3, 1)
  progress.record(3, 2)
  expect progress.total() == 5 and progress.first_unsolved() == 2
  for number in 1..=15 { progress.record(number, 1) }
  expect progress.total() == 18 and progress.first_unsolved() is none
}
