test "a puzzle keeps its best result" {
  var progress = Progress {}
  progress.record(2, 3)
  expect progress.standing(2) == :helped and progress.standing(1) == :unsolved
  progress.record(2, 0)
  progress.record(2, 1)
  expect progress.standing(2) == :unaided
}

test "the next puzzle is the first that isn't solved" {
  progress = Progress { best: Map.of([1, 2, 4, 1_000_000], number => (number, Hints(0))) }
  expect progress.first_unsolved() == 3 and progress.first_unsolved(from: 4) == 5
  expect progress.first_unsolved(from: 1_000_000) == 1_000_000
}

test "progress with nothing wrong in it is read whole" (progress: Progress) {
  expect from_text(json.encode(progress)) == progress
}
