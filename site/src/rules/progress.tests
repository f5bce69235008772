test "a puzzle keeps its best result" {
  var progress = Progress {}
  progress.record(2, 3)
  expect progress.standing(2) == :helped and progress.standing(1) == :unsolved
  progress.record(2, 0)
  progress.record(2, 1)
  expect progress.standing(2) == :unaided
}

test "the next puzzle is the first that isn't solved" {
  progress = Progress { best: Map.of([1, 2, 4, 1_000_000], number => (number, Hints(0))) }
  expect progress.first_unsolved() == 3 and progress.first_unsolved(from: 4) == 5
  expect progress.first_unsolved(from: 1_000_000) == 1_000_000
}

test "progress with nothing wrong in it is read whole" (progress: Progress) {
  expect from_text(json.encode(progress)) == progress
}

test "a bad record of hints costs no other record" {
  progress = from_text(`{"best":[[1,0],[2,9]],"hinted":[[2,1],[3,9],null,[4,3]]}`)
    else panic("it can be divided")
  expect [1, 2, 3, 4].map(number => progress.hints_taken(number)) == [0, 1, 0, 3]
  expect progress.standing(1) == :unaided and progress.standing(2) == :unsolved
}
