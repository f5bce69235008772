fn pull(puzzle: Number, pull_x: PullX, ms: Int, others: [Try] = []) -> Try {
  Try(puzzle, Release { pull_x }, Moment.from_ms(ms), others)
}

test "a puzzle's tries come newest first, with each aim once" {
  all = [pull(1, 10, 5), pull(2, 20, 9), pull(1, 30, 7), pull(1, 10, 8), pull(1, 40, 1)]
  expect newest_first(all, 1) == [pull(1, 10, 8), pull(1, 30, 7), pull(1, 40, 1)]
  expect newest_first(all, 3).is_empty()
}

test "a new try goes on top, whatever the clock says" (
  others: List<Try>,
  aim: Release,
  now: Moment,
) {
  puzzle = others.first()?.puzzle else 1
  newest = Try(puzzle, aim, now, others)
  expect newest_first([newest] + others, puzzle).first() == newest
}

test "a try from the far future dates no other puzzle's" {
  future = [pull(1, 10, 500_000_000_000_000)]
  expect pull(1, 20, 5, others: future).made == future[0].made
  expect pull(2, 20, 5, others: future).made == 5
}
