fn pull(puzzle: Number, pull_x: PullX, ms: Int, others: [Try] = []) -> Try {
  Try(puzzle, Release { pull_x }, Moment.from_ms(ms), others)
}

test "a puzzle's tries come newest first, with each aim once" {
  all = [pull(1, 10, 5), pull(2, 20, 9), pull(1, 30, 7), pull(1, 10, 8), pull(1, 40, 1)]
  expect newest_first(all, 1) == [pull(1, 10, 8), pull(1, 30, 7), pull(1, 40, 1)]
  expect newest_first(all, 3).is_empty()
}

test "a new try goes on top, whatever the clock says" (
  others: List<Try>,
  aim: Release,
  now: Moment,
) {
  puzzle = others.first()?.puzzle else 1
  newest = Try(puzzle, aim, now, others)
  expect newest_first([newest] + others, puzzle).first() == newest
}

test "a try from the far future dates no other puzzle's" {
  future = [pull(1, 10, 500_000_000_000_000)]
  expect pull(1, 20, 5, others: future).made == future[0].made
  expect pull(2, 20, 5, others: future).made == 5
}

test "sound tries are read back whole" (stored: Stored) {
  expect from_text(json.encode(stored)) == stored
}

test "whatever is wrong with a stored try, it's dropped and the others stay" {
  whole = `{"puzzle":1,"made":7,"knot":0,"pull_x":30,"pull_y":0,"flick_x":0,"flick_y":0}`
  bad = each(
    "null",
    "7",
    `"\ud800"`,
    "[]",
    `{}`,
    "1e999",
    "[".repeat(500) + "]".repeat(500),
    whole.replace(`"knot":0`, `"knot":999`),
    whole.replace(`"knot":0,`, ""),
    whole.replace(`"knot":0`, `"knot":0,"knot":1`),
    whole.replace(`"puzzle":1`, `"puzzle":0`),
    whole.replace(`"made":7`, `"made":9223372036854775807`),
    whole.replace("30", "30.5"),
  )

  text = `{"tries":[` + [bad, whole, bad, whole.replace("30", "40"), bad].join(",") + "]}"
  expect from_text(text) == Stored { tries: [pull(1, 30, 7), pull(1, 40, 7)] }
}
