import random
import ./levels
import ./release { Release }

fn attempt_at(aim: Release, ms: Int = 0) -> Try { Try(1, aim, Moment.from_ms(ms), []) }

test "a row takes nothing from the same aim on another puzzle" {
  attempt = attempt_at(Release { pull_x: 270, pull_y: -130 })
  first = Row(levels.level(1).puzzle(), attempt, [])
  second = levels.level(2).puzzle()
  expect first.score == 100 and Row(second, attempt, [first]) == Row(second, attempt, [])
}

test "dropping tries after each one gives the list that keeping them all would" {
  set_time_limit(2m)
  puzzle = levels.level(1).puzzle()

  // Most of these score 50%, and two pairs tie at 93% and 100%.
  aims = List.filled_by(12, n => Release { pull_x: n })
    + [(270, -100), (-270, 100), (270, -130), (-270, 130)].map(((pull_x, pull_y)) => Release {
      pull_x,
      pull_y,
    })

  known = aims.map(aim => Row(puzzle, attempt_at(aim), []))

  var rng = random.new(1)
  for _ in 0..40 {
    var kept = List<Try>(), history = List<Int>()
    for turn in 0..40 {
      pick = rng.below(if rng.below(4) == 0 { aims.size } else { 12 })
      kept = trimmed([attempt_at(aims[pick], ms: turn / 3)] + kept, 1, puzzle, known)
      rows = rows_for(kept, 1, puzzle, known)

      // The model has every aim that was ever poured, with the newest first.
      history = [pick] + history.filter(other => other != pick)
      var best = pick
      for other in history {
        if known[other].score > known[best].score { best = other }
      }

      var expected = history.first_items(10).list()
      if not expected.has(best) { expected.push(best) }
      expect kept.map(attempt => attempt.aim()) == expected.map(index => aims[index])
      expect find_best(rows) == expected.find(best)
    }
  }
}
