import ./glass { Cell }
import ./patch { read_all }

const ring = Release { pull_x: 240, flick_y: 220 }

test "a patch is met at exactly its limit" {
  spot = Spot { column: 9, row: 9, radius: 2 }
  patches = [Patch { spot, goal: :darken, limit: 2 }, Patch { spot, goal: :keep_clear, limit: 2 }]
  var sand = Sand(3)
  for expected in [[false, true], [true, true], [true, false]] {
    if sand.in_funnel > 0 { sand.drop_grain(Cell { column: 9, row: 10 }) }
    expect read_all(patches, sand).map(reading => reading.is_met()) == expected
    expect are_all_met(patches, sand) == (expected == [true, true])
  }
}

test "a ring's dark patches are on the ring, and its first clear patch is in the hole" {
  puzzle = Puzzle(ring, 3, 1)
  expect puzzle.patches.map(patch => patch.goal) == [:darken, :darken, :darken, :keep_clear]
  distances = puzzle.patches.map(patch => patch.spot.center().length())
  expect distances[..3].all(distance => 90.0 < distance < 240.0)

  // The ring shrinks to a radius of about 85, so this is well inside it.
  expect distances[3] < 30.0
}

test "a puzzle isn't solved by clean glass, or by a swing of another shape" {
  puzzle = Puzzle(ring, 3, 1)
  expect are_all_met(puzzle.patches, poured(ring))
  expect not are_all_met(puzzle.patches, Sand(1))
  expect not are_all_met(puzzle.patches, poured(Release { ..ring, knot: 60 }))
}

test "nobody is asked to darken a place that the release left bare" {
  puzzle = Puzzle(Release {}, 5, 0)
  expect puzzle.patches.size == 1 and puzzle.patches[0].spot.center().length() < 30.0
}

// The limit of a patch that's marked on a heap of this many grains.
fn limit_on(grains: sand.Grains, goal: Goal) -> Int? {
  var heap = Sand(grains)
  while heap.in_funnel > 0 { heap.drop_grain(Cell { column: 9, row: 9 }) }
  patch_that_fits(heap, Spot { column: 9, row: 9, radius: 2 }, goal)?.limit
}

test limit_on {
  181, :darken    => none
  182, :darken    => 100
  1999, :darken   => 1000
  2000, :darken   => 1100
  50, :keep_clear => 50
  51, :keep_clear => none
}

test "a puzzle with nothing to darken is refused" {
  expect Puzzle(ring, 0, 0) fails NothingToDarken {}
  expect Puzzle(ring, 0, 3) fails NothingToDarken {}
  expect Puzzle(ring, 1, 0).patches.size == 1
}

test "a puzzle's release solves it in play, whatever was being poured before" {
  puzzle = Puzzle(ring, 3, 1)
  var messy = Bench(1)
  messy.let_go(Release { pull_x: 20 }, keeps_sand: false)
  messy.advance(700)
  expect is_solved_in_play(puzzle, messy, [3, 0, 900])
  expect is_solved_in_play(puzzle, messy, List.filled(300, Size(7)))
}
