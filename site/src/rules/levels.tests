import ./bench { poured }
import ./patch { are_all_met }

fn is_solved_by(puzzle: Puzzle, release: Release) -> Bool {
  are_all_met(puzzle.patches, poured(release))
}

test "each chosen puzzle has all of its patches" {
  set_time_limit(120s)
  for each in chosen {
    patches = each.puzzle().patches
    expect patches.count(patch => patch.goal == :darken) == each.dark
    expect patches.count(patch => patch.goal == :keep_clear) == each.clear
  }
}

test "a puzzle forgives a hand that's a little off, but isn't solved by the aim it starts from" {
  set_time_limit(120s)
  for number in 1..=20 {
    puzzle = level(number).puzzle()
    solution = puzzle.solution
    expect not is_solved_by(puzzle, first_aim)
    for nudge in [Vector { x: 4.0, y: 4.0 }, Vector { x: -4.0, y: 4.0 }] {
      expect is_solved_by(puzzle, solution.pulled_to(solution.pull() + nudge))
    }
  }
}

test "a puzzle has something to darken, and its patches are apart and on the glass" {
  set_time_limit(120s)
  for number in List.filled_by(52, i => 1 + i) + [1_000_000] {
    puzzle = level(number).puzzle()
    expect puzzle.patches.count(patch => patch.goal == :darken) >= min(level(number).dark, 3)
    expect is_solved_by(puzzle, puzzle.solution)
    for i, patch in puzzle.patches {
      (center, radius) = (patch.spot.center(), F64(patch.spot.radius))
      expect center.x.abs() + radius < 360.0 and center.y.abs() + radius < 260.0
      expect puzzle.patches[..i].all(other => {
        center.distance_to(other.spot.center()) > radius + F64(other.spot.radius)
      })
    }
  }
}

test "a wild puzzle's advice is true" (number: Number) {
  if number <= chosen.size { return }
  wild_level = level(number)
  expect Rhythm.all.any(rhythm => {
    wild_level.advice.contains(rhythm.label())
      and (rhythm.notch - wild_level.release.knot).abs() <= 2
  })
}
