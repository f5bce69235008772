import ./bench { poured }
import ./patch { are_all_met }

fn is_solved_by(puzzle: Puzzle, release: Release) -> Bool {
  are_all_met(puzzle.patches, poured(release))
}

test "each chosen puzzle has all of its patches" {
  set_time_limit(120s)
  for each in chosen {
    patches = each.puzzle().patches
    expect patches.count(patch => patch.goal == :darken) == each.dark
    expect patches.count(patch => patch.goal == :keep_clear) == each.clear
  }
}

test "a puzzle forgives a hand that's a little off, but isn't solved by the aim it starts from" {
  set_time_limit(120s)
  for number in 1..=20 {
    puzzle = level(number).puzzle()
    solution = puzzle.solution
    expect not is_solved_by(puzzle, first_aim)
    for nudge in [Vector { x: 4.0, y: 4.0 }, Vector { x: -4.0, y: 4.0 }] {
      expect is_solved_by(puzzle, solution.pulled_to(solution.pull() + nudge))
    }
  }
}

test "a puzzle has something to darken, and its patches are apart and on the glass" {
  set_time_limit(120s)
  for number in List.filled_by(52, i => 1 + i) + [1_000_000] {
    puzzle = level(number).puzzle()
    expect puzzle.patches.count(patch => patch.goal == :darken) >= min(level(number).dark, 3)
    expect is_solved_by(puzzle, puzzle.solution)
    for i, patch in puzzle.patches {
      (center, radius) = (patch.spot.center(), F64(patch.spot.radius))
      expect center.x.abs() + radius < 360.0 and center.y.abs() + radius < 260.0
      expect puzzle.patches[..i].all(other => {
        center.distance_to(other.spot.center()) > radius + F64(other.spot.radius)
      })
    }
  }
}

test "a wild puzzle's advice is true" (number: Number) {
  if number <= chosen.size { return }
  wild_level = level(number)
  expect Rhythm.all.any(rhythm => {
    wild_level.advice.contains(rhythm.label())
      and (rhythm.notch - wild_level.release.knot).abs() <= 2
  })
}

// Progress is saved by number. If one of the tests below fails, people's records now stand for
// puzzles that they never solved. So don't update the numbers: give new puzzles new ones.

fn fingerprint(earlier: Int, parts: [Int]) -> Int {
  var hash = earlier
  for part in parts { hash = (hash * 1009 + part).floor_mod(1_000_000_007) }

  hash
}

fn parts_of(release: Release) -> [Int; 5] {
  [release.knot, release.pull_x, release.pull_y, release.flick_x, release.flick_y]
}

test "every number is made from the release that it always was" {
  set_time_limit(120s)
  expect parts_of(level(13).release) == [41, 227, -210, 238, 85]
  expect parts_of(level(1_000_000).release) == [118, -223, -95, -216, 204]

  var hash = 0
  for number in 1..=1_000_000 {
    each = level(number)
    hash = fingerprint(fingerprint(hash, parts_of(each.release)), [each.dark, each.clear])
  }

  expect hash == 348_650_671
}

fn patches_of(number: Number) -> List<[Int; 5]> {
  level(number).puzzle().patches.map(patch => {
    [Int(patch.goal), patch.spot.column, patch.spot.row, patch.spot.radius, patch.limit]
  })
}

test "a puzzle has the patches that it always had" {
  set_time_limit(120s)
  (dark, clear) = (0, 1)
  expect patches_of(1) == [
    [dark, 540, 168, 26, 7800],
    [dark, 168, 348, 26, 7200],
    [clear, 600, 108, 20, 50],
    [clear, 468, 168, 20, 50],
  ]

  var hash = 0
  for number in List.filled_by(24, i => 1 + i) + [54_321, 1_000_000] {
    for patch in patches_of(number) { hash = fingerprint(hash, patch) }
  }

  expect hash == 930_555_957
}
