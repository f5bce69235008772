import ./bench { poured }
import ./glass { Spot }
import ./levels
import ./patch { Goal, Patch, read_all }
import ./release { Release }

fn reading(goal: Goal, grains: Size, limit: Size) -> Reading {
  Reading { patch: Patch { spot: Spot { column: 9, row: 9, radius: 2 }, goal, limit }, grains }
}

fn points(goal: Goal, grains: Size, limit: Size) -> Int { points_for(reading(goal, grains, limit)) }

test points {
  :darken, 0, 2300         => 0
  :darken, 2299, 2300      => 99
  :darken, 2300, 2300      => 100
  :darken, 9000, 2300      => 100
  :keep_clear, 0, 50       => 100
  :keep_clear, 50, 50      => 100
  :keep_clear, 51, 50      => 98
  :keep_clear, 200_000, 50 => 0
}

test "one grain too few in one patch of eight costs the full score" {
  met = List.filled(7, reading(:keep_clear, 0, 50))
  expect score_of(met + [reading(:darken, 2299, 2300)]) == 99
  expect score_of(met + [reading(:darken, 2300, 2300)]) == 100
}

test "each patch is rounded down before the mean is" {
  expect score_of([reading(:darken, 19, 1000), reading(:darken, 29, 1000)]) == 1
}

test "a near miss on the last puzzle scores 84%" {
  aim = Release { knot: 60, pull_x: -290, pull_y: 70, flick_x: 100, flick_y: 220 }
  readings = read_all(levels.level(12).puzzle().patches, poured(aim))
  expect readings.map(points_for) == [83, 88, 100, 94, 100, 9, 100, 100]
  expect score_of(readings) == 84
}
