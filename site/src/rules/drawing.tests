import ./release { Release }

test "a drawing that's poured again has every grain in the same cell" {
  var bench = Bench(measures)
  for (notch, ticks) in [(3, 2000), (60, 777), (119, 2000), (40, 2000)] {
    bench.add(Swing { release: Release { knot: notch, pull_x: 380, flick_y: 200 } })
    bench.advance(ticks)
    bench.stop()
  }

  var again = Drawing { swings: bench.done, lamp: :jade }.lined_up()
  again.finish()
  expect again == bench and bench.is_empty() and bench.sand.off_edge > 0
}
