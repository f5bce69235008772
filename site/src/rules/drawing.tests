import ./release { Release }

test "a drawing that's poured again has every grain in the same cell" {
  var bench = Bench(measures)
  for (notch, ticks) in [(3, 2000), (60, 777), (119, 2000), (40, 2000)] {
    bench.add(Swing { release: Release { knot: notch, pull_x: 380, flick_y: 200 } })
    bench.advance(ticks)
    bench.stop()
  }

  var again = Drawing { swings: bench.done, lamp: :jade }.lined_up()
  again.finish()
  expect again == bench and bench.is_empty() and bench.sand.off_edge > 0
}

test "a drawing is read back from its code" (drawing: Drawing) {
  expect from_code(drawing.code()) == if drawing.swings.is_empty() { none } else { some(drawing) }
}

test "a code is refused if it's cut short, out of range or asks for too much sand" {
  whole = "_126.-380.280.600.-600.2000"
  expect from_code("moon{whole.repeat(3)}") is not none
  for code in [
    "",
    "moon",
    "neon{whole}",
    "moon{whole}_",
    "moon_1.2.3.4.5",
    "moon_127.0.0.0.0.5",
    "moon_0.381.0.0.0.5",
    "moon_0.0.0.0.0.0",
    "moon{whole.repeat(3)}_0.0.0.0.0.1",
  ] {
    expect from_code(code) is none
  }
}
