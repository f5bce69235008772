import ./release { Release }
import ./sand { Sand }

test "a drawing that's poured again has every grain in the same cell" {
  var bench = Bench(measures)
  for (notch, ticks) in [(3, 2000), (60, 777), (119, 2000), (40, 2000)] {
    bench.add(Swing { release: Release { knot: notch, pull_x: 380, flick_y: 200 } })
    bench.advance(ticks)
    bench.stop()
  }

  var again = Drawing { swings: bench.done, lamp: :jade }.lined_up()
  again.finish()
  expect again == bench and bench.is_empty() and bench.sand.off_edge > 0
  expect pours_again(bench, :rose)
}

test "a drawing is read back from its code" (drawing: Drawing) {
  expect from_code(drawing.code()) == if drawing.swings.is_empty() { none } else { some(drawing) }
}

test "a code is refused if it's cut short, out of range or asks for too much sand" {
  whole = "_126.-380.280.600.-600.2000"
  expect from_code("moon{whole.repeat(3)}") is not none
  for code in [
    "",
    "moon",
    "neon{whole}",
    "moon{whole}_",
    "moon_1.2.3.4.5",
    "moon_127.0.0.0.0.5",
    "moon_0.381.0.0.0.5",
    "moon_0.0.0.0.0.0",
    "moon{whole.repeat(3)}_0.0.0.0.0.1",
  ] {
    expect from_code(code) is none
  }
}

// It changes if any grain is moved to another cell.
fn fingerprint(sand: Sand) -> Int {
  var hash = 0
  for cells in sand.rows {
    for grains in cells { hash = (hash * 31 + grains) % 1_000_000_007 }
  }

  hash
}

// The grains on the glass, those off the edge, and the glass's fingerprint.
fn laid_by_link(code: Str) -> (Int, Int, Int) {
  var bench = (from_code(code) else panic("the link is sound")).lined_up()
  bench.finish()
  (bench.sand.on_glass, bench.sand.off_edge, fingerprint(bench.sand))
}

// People have saved drawings and sent links, and those are only their swings. If this fails, all of
// them have changed. So don't update the numbers: old drawings need the old motion and bounce.
test laid_by_link {
  "amber_0.0.0.0.0.1"               => (100, 0, 910_033_961)
  "jade_60.310.0.0.240.2000"        => (200_000, 0, 543_497_405)
  "moon_126.-380.280.600.-600.2000" => (94_145, 105_855, 765_147_592)
}

test "a link of several swings lays the grains that it always has, down to the funnel's last" {
  code = "rose_3.-330.70.40.235.777_117.40.240.590.20.2000_61.-300.60.120.-230.1223"
    + "_0.380.0.0.400.2000"
  expect laid_by_link(code) == (564_446, 35_554, 814_082_504)
}
