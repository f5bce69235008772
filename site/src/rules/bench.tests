import ./glass { Spot }

const diagonal = Release { pull_x: 200, pull_y: 150 }
const pretzel = Release { knot: 60, pull_x: 250, pull_y: -100, flick_y: 180 }

test "a measure lasts twenty seconds" {
  var bench = Bench(1)
  bench.add(Swing { release: diagonal })
  bench.advance(1999)
  expect bench.is_swinging() and bench.sand.in_funnel == 100
  bench.advance(50)
  expect not bench.is_swinging() and bench.is_empty() and bench.spout() is none
  expect bench.sand.on_glass == 200_000
}

test "sand lies thickest where the funnel turns, and thinnest where it's quick" {
  var bench = Bench(1)
  bench.add(Swing { release: Release { pull_x: 300 }, ticks: 150 })
  bench.finish()

  // By hand, the funnel spends 15.1 ticks over the spot where it turns, 3.8 over the one that's
  // halfway in, and 3.3 over the middle.
  for (column, expected) in [(75, 1510), (210, 380), (360, 330)] {
    expect (bench.sand.grains_in(Spot { column, row: 260, radius: 10 }) - expected).abs() <= 10
  }
}

test "a swing that's wider than the glass spills over the edge" {
  sand = poured(Release { pull_x: 380, flick_y: 400 })
  expect sand.off_edge > 20_000
  expect sand.rows.sum(cells => cells.sum()) + sand.off_edge == 200_000
}

test "the sand is the same, however the time is cut into frames" (frames: List<u8>) {
  var bench = Bench(1), whole = Bench(1)
  bench.add(Swing { release: pretzel, ticks: 40 })
  whole.add(Swing { release: pretzel, ticks: 40 })
  for ticks in frames { bench.advance(ticks % 16) }
  bench.finish()
  whole.finish()
  expect bench == whole
}

test "a whole swing that's poured in uneven frames lays the sand of one pour" {
  for release in [diagonal, pretzel, Release { knot: 126, pull_x: -380, flick_y: 600 }] {
    var bench = Bench(1), frame = 0
    bench.add(Swing { release })
    while bench.is_swinging() {
      bench.advance([2, 1, 0, 2, 25, 7][frame % 6])
      frame += 1
    }

    // Six frames take 37 ticks, so 324 take 1,998 and the next one ends the swing.
    expect frame == 325 and bench.sand == poured(release)
  }
}

test "a caught funnel keeps the rest of its sand, and the next swing gets only that" {
  var bench = Bench(1)
  bench.add(Swing { release: diagonal })
  bench.advance(300)
  bench.stop()
  bench.advance(300)
  expect bench.sand.in_funnel == 170_000

  bench.add(Swing { release: pretzel })
  bench.finish()
  expect bench.done.map(ticks_of) == [300, 1700] and bench.is_empty()

  bench.add(Swing { release: pretzel })
  expect not bench.is_swinging()
}

test "a funnel that's caught as it's let go has made no swing" {
  var bench = Bench(1)
  bench.add(Swing { release: diagonal })
  bench.stop()
  expect bench == Bench(1)
}

test "undo takes back the latest swing, even one that's under way" {
  var bench = Bench(2)
  bench.add(Swing { release: diagonal, ticks: 90 })
  bench.finish()
  before = copy bench
  for ticks in [70, 0] {
    bench.add(Swing { release: pretzel })
    bench.advance(ticks)
    bench.undo()
    expect bench == before
  }

  bench.undo()
  bench.undo()
  expect bench == Bench(2)
}

test "undo keeps the earlier swings in order, and drops those that were still to come" {
  swings = [(diagonal, 30), (pretzel, 20), (diagonal.mirrored(), 10), (pretzel, 40)].map(
    ((release, ticks)) => Swing { release, ticks: Ticks(ticks) }
  )
  var bench = Bench(1)
  bench.load(swings)
  bench.advance(55)
  bench.undo()
  expect bench.done == swings[..2] and bench.sand.in_funnel == 195_000 and not bench.is_swinging()
  expect is_undone(bench, pretzel, 2000)
}
