test "the funnel starts where it was pulled to" (release: Release) {
  expect release.place_at(0) == release.pull()
}

// Counts the times that one coordinate changes sign in six whole swings.
fn crossings(release: Release, coordinate: fn(Vector) -> F64) -> Int {
  var count = 0
  for tick in 0..6 * ticks_a_swing {
    was_positive = coordinate(release.place_at(tick)) > 0.0
    if was_positive != (coordinate(release.place_at(tick + 1)) > 0.0) { count += 1 }
  }

  count
}

test "sliding the knot down quickens the sideways swing, and leaves the other alone" {
  for (notch, sideways) in [(0, 12), (40, 16), (60, 18), (120, 24)] {
    release = Release { knot: notch, pull_x: 200, pull_y: 100 }
    expect crossings(release, place => place.x) == sideways
    expect crossings(release, place => place.y) == 12
  }
}

test "each swing is smaller than the one before" {
  release = Release { pull_y: 200 }
  for swing in 0..12 {
    before = release.place_at(swing * ticks_a_swing).y
    expect 0.9 * before < release.place_at((swing + 1) * ticks_a_swing).y < 0.95 * before
  }
}

test "the funnel leaves at the speed of its flick, wherever the knot is" (notch: Knot) {
  speed = Vector { x: 800.0, y: -400.0 }
  release = Release { knot: notch }.flicked(flick_for_speed(speed))
  expect (release.place_at(1) * F64(ticks_a_second)).distance_to(speed) < 6.0
}

test "a pull or a flick that's too large is cut down" {
  release =
    Release {}.pulled_to(Vector { x: 5000.0, y: -5000.0 }).flicked(Vector { x: 3000.0, y: -4000.0 })
  expect release == Release { pull_x: 380, pull_y: -280, flick_x: 360, flick_y: -480 }
}

test "a mirrored release draws the mirror image" (release: Release, tick: u8) {
  place = release.place_at(tick)
  expect release.mirrored().place_at(tick) == Vector { x: -place.x, y: place.y }
}
