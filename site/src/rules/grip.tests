const aim = Release { knot: 120, pull_x: -200, pull_y: 100, flick_y: -400 }

fn dragged(from: Vector, to: Vector) -> Release {
  Hold(grip_at(from, aim, 24.0), from, aim, Vector {}).aim_at(to)
}

test "each handle changes only its own part of the aim" {
  expect dragged(Vector { y: -187.0 }, Vector { x: 50.0, y: -248.4 }) == Release { ..aim, knot: 60 }
  expect dragged(Vector { x: -195.0, y: 100.0 }, Vector { x: 5.0, y: 30.0 })
    == Release { ..aim, pull_x: 0, pull_y: 30 }
  expect dragged(Vector { x: -200.0, y: -44.0 }, Vector { x: -106.0, y: 100.0 })
    == Release { ..aim, flick_x: 200, flick_y: 0 }
}

test "an arrow that's dragged back to its ring has no flick" {
  expect dragged(Vector { x: -200.0, y: -44.0 }, Vector { x: -190.0, y: 80.0 }).flick() == Vector {}
}

test "the funnel comes to the pointer, unless it's picked up by its body" {
  to = Vector { x: 150.0, y: 60.0 }
  expect dragged(Vector { x: 200.0, y: 200.0 }, to)
    == Release { knot: 120, pull_x: 150, pull_y: 60 }
  expect dragged(Vector { y: -60.0 }, to) == Release { knot: 120, pull_x: 150, pull_y: 120 }
}

test "a handle that's picked up and not moved changes nothing" (start: Release) {
  pointer = layout.arrow_handle(start)
  for grip in [Grip.knot, Grip.mark, Grip.arrow] {
    expect Hold(grip, pointer, start, Vector {}).aim_at(pointer) == start
  }
}

test "the arrow's handle is always in the picture" (release: Release) {
  handle = layout.arrow_handle(release) - layout.top_left
  expect 10.0 < handle.x < layout.width - 10.0 and 10.0 < handle.y < layout.height - 10.0
}
