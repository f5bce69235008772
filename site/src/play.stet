// What's on the table, and the passing of time.
import ./rules/bench { Bench, Swing }
import ./rules/lamp { Lamp }
import ./rules/release { Release, ticks_a_second }

pub var bench = Bench(1)
pub var aim = Release { knot: 61, pull_x: -300, pull_y: 60, flick_x: 120, flick_y: 230 }
pub var lamp = Lamp.amber

pub live is_swinging = @bench.is_swinging()

pub fn let_go() {
  @bench.sweep()
  @bench.add(Swing { release: @aim })
}

task swing {
  run while @is_swinging

  var last_frame = await Window.next_frame()
  var ticks_due = 0.0
  loop {
    now = await Window.next_frame()

    // A hidden tab gets no frames, so a long gap counts as a short one.
    ticks_due += min(now - last_frame, 250.0) / 1000.0 * F64(ticks_a_second)
    last_frame = now
    @bench.advance(ticks_due.to_int_clamped(0, ticks_a_second))
    ticks_due -= ticks_due.floor()
  }
}
