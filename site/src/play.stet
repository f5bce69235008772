// What's on the table, and the passing of time.
import ./rules/bench { Bench, Swing }
import ./rules/lamp { Lamp }
import ./rules/levels
import ./rules/release { Release, ticks_a_second }
import ./rules/vector { Vector }

pub var bench = Bench(1)
pub var aim = levels.first_aim
pub var lamp = Lamp.amber

// The place on the glass that the funnel is over.
pub var funnel = Vector {}
var is_in_hand = false

pub live is_swinging = @bench.is_swinging()

pub fn set_aim(release: Release) { @aim = release }

pub fn start_over(release: Release) {
  @bench.sweep()
  @aim = release
}

pub fn let_go() {
  @bench.sweep()
  @bench.add(Swing { release: @aim })
  @funnel = @aim.pull()
}

pub fn let_go_or_skip() {
  if @is_swinging { @bench.finish() } else { let_go() }
}

pub fn stop() { @bench.stop() }

pub fn take_funnel() {
  @bench.stop()
  @is_in_hand = true
}

pub fn carry_funnel() { @funnel = @aim.pull() }

pub fn drop_funnel() { @is_in_hand = false }

task swing {
  run while @is_swinging

  var last_frame = await Window.next_frame()
  var ticks_due = 0.0
  loop {
    now = await Window.next_frame()
    ticks_due += seconds_between(last_frame, now) * F64(ticks_a_second)
    last_frame = now
    @bench.advance(ticks_due.to_int_clamped(0, ticks_a_second))
    ticks_due -= ticks_due.floor()
    @funnel = @bench.spout() else @funnel
  }
}

// A funnel that's neither swinging nor held sinks back to the middle.
task settle {
  run while not @is_swinging and not @is_in_hand and @funnel != Vector {}

  var last_frame = await Window.next_frame()
  while @funnel.length() > 0.5 {
    now = await Window.next_frame()
    @funnel = @funnel * (-7.0 * seconds_between(last_frame, now)).exp()
    last_frame = now
  }

  @funnel = Vector {}
}

// A hidden tab gets no frames, so a long gap counts as a short one.
fn seconds_between(last_frame: F64, now: F64) -> F64 { min(now - last_frame, 250.0) / 1000.0 }
