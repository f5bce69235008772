// How the funnel is let go, and where it swings after that.
import math { tau }
import ./knot { Knot }
import ./vector { Vector }

pub const ticks_a_second = 100

// The time of one swing toward the player and back, which the knot doesn't change.
pub const ticks_a_swing = 150

// The air takes this share of the swing's size at each tick.
const drag = 0.00048

// The funnel can be pulled a little past the edge of the glass.
pub const max_pull_x = 380
pub const max_pull_y = 280
pub const max_flick = 600

pub type PullX = Int where -max_pull_x <= it <= max_pull_x
pub type PullY = Int where -max_pull_y <= it <= max_pull_y

// A flick's strength is the number of cells that it would carry the whole cord from rest.
pub type Flick = Int where -max_flick <= it <= max_flick

// These are whole numbers, so that a release can be saved and repeated exactly.
pub data Release {
  knot: Knot = 0,
  pull_x: PullX = 0,
  pull_y: PullY = 0,
  flick_x: Flick = 0,
  flick_y: Flick = 0,
}

pub fn Release.pull(self) -> Vector { Vector { x: F64(@pull_x), y: F64(@pull_y) } }

pub fn Release.flick(self) -> Vector { Vector { x: F64(@flick_x), y: F64(@flick_y) } }

pub fn Release.pulled_to(self, place: Vector) -> Release {
  Release {
    ..self,
    pull_x: place.x.round().to_int_clamped(-max_pull_x, max_pull_x),
    pull_y: place.y.round().to_int_clamped(-max_pull_y, max_pull_y),
  }
}

// A flick that's too strong is weakened, and keeps its direction. The sliders can set a slanting
// one that's stronger than `max_flick`, and changing that one may leave it as strong.
pub fn Release.flicked(self, flick: Vector) -> Release {
  strongest = max(F64(max_flick), @flick().length())
  allowed = flick.with_length(min(flick.length(), strongest))
  Release {
    ..self,
    flick_x: allowed.x.round().to_int_clamped(-max_flick, max_flick),
    flick_y: allowed.y.round().to_int_clamped(-max_flick, max_flick),
  }
}

// The same swing with left and right exchanged.
pub fn Release.mirrored(self) -> Release {
  Release { ..self, pull_x: -@pull_x, flick_x: -@flick_x }
}

// The flick that starts the funnel at this speed, in cells a second.
pub fn flick_for_speed(speed: Vector) -> Vector {
  speed * (F64(ticks_a_swing) / F64(ticks_a_second) / tau)
}

// Where the spout is, this many ticks after the release.
pub fn Release.place_at(self, tick: Int) -> Vector {
  angle = tau * F64(tick) / F64(ticks_a_swing)
  undamped = Vector {
    x: along_axis(F64(@pull_x), F64(@flick_x), knot.rate(@knot), angle),
    y: along_axis(F64(@pull_y), F64(@flick_y), 1.0, angle),
  }

  undamped * (-drag * F64(tick)).exp()
}

// The same flick carries a quicker pendulum less far.
fn along_axis(pull: F64, flick: F64, rate: F64, angle: F64) -> F64 {
  pull * (rate * angle).cos() + flick / rate * (rate * angle).sin()
}
