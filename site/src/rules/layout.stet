// Where each part of the apparatus is in the picture. The glass is seen from straight above, so a
// place on it is drawn where it is. Whatever hangs over it is drawn further up, by its height.
import ./knot { Knot }
import ./release { Release }
import ./vector { Vector }

pub const width = 840.0
pub const height = 770.0
pub const top_left = Vector { x: -420.0, y: -456.0 }

// Heights above the glass.
pub const spout_height = 26.0
pub const rim_height = 74.0
pub const hook_height = 108.0
pub const beam_height = 424.0

pub fn above(place: Vector, lift: F64) -> Vector { Vector { x: place.x, y: place.y - lift } }

// The knot swings toward the player with the funnel, but the arms stop it from going sideways.
pub fn knot_place(notch: Knot, funnel: Vector) -> Vector {
  Vector { y: knot.depth(notch) * cord_length(funnel) - beam_height }
}

// The notch that's nearest to a place, while the funnel hangs still.
pub fn knot_at(place: Vector) -> Knot {
  knot.nearest_to_depth((place.y + beam_height) / cord_length(Vector {}))
}

// How long the whole cord looks, from the beam down to the funnel's hook.
fn cord_length(funnel: Vector) -> F64 { beam_height - hook_height + funnel.y }

pub fn is_on_funnel(place: Vector, funnel: Vector) -> Bool {
  place.distance_to(above(funnel, hook_height / 2.0)) < hook_height / 2.0
}

// An arrow is never shorter than this, which keeps its handle clear of the ring.
const arrow_stub = 44.0
const arrow_scale = 0.25

// With no flick, the handle rests on the side that's toward the middle.
pub fn arrow_tip(aim: Release) -> Vector {
  at_rest = Vector { x: if aim.pull_x > 0 { -1.0 } else { 1.0 } }
  direction = if aim.flick() == Vector {} { at_rest } else { aim.flick() }
  aim.pull() + direction.with_length(arrow_stub + aim.flick().length() * arrow_scale)
}

pub fn arrow_handle(aim: Release) -> Vector { kept_in_picture(arrow_tip(aim)) }

// The flick whose arrow goes this far from the ring.
pub fn flick_at(arrow: Vector) -> Vector {
  arrow.with_length(max(arrow.length() - arrow_stub, 0.0) / arrow_scale)
}

pub fn kept_in_picture(place: Vector) -> Vector {
  margin = 20.0
  Vector {
    x: place.x.clamp(top_left.x + margin, top_left.x + width - margin),
    y: place.y.clamp(top_left.y + margin, top_left.y + height - margin),
  }
}
