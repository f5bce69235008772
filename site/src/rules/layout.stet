// Where each part of the apparatus is in the picture. The glass is seen from straight above, so a
// place on it is drawn where it is. Whatever hangs over it is drawn further up, by its height.
import ./knot { Knot }
import ./vector { Vector }

pub const width = 840.0
pub const height = 770.0
pub const top_left = Vector { x: -420.0, y: -456.0 }

// Heights above the glass.
pub const spout_height = 26.0
pub const rim_height = 74.0
pub const hook_height = 108.0
pub const beam_height = 424.0

pub fn above(place: Vector, lift: F64) -> Vector { Vector { x: place.x, y: place.y - lift } }

// The knot swings toward the player with the funnel, but the arms stop it from going sideways.
pub fn knot_place(notch: Knot, funnel: Vector) -> Vector {
  Vector { y: knot.depth(notch) * cord_length(funnel) - beam_height }
}

// How long the whole cord looks, from the beam down to the funnel's hook.
fn cord_length(funnel: Vector) -> F64 { beam_height - hook_height + funnel.y }
