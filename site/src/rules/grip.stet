// What a hand takes hold of, and how moving it changes the aim.
import ./layout
import ./release { Release }
import ./vector { Vector }

// The mark is a ring on the glass where the funnel is let go, and the arrow shows its flick.
pub type Grip = funnel | knot | mark | arrow

// `offset` goes from the pointer to what it holds, so that nothing jumps when it's picked up.
pub data Hold { grip: Grip, offset: Vector, aim_before: Release }

// The nearest handle within `reach`. Anywhere else, a hand gets the funnel.
pub fn grip_at(pointer: Vector, aim: Release, reach: F64) -> Grip {
  handles = [
    (Grip.knot, layout.knot_place(aim.knot, Vector {})),
    (Grip.mark, aim.pull()),
    (Grip.arrow, layout.arrow_handle(aim)),
  ]

  var nearest = Grip.funnel, distance = reach
  for (grip, place) in handles {
    if place.distance_to(pointer) < distance {
      nearest = grip
      distance = place.distance_to(pointer)
    }
  }

  nearest
}

pub fn Hold.new(grip: Grip, pointer: Vector, aim: Release, funnel: Vector) -> Hold {
  held = match grip {
    :knot => layout.knot_place(aim.knot, Vector {})
    :mark => aim.pull()
    :arrow => layout.arrow_tip(aim)
    :funnel => if layout.is_on_funnel(pointer, funnel) { funnel } else { pointer }
  }

  Hold { grip, offset: held - pointer, aim_before: aim }
}

pub fn Hold.aim_at(self, pointer: Vector) -> Release {
  (aim, place) = (@aim_before, pointer + @offset)
  match @grip {
    :knot => Release { ..aim, knot: layout.knot_at(place) }
    :mark => aim.pulled_to(place)
    :arrow => aim.flicked(layout.flick_at(place - aim.pull()))

    // A funnel in the hand has no flick until it's let go.
    :funnel => aim.pulled_to(place).flicked(Vector {})
  }
}
